import codec
import sha256
import ../rules/fit { Fit, Link }
import ../rules/plan { old_eras }
import ../rules/pose { Point, Pose, shortest_turn }
import ../rules/rect { Rect }
import ../rules/sheet { Sheet }

// This finds the clear cells a different way from the rules, by painting each wall onto the grid.
fn unpainted(plans: [Plan]) -> List<Int> {
  var cells = List.filled_by(54, cell => cell)
  for wall in plans.flat_map(plan => copy plan.walls) {
    for row in max(wall.top.floor_div(200), 0)..=min(wall.bottom.floor_div(200), 5) {
      for column in max(wall.left.floor_div(200), 0)..=min(wall.right.floor_div(200), 8) {
        cells.retain(cell => cell != row * 9 + column)
      }
    }
  }

  cells
}

fn run_together(a: Rect, b: Rect) -> Bool {
  across = min(a.right, b.right) - max(a.left, b.left)
  down = min(a.bottom, b.bottom) - max(a.top, b.top)
  min(across, down) > 0 and max(across, down) >= 300
}

test "every house has one clear cell, and each of its sheets matters and can be pinned" {
  house = build(each(1..=house_count)).house
  expect unpainted(house.plans) == [house.shaft]
  expect house.plans.all(plan => plan.features.size == 7)
  expect old_eras.map(era => house.plan(era).shared_with(house.plan(era.later()))) == [4, 4, 4, 3]
  for i in 1..5 {
    expect unpainted(house.plans[..i] + house.plans[i + 1..]).size > 1
    expect house.plans[i].walls.any(a => house.plans[i - 1].walls.any(b => run_together(a, b)))
  }
}

test "no two surveyors of a house share a scale or a north" {
  surveyed = build(each(1..=house_count)).sheets.map(sheet => sheet.survey)
  for i, a in surveyed {
    for b in surveyed[..i] {
      expect (a.scale - b.scale).abs() > 0.04 and shortest_turn(a.degrees - b.degrees).abs() > 8.0
    }
  }
}

data Guess { link: Link, is_true: Bool }

// These are all the pins that join two features of one kind, as they're drawn on the sheets.
fn guesses(sheet: Sheet, beneath: Sheet) -> List<Guess> {
  var found = List<Guess>()
  for i, feature in sheet.plan.features {
    for j, other in beneath.plan.features {
      link = Link { from: sheet.marks[i], to: beneath.true_pose().apply(beneath.marks[j]) }
      if feature.kind == other.kind { found.push(Guess { link, is_true: feature == other }) }
    }
  }

  found
}

fn subsets(all: [Guess]) -> List<List<Guess>> {
  first = all.first() else return [[]]
  without = subsets(all[1..])
  without.map(rest => rest + [first]) + without
}

fn fit_of(chosen: [Guess]) -> Fit { Fit(chosen.map(guess => guess.link), Pose {}) }

test "pins settle just if there are three and all are true, and four true ones expose a false one" {
  puzzle = build(each(1..=house_count))
  for era in old_eras {
    all = guesses(puzzle.sheet(era), puzzle.sheet(era.later()))
    for chosen in subsets(all) {
      is_right = chosen.size >= 3 and chosen.all(guess => guess.is_true)
      expect fit_of(chosen).is_settled() == is_right
    }

    (sound, wrong) = (all.filter(guess => guess.is_true), all.filter(guess => not guess.is_true))
    expect not wrong.is_empty()
    if era != :jacobean {
      expect wrong.all(guess => fit_of([guess] + sound).flagged == 0)
    }
  }
}

test "in every house, any two pins tie, and the newer is flagged" {
  puzzle = build(each(1..=house_count))
  for era in old_eras {
    all = guesses(puzzle.sheet(era), puzzle.sheet(era.later()))
    for two in subsets(all).filter(chosen => chosen.size == 2) {
      expect fit_of(two).flagged == 1 and fit_of(two.reversed()).flagged == 1
    }
  }
}

// Saved work names a house by its number, a feature by its place in a list, and a hole by its cell.
// So if a fingerprint changes, don't just record the new one. Either undo the change, or give
// `houses` in state/saves.stet a new storage key as well.
const fingerprints: [u8] = embed "fingerprints.txt"

test "every house is still the one that players' saved work refers to" {
  recorded = fingerprints.utf8_lossy()
  expect recorded.lines().size == house_count
  number = each(1..=house_count)
  expect "{number} {fingerprint(number)}" == recorded.lines()[number - 1]
}

fn fingerprint(number: HouseNumber) -> Text {
  puzzle = build(number)
  whole = "{puzzle.house.shaft}\n" + puzzle.sheets.map(sheet_text).join("\n")
  codec.hex(sha256.sha256(whole)[..8])
}

fn sheet_text(sheet: Sheet) -> Text {
  parts = [
    sheet.plan.rooms.map(rect_text).join(" "),
    sheet.plan.walls.map(rect_text).join(" "),
    sheet.plan.features.map(it => "{it.kind.name},{it.spot.x},{it.spot.y}").join(" "),
    sheet.marks.map(point_text).join(" "),
    point_text(sheet.survey.shift),
    sheet.survey.degrees.to_fixed(2),
    sheet.survey.scale.to_fixed(4),
  ]

  parts.join(";")
}

fn rect_text(rect: Rect) -> Text { "{rect.left},{rect.top},{rect.right},{rect.bottom}" }

// It's to the millimeter, so that a sine's last digit doesn't count as a change.
fn point_text(at: Point) -> Text { "{at.x.to_fixed(1)},{at.y.to_fixed(1)}" }
