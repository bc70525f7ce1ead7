import ./pose { point }

fn link(x: F64, y: F64, to_x: F64, to_y: F64) -> Link {
  Link { from: point(x, y), to: point(to_x, to_y) }
}

const askew = Pose { shift: point(5.0, 6.0), degrees: 90.0, scale: 2.0 }

test "with no pins, the sheet rests and nothing is flagged" {
  fit = Fit([], askew)
  expect fit.pose == askew and fit.flagged is none and not fit.is_settled()
}

test "one pin slides the sheet, and is flagged though it has no error" {
  fit = Fit([link(10.0, 0.0, 300.0, 400.0)], askew)
  expect (fit.pose.degrees, fit.pose.scale) == (90.0, 2.0)
  expect fit.errors_mm == [0] and fit.flagged == 0
}

test "two pins fit exactly, a tie flags the newer, and a third settles the sheet" {
  two: List<Link> = [link(0.0, 0.0, 50.0, 50.0), link(100.0, 0.0, 50.0, -100.0)]
  fit = Fit(two, askew)
  expect fit.pose.degrees.is_near(-90.0, 1e-9) and fit.pose.scale.is_near(1.5, 1e-9)
  expect fit.errors_mm == [0, 0] and fit.flagged == 1 and not fit.is_settled()
  expect Fit(two + [link(0.0, 100.0, 200.0, 50.0)], askew).is_settled()
}

test "a wrong pin in the middle keeps four fifths of its error, and shares the rest" {
  fit = Fit(
    [
      link(-100.0, 0.0, -100.0, 0.0),
      link(100.0, 0.0, 100.0, 0.0),
      link(0.0, 0.0, 30.0, 40.0),
      link(0.0, -100.0, 0.0, -100.0),
      link(0.0, 100.0, 0.0, 100.0),
    ],
    askew,
  )
  expect fit.errors_mm == [100, 100, 400, 100, 100]
  expect fit.flagged == 2 and not fit.is_settled()
}

test "a sheet isn't mirrored or stretched to please its pins" {
  third = link(0.0, 500.0, 0.0, each(-500.0, 1000.0))
  expect not Fit([link(0.0, 0.0, 0.0, 0.0), link(500.0, 0.0, 500.0, 0.0), third], askew)
    .is_settled()
}

test "pins that ask for a dot get the smallest sheet, and take the strain" {
  fit = Fit([link(0.0, 0.0, 7.0, 7.0), link(400.0, 0.0, 7.0, 7.0)], askew)
  expect fit.pose.scale == 0.5 and fit.errors_mm == [1000, 1000]
}

test "pins that ask for a giant get the largest sheet, and take the strain" {
  fit = Fit([link(0.0, 0.0, 0.0, 0.0), link(100.0, 0.0, 1000.0, 0.0)], askew)
  expect fit.pose.scale == 2.5 and fit.errors_mm == [3750, 3750]
}

// The middle pin of three in a row keeps two thirds of its error.
test "a sheet settles with a pin 15 cm out, and not with one that's a millimeter further" {
  (offset, error, is_settled) = each((22.5, 150, true), (22.65, 151, false))
  ends: List<Link> = [link(-500.0, 0.0, -500.0, 0.0), link(500.0, 0.0, 500.0, 0.0)]
  fit = Fit(ends + [link(0.0, 0.0, 0.0, offset)], askew)
  expect fit.errors_mm[2] == error and fit.is_settled() == is_settled
}

fn squared_error(links: [Link], pose: Pose) -> F64 {
  var total = 0.0
  for pin in links { total += (pose.apply(pin.from) - pin.to).length_squared() }
  total
}

test "no other pose, near or far, fits better" (
  ends: List<(i8, i8, i8, i8)>,
  nudge: (i8, i8, i8, i8),
) {
  links = ends.map(((x, y, to_x, to_y)) => link(F64(x), F64(y), F64(to_x), F64(to_y)))
  best = Fit(links, askew).pose
  for reach in [0.001, 0.05, 1.5] {
    other = Pose {
      shift: best.shift + point(F64(nudge.0), F64(nudge.1)) * reach,
      degrees: best.degrees + F64(nudge.2) * reach,
      scale: (best.scale + F64(nudge.3) * reach / 100.0).clamp(0.5, 2.5),
    }

    expect squared_error(links, best) <= squared_error(links, other) + 1e-6
  }
}

expect [150, 151, 1000, 1001].map(strain_of) == [:snug, :doubtful, :doubtful, :strained]
