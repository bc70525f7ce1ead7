import random

// This is a small phone's, where a ring is 24 pixels across and a name up to 51 by 13.
const glass = Rect { left: 0, top: 0, right: 300, bottom: 260 }

fn label_at(x: Int, y: Int, is_singled_out: Bool = false) -> RingLabel {
  ring = Rect { left: x, top: y, right: x, bottom: y }.grown(12)
  RingLabel { ring, width: 50, height: 12, is_singled_out }
}

fn corners(labels: [RingLabel], fixtures: [Rect] = []) -> List<(Int, Int)?> {
  scene = Scene { glass, fixtures: copy fixtures, labels: copy labels }
  scene.place_names().map(place => place.map(it => (it.left, it.top)))
}

test "a name goes below its ring, or else above, to the right, to the left or nowhere" {
  var fixtures = List<Rect>()
  for (left, top) in [(75, 113), (75, 75), (113, 94), (37, 94)] {
    expect corners([label_at(100, 100)], fixtures) == [(left, top)]
    fixtures.push(Rect { left: left + 20, top, right: left + 30, bottom: top + 12 })
  }

  expect corners([label_at(100, 100)], fixtures) == [none]
}

test "a name keeps off another ring if it can, and off the edge of the glass" {
  expect corners([label_at(100, 100), label_at(100, 125)]) == [(75, 75), (75, 138)]
  expect corners([label_at(290, 250), label_at(400, 100)]) == [(227, 244), none]
}

test "a name that's singled out takes another's place, lies over a fixture or slides onto the glass" {
  heap = List.filled(4, label_at(100, 100))
  expect corners(heap + [label_at(100, 100, is_singled_out: true)])
    == [(75, 75), (113, 94), (37, 94), none, (75, 113)]
  expect corners([label_at(100, 100, is_singled_out: true)], [glass]) == [(75, 113)]
  expect corners([label_at(400, 100, is_singled_out: true)]) == [(250, 113)]
}

test "singling out a ring whose name is shown moves nothing" {
  expect corners([label_at(100, 100), label_at(100, 100, is_singled_out: true)])
    == [(75, 113), (75, 75)]
}

// One ring can be chosen, a second pointed at and a third reached by the keyboard.
test "three names that are singled out are all shown, in any heap on or off the glass" (seed: u32) {
  var rng = random.new(seed)
  for _ in 0..200 {
    (x, y) = (rng.between(-60, 360), rng.between(-60, 320))
    labels = List.filled_by(8, i => RingLabel {
      ..label_at(x + rng.between(-20, 20), y + rng.between(-20, 20), is_singled_out: i >= 5),
      width: rng.between(20, 60),
    })

    expect corners(labels, [Rect { ..glass, bottom: 30 }])[5..].all(corner => corner is not none)
  }
}
