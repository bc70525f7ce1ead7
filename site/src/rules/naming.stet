// Finds a place on the glass for each ring's name, so that a name that's shown can be read.
// Lengths here are whole pixels.
import ./rect { Rect }

// A ring is singled out if it's chosen, pointed at or reached by the keyboard.
pub data RingLabel { ring: Rect, width: Int, height: Int, is_singled_out: Bool = false }

// The `fixtures` are the pins' heads, the flag, the count of lit cells and the walls' figure.
pub data Scene { glass: Rect, fixtures: List<Rect>, labels: List<RingLabel> }

spec fn are_apart(a: Rect, b: Rect) -> Bool {
  a.right < b.left or b.right < a.left or a.bottom < b.top or b.bottom < a.top
}

spec fn lies_within(inner: Rect, outer: Rect) -> Bool {
  outer.left <= inner.left
    and inner.right <= outer.right
    and outer.top <= inner.top
    and inner.bottom <= outer.bottom
}

spec fn avoids(place: Rect, others: [Rect]) -> Bool {
  every other in others { are_apart(place, other) }
}

// No name is cut by the edge of the glass, or touches another.
spec fn are_whole(scene: Scene, places: [Rect?]) -> Bool {
  places.size == scene.labels.size and every i in 0..places.size {
    if places[i] is some(place) {
      place.right - place.left == scene.labels[i].width
        and place.bottom - place.top == scene.labels[i].height
        and lies_within(place, scene.glass)
        and every j in 0..places.size {
          if places[j] is some(other) { i == j or are_apart(place, other) }
        }
    }
  }
}

// A name is next to its ring and clear of the fixtures, unless it's singled out.
spec fn are_at_home(scene: Scene, places: [Rect?]) -> Bool {
  every i, label in scene.labels {
    if places[i] is some(place) {
      label.is_singled_out or (label.sides().has(place) and avoids(place, scene.fixtures))
    }
  }
}

spec fn has_no_room(label: RingLabel, scene: Scene, places: [Rect?]) -> Bool {
  every side in label.sides() {
    not lies_within(side, scene.glass)
      or not avoids(side, scene.fixtures)
      or any place in places { place is some(other) and not are_apart(side, other) }
  }
}

// There's a place for each label, which is none if its name is left out.
pub fn Scene.place_names(self) -> List<Rect?> {
  claim are_whole(self, result) and are_at_home(self, result)
  claim every i, label in @labels { result[i] is not none or has_no_room(label, self, result) }

  // Singling out a ring moves no name if its own can be seen already.
  var places = List<Rect?>.filled(@labels.size, none)
  @fill(edit places)
  if every i in 0..@labels.size { places[i] is not none or not @labels[i].is_singled_out } {
    return places
  }

  places.fill(none)
  for i, label in @labels {
    if label.is_singled_out { places[i] = @insist(label, places) }
  }

  @fill(edit places)
  places
}

// Gives a place to each name that lacks one and has room, and hides as little of the rings as it
// can.
fn Scene.fill(self, edit places: List<Rect?>) {
  for i, label in @labels {
    if places[i] is not none { continue }
    places[i] = label.sides()
      .filter(side => @is_free(side, places) and not @fixtures.any(other => other.touches(side)))
      .min_by(side => @rings_hidden_by(side))
  }
}

// This name may slide onto the glass, and lie over the fixtures. If others that are singled out
// have taken all its sides, it goes in the nearest row that's free.
fn Scene.insist(self, label: RingLabel, places: [Rect?]) -> Rect? {
  sides = label.sides().map(side => @slid_onto_glass(side))
  best = sides
    .filter(side => @is_free(side, places))
    .min_by(side => (@fixtures.sum(other => shared_area(side, other)), @rings_hidden_by(side)))
  if best is not none { return best }

  pitch = label.height + 1
  List
    .filled_by(@glass.height() / pitch, row => label.at(sides[0].left, @glass.top + row * pitch))
    .filter(row => @is_free(row, places))
    .min_by(row => (row.middle().y - label.ring.middle().y).abs())
}

// These are below the ring, above it, and to its right and left. A tie goes to the first.
fn RingLabel.sides(self) -> List<Rect> {
  claim result.size == 4
  claim result[0].top == @ring.bottom + 1 and result[1].bottom == @ring.top - 1
  claim result[2].left == @ring.right + 1 and result[3].right == @ring.left - 1

  // Each is centered on its side, to within a pixel.
  claim every side in result[..2] {
    (side.left + side.right - @ring.left - @ring.right).abs() <= 2
  }

  claim every side in result[2..] {
    (side.top + side.bottom - @ring.top - @ring.bottom).abs() <= 2
  }

  (left, top) = (@ring.middle().x - @width / 2, @ring.middle().y - @height / 2)
  [
    @at(left, @ring.bottom + 1),
    @at(left, @ring.top - 1 - @height),
    @at(@ring.right + 1, top),
    @at(@ring.left - 1 - @width, top),
  ]
}

fn RingLabel.at(self, left: Int, top: Int) -> Rect {
  Rect { left, top, right: left + @width, bottom: top + @height }
}

fn Scene.is_free(self, place: Rect, places: [Rect?]) -> Bool {
  @glass.left <= place.left
    and place.right <= @glass.right
    and @glass.top <= place.top
    and place.bottom <= @glass.bottom
    and not places.any(taken => taken is some(other) and other.touches(place))
}

fn Scene.slid_onto_glass(self, place: Rect) -> Rect {
  left = max(min(place.left, @glass.right - place.width()), @glass.left)
  top = max(min(place.top, @glass.bottom - place.height()), @glass.top)
  Rect { left, top, right: left + place.width(), bottom: top + place.height() }
}

fn Scene.rings_hidden_by(self, place: Rect) -> Int {
  @labels.sum(label => shared_area(place, label.ring))
}

fn shared_area(a: Rect, b: Rect) -> Int {
  shared = a.overlap(b)
  if shared.is_inside_out() { 0 } else { shared.area() }
}
