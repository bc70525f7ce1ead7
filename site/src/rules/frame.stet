// Chooses the part of the light table that's in view, so that the rings can be clicked.
//
// False pins can throw a sheet far off the table, or shrink it until its rings lie in a heap, and
// each sheet passes that on to the next. So the view has no limit on where it goes or how it zooms.
import ./pose { Bounds, Point, point }
import ./rect { Rect }

// A ring is one size on the screen, so the view is measured in steps, which are too. It's always
// this many steps across and down, which is the shape of `table_top`.
const steps_across = 80
const steps_down = 58

// This many steps is more than a ring's radius, even on a small phone.
const ring_steps = 4

// The middle of a ring, in whole millimeters so that the claims are exact.
pub data Ring { x: i32, y: i32 }

pub fn Ring.at(place: Point) -> Ring { Ring { x: millimeters(place.x), y: millimeters(place.y) } }

fn millimeters(centimeters: F64) -> i32 { i32((centimeters * 10.0).round().to_int_clamped()) }

// These are in millimeters too.
pub data Frame { left: Int, top: Int, step: Int }

pub const whole_table = Frame { left: -6000, top: -5200, step: 400 }

// This is in the table's centimeters.
pub fn Frame.bounds(self) -> Bounds {
  low = point(F64(@left), F64(@top)) / 10.0
  Bounds { low, high: low + point(F64(steps_across), F64(steps_down)) * F64(@step) / 10.0 }
}

// Whether the whole of the ring is in view.
spec fn shows(frame: Frame, ring: Ring) -> Bool {
  room = ring_steps * frame.step
  frame.left + room <= ring.x <= frame.left + steps_across * frame.step - room
    and frame.top + room <= ring.y <= frame.top + steps_down * frame.step - room
}

spec fn shows_all(frame: Frame, rings: [Ring]) -> Bool {
  every ring in rings { shows(frame, ring) }
}

// Whether, at this zoom, no ring covers the middle of another.
spec fn are_spaced(rings: [Ring], step: Int) -> Bool {
  every i in 0..rings.size {
    every j in 0..i {
      (Int(rings[i].x) - rings[j].x).abs() >= ring_steps * step
        or (Int(rings[i].y) - rings[j].y).abs() >= ring_steps * step
    }
  }
}

spec fn suits(frame: Frame, rings: [Ring]) -> Bool {
  frame.step >= 1 and shows_all(frame, rings) and are_spaced(rings, frame.step)
}

// `wanted` are the rings that can be chosen now. The `others` are kept in view as well, unless
// drawing back that far would crowd the wanted ones.
pub fn Frame.around(wanted: [Ring], others: [Ring]) -> Frame {
  require not wanted.is_empty()

  claim result.step >= 1 and shows_all(result, wanted)

  // If any view at all suits the wanted rings, then this one does. If such a view can show the
  // others too, then so does this one.
  claim every rival: Frame {
    if suits(rival, wanted) { suits(result, wanted) }
  }

  claim every rival: Frame {
    if suits(rival, wanted) and shows_all(rival, others) { shows_all(result, others) }
  }

  // The view stays on the whole table for as long as that will do.
  claim if suits(whole_table, wanted) and shows_all(whole_table, others) { result == whole_table }

  (near, all) = (extent_of(wanted), extent_of(wanted + others))
  roomy = max(smallest_step(all), whole_table.step)
  step = max(uncrowded_step(wanted, roomy), smallest_step(near))
  centered = Frame {
    left: whole_table.left + steps_across / 2 * (whole_table.step - step),
    top: whole_table.top + steps_down / 2 * (whole_table.step - step),
    step,
  }

  centered.slid_to(all).slid_to(near)
}

// The box that holds the middles of some rings, in millimeters.
fn extent_of(rings: [Ring]) -> Rect {
  (xs, ys) = (rings.map(ring => Int(ring.x)), rings.map(ring => Int(ring.y)))
  (some(left), some(top), some(right), some(bottom)) =
    (xs.min(), ys.min(), xs.max(), ys.max()) else panic("there's always a ring")
  Rect { left, top, right, bottom }
}

// A view with a smaller step than this couldn't hold all of the rings.
fn smallest_step(extent: Rect) -> Int {
  across = extent.width().ceil_div(steps_across - 2 * ring_steps)
  down = extent.height().ceil_div(steps_down - 2 * ring_steps)
  max(max(across, down), 1)
}

// The largest step, up to `limit`, at which the rings are clear of each other's middles.
fn uncrowded_step(rings: [Ring], limit: Int) -> Int {
  claim result <= limit and are_spaced(rings, result)
  claim result == limit or not are_spaced(rings, result + 1)

  var step = limit
  for i, ring in rings {
    for other in rings[..i] {
      gap = max((Int(ring.x) - other.x).abs(), (Int(ring.y) - other.y).abs())
      step = min(step, gap / ring_steps)
    }
  }

  step
}

fn Frame.slid_to(self, extent: Rect) -> Frame {
  room = ring_steps * @step
  Frame {
    left: nearest_between(@left, extent.left - room, extent.right + room - steps_across * @step),
    top: nearest_between(@top, extent.top - room, extent.bottom + room - steps_down * @step),
    step: @step,
  }
}

fn nearest_between(value: Int, a: Int, b: Int) -> Int { value.clamp(min(a, b), max(a, b)) }
