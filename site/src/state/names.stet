// Works out where each ring's name goes. Only sizes are measured, since they depend on the screen
// and its fonts. Places come from the game, so they're right for when the view has come to rest.
import browser
import page
import ../rules/naming { RingLabel, Scene }
import ../rules/plan { FeatureId }
import ../rules/pose { Bounds, Point, origin, point }
import ../rules/rect { Rect }
import ../rules/stack { FittedPin }
import ./camera
import ./picking
import ./sheets
import ./thread

// This keeps a name out of the glass's round corners.
const rim = 2

// A ring is on the top sheet, or the one beneath.
pub type RingId = above(FeatureId) | below(FeatureId)

pub type Part = glass | light_count | agreement | head | flag | ring(RingId) | name(RingId)

// Each box is in pixels, from the part's anchor or the corner of the glass.
var measured = Map<Part, Bounds>()

var hovered: RingId? = none
var reached: RingId? = none

// A ring holds the pointer while its thread is dragged, so then it's the thread that points.
live pointed_at = if thread.target is some(id) { some(RingId.below(id)) } else { @hovered }

live glass_size = size_of(:glass)
pub live glass = rect_around(:glass, @glass_size / 2.0)

// These are the rings that are drawn.
live rings: List<RingId> = if picking.picked is some(picked) {
  [RingId.above(picked)] + List.filled_by(sheets.marks_below.size, id => RingId.below(id))
} else {
  List.filled_by(sheets.marks_above.size, id => RingId.above(id))
}

live scene = Scene {
  glass: @glass.grown(-rim),
  fixtures: [rect_of(:light_count, origin), rect_of(:agreement, origin)]
    + sheets.pins.flat_map(fitted => rects_of_pin(fitted)),
  labels: @rings.map(ring => label_of(ring)),
}

live places = @scene.place_names()

// This is from the ring's middle to its name's top left corner, or none if the name is left out.
pub fn offset_of(ring: RingId) -> Point? {
  place = try @places[try @rings.find(ring)]
  point(F64(place.left), F64(place.top)) - middle_of(ring)
}

pub fn measure(part: Part, element: HTMLElement) {
  ResizeObserver(entries => {
    size = entries[0].border_box_size[0]
    low = point(F64(element.offset_left), F64(element.offset_top))
    @measured[part] = Bounds { low, high: low + point(size.inline_size, size.block_size) }
  }).observe(element)
}

pub fn enter(ring: RingId) { @hovered = ring }

pub fn leave(ring: RingId) {
  if @hovered == ring { @hovered = none }
}

// A ring also has the focus after a tap, which isn't a reason to cover anything with its name.
pub fn focus(ring: RingId) {
  if page.exists(".ring:focus-visible") { @reached = ring }
}

pub fn blur(ring: RingId) {
  if @reached == ring { @reached = none }
}

fn label_of(ring: RingId) -> RingLabel {
  is_chosen = ring is :above(id) and picking.picked == id

  size = size_of(:name(ring))
  RingLabel {
    ring: rect_around(:ring(ring), middle_of(ring)),
    width: size.x.ceil().to_int_clamped(),
    height: size.y.ceil().to_int_clamped(),
    is_singled_out: is_chosen or @pointed_at == ring or @reached == ring,
  }
}

fn rects_of_pin(fitted: FittedPin) -> List<Rect> {
  at = pixel_of(camera.head_of(fitted.pin))
  head = rect_around(:head, at)
  if fitted.is_flagged { [head, rect_of(:flag, at)] } else { [head] }
}

fn middle_of(ring: RingId) -> Point {
  pixel_of(match ring {
    :above(id) => sheets.marks_above[id]
    :below(id) => sheets.marks_below[id]
  })
}

// The view is in the middle of the glass, and as large as will fit, as light_table.css draws it.
fn pixel_of(at: Point) -> Point {
  scales = @glass_size / camera.seen.size()
  @glass_size / 2.0 + (at - camera.seen.middle()) * min(scales.x, scales.y)
}

// A part is measured before it's first painted. Until then it takes up no room.
fn box_of(part: Part) -> Bounds {
  @measured.get(part) else Bounds { low: origin, high: origin }
}

fn size_of(part: Part) -> Point { box_of(part).size() }

fn rect_around(part: Part, middle: Point) -> Rect { rect_of(part, middle - box_of(part).middle()) }

// This is rounded outward, to whole pixels.
fn rect_of(part: Part, anchor: Point) -> Rect {
  (low, high) = (anchor + box_of(part).low, anchor + box_of(part).high)
  Rect {
    left: low.x.floor().to_int_clamped(),
    top: low.y.floor().to_int_clamped(),
    right: high.x.ceil().to_int_clamped(),
    bottom: high.y.ceil().to_int_clamped(),
  }
}
