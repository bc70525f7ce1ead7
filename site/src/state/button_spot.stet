// Remembers where in the window a button was pressed, until there's a press anywhere else. A button
// can move the notebook, scroll the page or close a dialog, and so bring a dial to its spot.
import browser
import ../rules/pose { Point, point }

// Presses within this many pixels are in the same spot, since a finger never lands twice alike.
const radius = 24.0

var remembered: Point? = none

pub fn covers(at: Point) -> Bool { @remembered is some(spot) and (at - spot).length() <= radius }

// It listens to the document, since a dialog keeps its clicks from the page around it.
task watch_buttons {
  document.on_pointerdown(
    event => if not covers(spot_of(event)) { @remembered = none },
    capture: true,
  )
  document.on_click(event => {
    is_on_button = event.target?.as<Element>()?.closest("button, a") is not none

    // A key's click counts 0, and has no spot.
    if is_on_button and event.detail > 0 { @remembered = spot_of(event) }
  }, capture: true)

  await sleep(forever)
}

fn spot_of(event: MouseEvent) -> Point { point(event.client_x, event.client_y) }
