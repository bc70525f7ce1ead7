// The rings and pins are HTML laid over the table, so they stay upright and one size.
import icons { Icon }
import ../rules/fit { strain_of }
import ../rules/plan { FeatureId }
import ../rules/pose { Point }
import ../rules/stack { table_top }
import ../state/camera
import ../state/game
import ../state/thread
import ../words { length_text }

pub view Markers() {
  for id, at in game.marks_above key id {
    <Anchor at={at}><Ring id={id}/></Anchor>
  }
  if game.picked is some(picked) {
    for id, at in game.marks_below key id {
      <Anchor at={at}><Target id={id} picked={picked}/></Anchor>
    }
  }
  for i, pin in game.work.pins.all key pin.below {
    // The view may have left one end of a pin behind, but never both.
    below = game.marks_below[pin.below]
    at = if camera.shows(below) { below } else { game.marks_above[pin.above] }
    <Anchor at={at}><PinHead index={i} place={camera.place_of(at)}/></Anchor>
  }
}

view Anchor(at: Point, children: view()) {
  percent = (at - table_top.low) / table_top.size() * 100.0

  <div class="anchor" style.left="{percent.x}%" style.top="{percent.y}%">children()</div>
}

view Ring(id: FeatureId) {
  name = game.top_sheet.name_of(id)

  <button
    id="ring-{id}"
    class="plain ring era-{game.top.name}"
    aria-label="{name}, {game.top.year}"
    aria-pressed={game.picked == id}
    hidden={game.picked is some(other) and other != id}
    on.pointerdown={thread.press(event)}
    on.pointermove={thread.move(id, event)}
    on.pointerup={thread.lift(event)}
    on.pointercancel={thread.cancel(event)}
    on.click={thread.click(id, event)}
  >
    <span>{name}</span>
  </button>
}

// Once a sheet is lined up, a target appears right where its ring was, so a double click pins it.
view Target(id: FeatureId, picked: FeatureId) {
  (name, era) = (game.sheet_beneath.name_of(id), game.top.later())

  <button
    class="plain ring target era-{era.name}"
    aria-label="{name}, {era.year}"
    data-allow-double-press=""
    on.click={
      Window.focus("ring-{picked}")
      game.pin_to(id)
    }
  >
    <span>{name}</span>
  </button>
}

// Near an edge of the view, the flag flies away from it.
view PinHead(index: Int, place: Point) {
  error = game.top_layer.fit.errors_mm.get(index) else return

  <span class="head {strain_of(error).name}" aria-hidden="true">"{index + 1}"</span>
  if game.top_layer.fit.flagged == index {
    <span
      class="flag {strain_of(error).name}"
      class.leftward={place.x > 0.7}
      class.hanging={place.y < 0.25}
      aria-hidden="true"
    >
      <Icon name={icons.flag}/>{length_text(error)}
    </span>
  }
}
