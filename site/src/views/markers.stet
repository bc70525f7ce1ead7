// The rings and pins are HTML laid over the table, so they stay upright and one size.
import browser
import icons { Icon }
import ../rules/plan { FeatureId }
import ../rules/pose { Point }
import ../rules/stack { FittedPin, table_top }
import ../state/camera
import ../state/game
import ../state/moves
import ../state/names { RingId }
import ../state/picking
import ../state/sheets
import ../state/thread
import ../words { length_text }

// The flagged pin is drawn last, so that no other can cover it.
live stacked_pins = sheets.pins.sorted_by(fitted => fitted.is_flagged)

pub view Markers() {
  for id, at in sheets.marks_above key id {
    <Anchor at={at}><Ring id={id}/></Anchor>
  }
  if picking.picked is some(picked) {
    for id, at in sheets.marks_below key id {
      <Anchor at={at}><Target id={id} picked={picked}/></Anchor>
    }
  }

  // A head goes by the feature beneath, where it sits, so a pin that moves is pushed in afresh.
  for fitted in @stacked_pins key fitted.pin.below {
    at = camera.head_of(fitted.pin)
    <Anchor at={at}><PinHead fitted={fitted} place={camera.place_of(at)}/></Anchor>
  }
}

view Anchor(at: Point, children: view()) {
  percent = (at - table_top.low) / table_top.size() * 100.0

  <div class="anchor" style.left="{percent.x}%" style.top="{percent.y}%">children()</div>
}

view NamedRing(ring: RingId, name: Str, year: Int, ...button) {
  offset = names.offset_of(ring)

  // A ring that's removed doesn't hear the pointer or the focus go.
  task let_go {
    on_exit(() => {
      names.leave(ring)
      names.blur(ring)
    })

    await sleep(forever)
  }

  <button
    class="plain ring"
    aria-label="{name}, {year}"
    on.mount={names.measure(:ring(ring), element)}
    on.pointerenter={names.enter(ring)}
    on.pointerleave={names.leave(ring)}
    on.focus={names.focus(ring)}
    on.blur={names.blur(ring)}
    ...
  >
    <span
      class.left-out={offset is none}
      style.margin-left="{offset?.x else 0.0}px"
      style.margin-top="{offset?.y else 0.0}px"
      on.mount={names.measure(:name(ring), element)}
    >
      {name}
    </span>
  </button>
}

view Ring(id: FeatureId) {
  <NamedRing
    ring={:above(id)}
    name={sheets.top.name_of(id)}
    year={game.top_era.year}
    id="ring-{id}"
    class="era-{game.top_era.name}"
    aria-pressed={picking.picked == id}
    hidden={picking.picked is some(other) and other != id}
    on.pointerdown={thread.press(event)}
    on.pointermove={thread.move(id, event)}
    on.pointerup={thread.lift(event)}
    on.pointercancel={thread.cancel(event)}
    on.click={thread.click(id, event)}
  />
}

// Once a sheet is lined up, a target appears right where its ring was, so a double click pins it.
view Target(id: FeatureId, picked: FeatureId) {
  <NamedRing
    ring={:below(id)}
    name={sheets.beneath.name_of(id)}
    year={game.top_era.later().year}
    class="target era-{game.top_era.later().name}"
    data-allow-double-press=""
    on.click={
      Window.focus("ring-{picked}")
      moves.pin_to(id)
    }
  />
}

// Near an edge of the view, the flag flies away from it.
view PinHead(fitted: FittedPin, place: Point) {
  (is_leftward, is_hanging) = (place.x > 0.7, place.y < 0.25)

  <span
    class="head {fitted.strain().name}"
    aria-hidden="true"
    on.mount={names.measure(:head, element)}
  >
    "{fitted.number}"
  </span>
  if fitted.is_flagged {
    // The key has it measured again when it moves on its pole, which needn't change its size.
    <span
      key={(is_leftward, is_hanging, names.glass)}
      class="flag {fitted.strain().name}"
      class.leftward={is_leftward}
      class.hanging={is_hanging}
      aria-hidden="true"
      on.mount={names.measure(:flag, element)}
    >
      <Icon name={icons.flag}/>{length_text(fitted.error_mm)}
    </span>
  }
}
