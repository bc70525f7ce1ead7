// The notebook's page for the top sheet.
import ../art/lettering { surveyor_of }
import ../rules/fit { largest_scale, smallest_scale }
import ../rules/pose { shortest_turn }
import ../state/dials
import ../state/game
import ../state/moves
import ../state/saves
import ../state/sheets
import ../state/starting_again
import ../state/undo
import ../words { archive_notes, handling_tip }
import ./advice { SheetAdvice }
import ./help { Brief }
import ./pin_list { PinList }

pub view SheetNotes() {
  surveyor = surveyor_of(game.top_era)
  is_archive_open = sheets.work.has_read_archive or game.is_solved

  if game.progress.sheets.all(work => work.pins.all.is_empty()) { <Brief/> }
  <hgroup class="era-{game.top_era.name}">
    <h2>{surveyor.title}</h2>
    <p>"{surveyor.signature}, {game.top_era.year}"</p>
  </hgroup>
  <SheetAdvice/>
  if is_archive_open { <Archive/> }
  <PinList/>
  <Dials/>
  <div class="row">
    <button class="small" disabled={is_archive_open} on.click={moves.read_archive()}>
      "Hint from the archive"
    </button>
    // These two wrap together, so that they stay side by side.
    <div class="row">
      <button class="small" on.click={await starting_again.ask_about_sheet()}>
        "Start this sheet again"
      </button>
      <button class="small" disabled={not undo.is_possible} on.click={take_back()}>"Undo"</button>
    </div>
  </div>
}

// A disabled button can't keep the keyboard, so that's taken to the table.
fn take_back() {
  moves.take_back()
  if not undo.is_possible { Window.focus("table") }
}

view Archive() {
  <ul class="archive" aria-label="From the estate's accounts">
    for note in archive_notes(sheets.top, sheets.beneath) { <li>{note}</li> }
  </ul>
}

view Dials() {
  pose = sheets.top_layer.pose
  degrees = shortest_turn(pose.degrees.round()).to_int_clamped()
  percent = (pose.scale * 100.0).round().to_int_clamped()

  // A finger that scrolls the page has its pointer canceled, but can move a dial until it lifts.
  <div
    class="dials"
    on.touchstart={dials.touch(event.handle)}
    on.pointermove={dials.move(event)}
    on.pointercancel={dials.rule_out_tap()}
    on.pointerup={dials.lift()}
    on.touchend={dials.lift()}
    on.touchcancel={dials.lift()}
  >
    <label for="turn">"Turn"</label>
    <input
      id="turn"
      type="range"
      min="-180"
      max="179"
      disabled={sheets.freedom == :fixed}
      value={degrees}
      on.pointerdown={dials.press(event)}
      on.input={dials.set(:turn(value))}
    />
    <span class="reading">"{degrees}°"</span>
    <label for="scale">"Scale"</label>
    <input
      id="scale"
      type="range"
      min={smallest_scale * 100.0}
      max={largest_scale * 100.0}
      disabled={sheets.freedom == :fixed}
      value={percent}
      on.pointerdown={dials.press(event)}
      on.input={dials.set(:scale(value))}
    />
    <span class="reading">"{percent}%"</span>
    <small>{handling_tip(sheets.freedom)}</small>
  </div>
}
