// The notebook's page for the top sheet.
import ../art/lettering { surveyor_of }
import ../rules/fit { largest_scale, smallest_scale }
import ../rules/pose { shortest_turn }
import ../state/dials
import ../state/game
import ../state/moves
import ../state/sheets
import ../state/starting_again
import ../state/undo
import ../words { archive_notes, handling_tip }
import ./advice { SheetAdvice }
import ./help { Brief }
import ./pin_list { PinList }

pub view SheetNotes() {
  surveyor = surveyor_of(game.top_era)
  is_archive_open = sheets.work.has_read_archive or game.is_solved

  if game.progress.sheets.all(work => work.pins.all.is_empty()) { <Brief/> }
  <hgroup class="era-{game.top_era.name}">
    <h2>{surveyor.title}</h2>
    <p>"{surveyor.signature}, {game.top_era.year}"</p>
  </hgroup>
  <SheetAdvice/>
  if is_archive_open { <Archive/> }
  <PinList/>
  <Dials/>
  <div class="row">
    <button class="small" disabled={is_archive_open} on.click={moves.read_archive()}>
      "Hint from the archive"
    </button>
    // These two wrap together, so that they stay side by side.
    <div class="row">
      <button class="small" on.click={await starting_again.ask_about_sheet()}>
        "Start this sheet again"
      </button>
      <button class="small" disabled={not undo.is_possible} on.click={take_back()}>"Undo"</button>
    </div>
  </div>
}

// A disabled button can't keep the keyboard, so that's taken to the table.
fn take_back() {
  moves.take_back()
  if not undo.is_possible { Window.focus("table") }
}

view Archive() {
  <ul class="archive" aria-label="From the estate's accounts">
    for note in archive_notes(sheets.top, sheets.beneath) { <li>{note}</li> }
  </ul>
}

view Dials() {
  pose = sheets.top_layer.pose

  // A finger that scrolls the page has its pointer canceled, but can move a dial until it lifts.
  <div
    class="dials"
    on.touchstart={dials.touch(event.handle)}
    on.pointermove={dials.move(event)}
    on.pointercancel={dials.rule_out_tap()}
    on.pointerup={dials.lift()}
    on.touchend={dials.lift()}
    on.touchcancel={dials.lift()}
  >
    <Dial
      id="turn"
      label="Turn"
      range={(-180, 179)}
      reading={shortest_turn(pose.degrees.round()).to_int_clamped()}
      unit="°"
      on.slide={dials.propose(:turn(value))}
    />
    <Dial
      id="scale"
      label="Scale"
      range={(percent_of(smallest_scale), percent_of(largest_scale))}
      reading={percent_of(pose.scale)}
      unit="%"
      on.slide={dials.propose(:scale(value))}
    />
    <small>{handling_tip(sheets.freedom)}</small>
  </div>
}

fn percent_of(scale: F64) -> Int { (scale * 100.0).round().to_int_clamped() }

view Dial(id: Literal, label: Str, range: (Int, Int), reading: Int, unit: Str, on.slide: Int) {
  <label for={id}>{label}</label>
  <input
    id={id}
    type="range"
    min={range.0}
    max={range.1}
    disabled={sheets.freedom == :fixed}
    value={reading}
    on.pointerdown={dials.press(event)}
    on.input={on.slide(value)}
  />
  <span class="reading">"{reading}{unit}"</span>
}
