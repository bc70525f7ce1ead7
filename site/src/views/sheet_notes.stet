// The notebook's page for the top sheet.
import widgets/dialog
import ../art/lettering { surveyor_of }
import ../rules/fit { largest_scale, smallest_scale }
import ../rules/pose { shortest_turn }
import ../state/dials
import ../state/game
import ../state/saves
import ../words { archive_notes, handling_tip }
import ./advice { SheetAdvice }
import ./help { Brief }
import ./pin_list { PinList }

pub view SheetNotes() {
  surveyor = surveyor_of(game.top)
  is_archive_open = game.work.has_read_archive or game.is_solved

  if game.progress.sheets.all(work => work.pins.all.is_empty()) { <Brief/> }
  <hgroup class="era-{game.top.name}">
    <h2>{surveyor.title}</h2>
    <p>"{surveyor.signature}, {game.top.year}"</p>
  </hgroup>
  <SheetAdvice/>
  if is_archive_open { <Archive/> }
  <PinList/>
  <Dials/>
  <div class="row">
    <button class="small" disabled={is_archive_open} on.click={game.read_archive()}>
      "Hint from the archive"
    </button>
    // These two wrap together, so that they stay side by side.
    <div class="row">
      <button class="small" on.click={await ask_to_start_again()}>"Start this sheet again"</button>
      <button class="small" disabled={not game.can_undo} on.click={undo()}>"Undo"</button>
    </div>
  </div>
}

// A disabled button can't keep the keyboard, so that's taken to the table.
fn undo() {
  game.undo()
  if not game.can_undo { Window.focus("table") }
}

fn ask_to_start_again() {
  saves.catch_up()
  count = game.work.pins.all.size
  if count == 0 {
    game.put_sheet_back()
    return
  }

  asked_about = (saves.number, game.stage)
  question = "Pull {count.with_noun("pin", "pins")} from the {game.top.year} plan?"
  agreed = await dialog.confirm(question, accept: "Start again", is_destructive: true)

  // Another house or sheet may have come up while the question was.
  if agreed and (saves.number, game.stage) == asked_about { game.start_sheet_again() }
}

view Archive() {
  <ul class="archive" aria-label="From the estate's accounts">
    for note in archive_notes(game.top_sheet, game.sheet_beneath) { <li>{note}</li> }
  </ul>
}

view Dials() {
  pose = game.top_layer.pose
  degrees = shortest_turn(pose.degrees.round()).to_int_clamped()
  percent = (pose.scale * 100.0).round().to_int_clamped()

  // A finger that scrolls the page has its pointer canceled, but can move a dial until it lifts.
  <div
    class="dials"
    on.touchstart={dials.touch(event.handle)}
    on.pointermove={dials.move(event)}
    on.pointercancel={dials.rule_out_tap()}
    on.pointerup={dials.lift()}
    on.touchend={dials.lift()}
    on.touchcancel={dials.lift()}
  >
    <label for="turn">"Turn"</label>
    <input
      id="turn"
      type="range"
      min="-180"
      max="179"
      disabled={game.freedom == :fixed}
      value={degrees}
      on.pointerdown={dials.press(event)}
      on.input={dials.set(:turn(value))}
    />
    <span class="reading">"{degrees}°"</span>
    <label for="scale">"Scale"</label>
    <input
      id="scale"
      type="range"
      min={smallest_scale * 100.0}
      max={largest_scale * 100.0}
      disabled={game.freedom == :fixed}
      value={percent}
      on.pointerdown={dials.press(event)}
      on.input={dials.set(:scale(value))}
    />
    <span class="reading">"{percent}%"</span>
    <small>{handling_tip(game.freedom)}</small>
  </div>
}
