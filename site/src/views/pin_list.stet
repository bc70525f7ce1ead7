// The top sheet's pins, with the error of each.
import icons { Icon }
import ../rules/stack { FittedPin }
import ../state/game
import ../state/moves
import ../state/sheets
import ../words { length_text }

pub view PinList() {
  <section tabindex="-1" aria-label="Pins">
    <h3>"Pins into the {game.top_era.later().year} plan"</h3>
    <ol>
      // A row goes by its ring, so it keeps the keyboard if that's pinned to something else.
      for fitted in sheets.pins key fitted.pin.above { <PinRow fitted={fitted}/> }
      for i, job in ["sets the place", "sets the turn and scale", "tests the other two"] key i {
        if i >= sheets.pins.size {
          <li class="wanted"><span class="socket">"{i + 1}"</span>{job}</li>
        }
      }
    </ol>
  </section>
}

view PinRow(fitted: FittedPin) {
  FittedPin { pin, number, error_mm, is_flagged } = fitted

  <li class="pin {fitted.strain().name}" class.flagged={is_flagged}>
    <span class="head">"{number}"</span>
    <div>
      <div class="ends">
        "{sheets.top.name_of(pin.above)} → {sheets.beneath.name_of(pin.below)}"
      </div>
      <small>
        {fitted.strain().name}
        if is_flagged { " · " <Icon name={icons.flag}/> " largest error" }
      </small>
    </div>
    <span class="error">{length_text(error_mm)}</span>
    <button class="small" aria-label="Pull pin {number}" on.click={moves.pull(pin)}>"Pull"</button>
  </li>
}
