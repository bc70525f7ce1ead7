// The top sheet's pins, with the error of each.
import icons { Icon }
import ../rules/fit { strain_of }
import ../rules/pins { Pin }
import ../state/game
import ../words { length_text }

pub view PinList() {
  <section tabindex="-1" aria-label="Pins">
    <h3>"Pins into the {game.top.later().year} plan"</h3>
    <ol>
      for i, pin in game.work.pins.all key pin.above { <PinRow index={i} pin={pin}/> }
      for i, job in ["sets the place", "sets the turn and scale", "tests the other two"] key i {
        if i >= game.work.pins.all.size {
          <li class="wanted"><span class="socket">"{i + 1}"</span>{job}</li>
        }
      }
    </ol>
  </section>
}

view PinRow(index: Int, pin: Pin) {
  error = game.top_layer.fit.errors_mm.get(index) else return
  is_flagged = game.top_layer.fit.flagged == index

  <li class="pin {strain_of(error).name}" class.flagged={is_flagged}>
    <span class="head">"{index + 1}"</span>
    <div>
      <div class="ends">
        "{game.top_sheet.name_of(pin.above)} → {game.sheet_beneath.name_of(pin.below)}"
      </div>
      <small>
        {strain_of(error).name}
        if is_flagged { " · " <Icon name={icons.flag}/> " largest error" }
      </small>
    </div>
    <span class="error">{length_text(error)}</span>
    <button class="small" aria-label="Pull pin {index + 1}" on.click={game.pull(pin)}>
      "Pull"
    </button>
  </li>
}
