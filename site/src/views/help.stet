// What the job is, and how to do it.
import icons { Icon }
import widgets/dialog
import ../state/saves
import ../words { house_name }

pub view Brief() {
  <p class="brief">
    <b>"{house_name(saves.number)} needs an elevator. "</b>
    "Four older houses lie buried beneath it. Line up their plans to find the one cell where a "
    "shaft misses every wall."
  </p>
}

pub view Help() {
  var is_open = false

  <button class="icon" aria-label="How to play" on.click={@is_open = true}>
    <Icon name={icons.circle_question_mark}/>
  </button>
  if @is_open {
    <dialog.Dialog aria-label="Instructions" on.close={@is_open = false}>
      // If the focus went to Close, a phone would open the instructions at their end.
      <h2 tabindex="-1" autofocus>"How to play"</h2>
      <Brief/>
      <Instructions/>
      <footer><button class="primary" on.click={@is_open = false}>"Close"</button></footer>
    </dialog.Dialog>
  }
}

view Instructions() {
  <ol>
    <li>
      <b>"Look. "</b>
      "Every surveyor had his own scale and his own north. Drag a loose sheet to slide it, and "
      "drag a corner to turn and scale it."
    </li>
    <li>
      <b>"Line up. "</b>
      "Hatched walls survived from the top plan to the one beneath. They light up where the two "
      "lie together, and “Walls agree” is the share of their length that does. Drag them within a "
      "meter of their place and let go, and the sheet snaps there, if it has no pins or one true "
      "one. With the arrows or dials, press “Snap to the walls”. Only pins settle a sheet."
    </li>
    <li>
      <b>"Pin. "</b>
      "Choose a ringed feature and then the same thing on the sheet beneath, or drag from one to "
      "the other. The sheet fits itself to its pins, and is settled once three or more all agree."
    </li>
    <li>
      <b>"Doubt. "</b>
      "Wells get dug again, and trees are replanted. A false pin strains the rest, and the flag "
      "marks the largest error. It can be on a true pin, however many there are. Trust the walls. "
      "“Undo” takes back your last pin, pull or fresh start on the top sheet."
    </li>
    <li>
      <b>"Drill. "</b>
      "A cell glows if no wall on the table crosses it. With every sheet settled, just one is left."
    </li>
  </ol>
  <p class="muted">
    "With a keyboard, Tab and Enter work the rings, and Escape drops a pin that's half made. On the "
    "table, the arrows slide a loose sheet or choose a cell, and Enter drills."
  </p>
}
