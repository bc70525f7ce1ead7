// The button that names the house, and the list of all the others.
import icons { Icon }
import widgets/dialog
import ../builder/builder { HouseNumber, house_count }
import ../state/saves
import ../words { house_name }

pub view HousePicker() {
  var is_open = false

  <button id="houses" aria-haspopup="dialog" on.click={@is_open = true}>
    <Icon name={icons.house}/>
    {house_name(saves.number)}
  </button>
  if @is_open {
    <dialog.Dialog class="houses" aria-label="Houses" on.close={@is_open = false}>
      <h2>"{house_count} houses want an elevator"</h2>
      <nav>
        for number in 1..=house_count { <HouseLink number={number} on.click={@is_open = false}/> }
      </nav>
      <footer><button on.click={@is_open = false}>"Close"</button></footer>
    </dialog.Dialog>
  }
}

view HouseLink(number: HouseNumber, ...a) {
  <a href="?house={number}" aria-current={if number == saves.number { "page" }} ...>
    {house_name(number)}
    if saves.progress_at(number) is some(progress) {
      if progress.is_solved { <small class="sunk">"sunk"</small> } else { <small>"begun"</small> }
    }
  </a>
}
