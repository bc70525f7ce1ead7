// Starts a sheet or a house again, and asks first if that would lose any work.
import widgets/dialog
import ../words { house_name }
import ./game
import ./moves
import ./saves
import ./sheets

pub fn ask_about_sheet() {
  saves.catch_up()
  count = sheets.work.pins.all.size
  if count == 0 {
    moves.reset_pose()
    return
  }

  asked_about = (saves.number, game.stage)
  question = "Pull {count.with_noun("pin", "pins")} from the {game.top_era.year} plan?"
  agreed = await dialog.confirm(question, accept: "Start again", is_destructive: true)

  // Another house or sheet may have come up while the question was.
  if agreed and (saves.number, game.stage) == asked_about { moves.reset_pins_and_pose() }
}

pub fn ask_about_house() {
  house = saves.number
  question = "Erase your work on {house_name(house)}?"
  agreed = await dialog.confirm(question, accept: "Erase", is_destructive: true)

  // Back may have opened another house while the question was up.
  if agreed and saves.number == house {
    saves.erase(house)
    game.go_to(game.stages[0])
  }
}
