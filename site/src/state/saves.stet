// Which house is open, and the work on every house, which the browser keeps.
import json
import router
import storage
import ../builder/builder { HouseNumber }
import ../rules/ground { Cell }
import ../rules/house { House }
import ../rules/plan { Era }
import ../rules/progress { Move, Progress, Step }

// This key goes with the houses that builder/fingerprints.txt records.
live houses = storage.slot("houses", Map<Int, Progress>(), from_text: read_houses)
live last_opened = storage.slot("last-opened", 1)

// This is read once, so that opening a house in another tab doesn't change this one's.
var resumed: HouseNumber = HouseNumber.of(@last_opened.value) else 1

live in_address = parse_number(router.query("house") else "")
pub live number: HouseNumber = @in_address else @resumed
pub live progress = progress_at(@number) else Progress {}

fn parse_number(text: Str) -> HouseNumber? { HouseNumber.of(try text.to_int()) }

// The address is all that a reload keeps of which house this tab was showing.
task name_house_in_address {
  run while @in_address is none

  router.replace("?house={@number}")
}

task remember_house {
  restart on @number

  @last_opened.set(@number)
}

pub fn progress_at(house: HouseNumber) -> Progress? { @houses.value.get(house) }

// This takes in any save of another tab's that this one has missed.
pub fn catch_up() { @houses.read_again() }

// A move is made on the newest saved work, since this tab may not have heard of another's.
pub fn save_move(built: House, era: Era, move: Move) -> Step? {
  house = @number
  change_houses(all => all.get_or_insert(house, Progress {}).make(built, era, move))
}

pub fn save_hole(built: House, cell: Cell) {
  house = @number
  change_houses(all => all.get_or_insert(house, Progress {}).drill(built, cell))
}

pub fn erase(house: HouseNumber) {
  change_houses(all => all.retain((other, _) => other != house))
}

fn change_houses<R: Owned>(make_change: pure fn(edit Map<Int, Progress>) -> R) -> R {
  keep_damaged_text()
  @houses.change(all => make_change(edit all))
}

// The slot only sets aside text that can't be read at all, and a save drops whatever wasn't read.
fn keep_damaged_text() {
  text = Storage.get(:local, "houses") else return
  _ = json.decode_saved<Map<Int, Progress>>(text) catch _ {
    _ = Storage.set(:local, "houses.unread", text)
  }
}

fn read_houses(text: Str) -> Map<Int, Progress>? {
  json.decode_saved<Map<Int, Progress>>(text) catch _ { return salvage_houses(text) }
}

// Each house is read by itself, so that a damaged one doesn't take the others with it.
fn salvage_houses(text: Str) -> Map<Int, Progress>? {
  entries = try json.try_decode<List<json.RawJson>>(text)
  Map.of(entries.filter_map(entry => json.try_decode<(Int, Progress)>(entry.text())), pair => pair)
}
