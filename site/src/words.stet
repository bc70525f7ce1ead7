// What the page says about the state of play.
import ./builder/builder { HouseNumber }
import ./rules/advice { Advice }
import ./rules/fit { Standing, strain_of }
import ./rules/ground { Cell, cell_name }
import ./rules/handling { Freedom }
import ./rules/overlay { Overlay }
import ./rules/plan { Era, Kind }
import ./rules/sheet { Sheet }

// The lists' sizes have no common factor, so no pair comes round again until all have been used.
const places = "Wren Alder Fox Harrow Quince Thorn Mill Rook Sallow Teasel Larch".words().list()
const dwellings = "Court Hall Grange Lodge Manor End".words().list()

pub fn house_name(number: HouseNumber) -> Text {
  "{places[(number - 1) % places.size]} {dwellings[(number - 1) % dwellings.size]}"
}

// This is to the centimeter, unless rounding would put a pin on the wrong side of a limit.
pub fn length_text(millimeters: Int) -> Text {
  rounded = (millimeters + 5) / 10
  if strain_of(rounded * 10) == strain_of(millimeters) { return "{rounded} cm" }
  "{millimeters / 10}.{millimeters % 10} cm"
}

pub table standing_text(standing: Standing) -> Str {
  :loose    => "Loose"
  :hinged   => "One pin"
  :untested => "Two pins"
  :strained => "Pins disagree"
  :settled  => "Settled"
}

pub fn advice_text(advice: Advice, overlay: Overlay) -> Text {
  (year, year_beneath) = (overlay.top.era.year, overlay.beneath.era.year)
  match advice {
    :finish_pin(kind) => "Now choose the same {kind.name} on the {year_beneath} plan."
    :no_such_feature(kind) => "The {year_beneath} plan shows no {kind.name}, so try something else."
    :lined_up => "The walls agree. Pin the features that lie on top of each other."
    :close => "The walls are close."
    :wrong_way_round => "These walls match, but the sheet is the wrong way round."
    :make_first_pin =>
      "Choose a ringed feature of {year} that you can also see on the {year_beneath} plan."
    :make_second_pin =>
      "One pin is a hinge. Pin a second, and the sheet will turn and scale to fit."
    :walls_agree => "The walls agree with these two pins. Pin a third."
    :walls_partly_agree => "The walls only partly agree. Pin a third to test these two."
    :walls_disagree => "The walls disagree, so at least one of these pins is false."
    :try_each_pin(worst) =>
      "Pin {worst} is the furthest out. But a false pin drags true ones with it, so add another, "
        + "or try pulling each in turn."
    :pull_flagged_pin(worst) =>
      "Pin {worst} is the furthest out. It's probably false, but several false pins can put the "
        + "flag on a true one. Pull it, and see whether the others relax."
    :go_on => "The pins agree, and the walls that survived now lie on top of each other."
  }
}

pub fn mismatch(kind: Kind, other: Kind) -> Text {
  "No surveyor would take the {kind.name} for the {other.name}."
}

pub table handling_tip(freedom: Freedom) -> Str {
  :loose  => "Drag the sheet to slide it, or a corner to turn it."
  :hinged => "Drag the sheet to swing it about its pin."
  :fixed  => "The pins now set the turn and the scale."
}

pub fn drilling_advice(unsettled: [Era]) -> Text {
  era = unsettled.first() else return "All five plans agree. Choose the cell that still glows."
  "The {era.year} plan isn't settled, so the light may mislead you. You can still choose a cell."
}

pub fn glowing_cells(lit: [Cell]) -> Text {
  if lit.is_empty() { return "Glowing: none" }
  "Glowing: {lit.map(cell_name).join(", ")}"
}

pub fn verdict(strikes: Int, hints: Int) -> Text {
  help = if hints == 0 { "no hints" } else { hints.with_noun("hint", "hints") }
  if strikes == 0 {
    return "You found it with your first hole, and {help}. Not a stone was harmed."
  }

  "You found it after {strikes.with_noun("wrong hole", "wrong holes")}, with {help}."
}

// There's a note for each feature that has a namesake on the later plan but didn't survive.
pub fn archive_notes(sheet: Sheet, beneath: Sheet) -> List<Text> {
  var notes = List<Text>()
  for id, feature in sheet.plan.features {
    namesakes = beneath.plan.features.filter(other => other.kind == feature.kind)
    if namesakes.is_empty() or namesakes.has(feature) { continue }
    notes.push("{sheet.name_of(id)}: {feature.kind.fate} before {beneath.era.year}.")
  }

  notes
}

expect [4, 5, 1424].map(length_text) == ["0 cm", "1 cm", "142 cm"]

test "the figure that's shown for an error is near it, and would get the same verdict" {
  for error in 0..=3000 {
    centimeters = length_text(error).cut(' ').0.to_float() else panic("it begins with a number")
    shown = (centimeters * 10.0).round().to_int_clamped()
    expect (shown - error).abs() <= 5 and strain_of(shown) == strain_of(error)
  }
}
