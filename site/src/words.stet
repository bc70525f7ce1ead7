// What the page says about the state of play.

pub fn length_text(millimeters: Int) -> Text { "{(millimeters + 5) / 10} cm" }

expect [4, 5, 1424].map(length_text) == ["0 cm", "1 cm", "142 cm"]
