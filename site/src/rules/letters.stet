// Sways as they're written in links and in the browser's storage, so the letters mustn't change.
import ./hoop { Direction }

table letter_for(sway: Direction) -> u8 {
  :back  => 'B'
  :right => 'R'
  :front => 'F'
  :left  => 'L'
}

table sway_for(letter: u8) -> Direction? {
  'B'  => :back
  'R'  => :right
  'F'  => :front
  'L'  => :left
  else => none
}

// Whether the text is a letter for each of these sways, and nothing else.
pub spec fn spells(text: Str, sways: [Direction]) -> Bool {
  text.size == sways.size and every i, sway in sways { text[i] == "BRFL"[Int(sway)] }
}

pub fn of(sways: [Direction]) -> Text {
  claim spells(result, sways)

  var text = ""
  for sway in sways { text.push(letter_for(sway)) }

  text
}

// Returns none if any letter is unknown.
pub fn parse(text: Str) -> List<Direction>? {
  claim if result is some(sways) { spells(text, sways) }
  claim if result is none {
    every sways: [Direction] { not spells(text, sways) }
  }

  var sways = List<Direction>()
  for letter in text.bytes { sways.push(try sway_for(letter)) }

  sways
}

expect of([:back, :right, :front, :left]) == "BRFL"
expect ["BX", "b", "B L", "↑"].all(text => parse(text) is none)
