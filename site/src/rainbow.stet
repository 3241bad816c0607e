// The hoops' colors.

pub table Hue | color: Literal {
  red         | "#ff4757"
  orange      | "#ff8038"
  amber       | "#ffb224"
  yellow      | "#ffe83d"
  lime        | "#b4ee3a"
  green       | "#45d95c"
  mint        | "#35e6b4"
  cyan        | "#35d8f5"
  blue        | "#3fa2ff"
  indigo      | "#7482ff"
  purple      | "#a877ff"
  violet      | "#dd6bf7"
}

// However few hoops there are, the first is red and the last is violet.
pub fn hue(place: Int, hoop_count: Int) -> Hue {
  Hue.all[place * (Hue.all.size - 1) / max(hoop_count - 1, 1)]
}

expect [hue(0, 3), hue(1, 3), hue(2, 3)] == [Hue.red, Hue.green, Hue.violet]

test "the hoops have different colors, in the rainbow's order" {
  count = each(2..=12)
  for place in 1..count { expect Int(hue(place - 1, count)) < Int(hue(place, count)) }
}
