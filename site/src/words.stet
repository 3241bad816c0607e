// What the page says about the hoops.
import ./rainbow
import ./rules/hints { Hint }
import ./rules/hoop { Direction }
import ./rules/outlook { Prospect }
import ./rules/pose { Mishap, Pose }

pub const dead_end = "She's in a knot, and no sway is safe. Undo, and try another way."
pub const no_show = "That show can't be performed, but here's the puzzle to try for yourself."
pub const pick_to_remove = "Pick a sway to remove."

fn name_of(place: Int, pose: Pose) -> Text {
  "{rainbow.hue(place, pose.hoops.size).name} {place + 1}"
}

pub fn refusal(mishap: Mishap, pose: Pose) -> Text {
  match mishap {
    :clash(upper, lower) => "That would crash {name_of(upper, pose)} into {name_of(lower, pose)}. Hoops of one size can't meet or pass."
    :drops(place) => "That would drop {name_of(place, pose)} on the floor."
    :flies_off(place) => "That would send {name_of(place, pose)} flying off her fingertips."
  }
}

// A removal has left the plan's sway of this number refused, though it had been made.
pub fn stopped_short(number: Int, mishap: Mishap, pose: Pose) -> Text {
  "She now stops before sway {number}. {refusal(mishap, pose)}"
}

pub table warning(mishap: Mishap) -> Str {
  :clash(_, _)  => "Would crash"
  :drops(_)     => "Would drop"
  :flies_off(_) => "Would fly off"
}

fn sways(count: Int) -> Text { count.with_noun("sway", "sways") }

pub fn advice(hint: Hint) -> Text {
  match hint {
    :sway(direction, to_go) => "Sway {direction.name}. The rainbow is {sways(to_go)} away."
    :undo(count) => "Undo {sways(count)}, and you'll be back on course for par."
  }
}

pub fn announcement(sway_count: Int, par: Int) -> Text {
  "You're watching a show of {sways(sway_count)}. Par is {par}."
}

pub fn praise(sway_count: Int, par: Int) -> Text {
  challenge = if sway_count == par {
    "It can't be done in fewer."
  } else {
    "It can be done in {par}."
  }

  "A rainbow in {sways(sway_count)}! {challenge}"
}

// All that the row shows of one sway, for someone who can't see it.
pub fn step(number: Int, sway: Direction, is_made: Bool, prospect: Prospect) -> Text {
  result = match prospect {
    :leaves(tangles) => "leaves {tangles.with_noun("tangle", "tangles")}"
    :refused(_) => "would be refused"
    :out_of_reach => "out of reach"
  }

  "Sway {number}: {sway.name}, {if is_made { "made" } else { "ahead" }}, {result}"
}

// All that the picture shows, for someone who can't see it. These heights count from 1.
pub fn description(pose: Pose) -> Text {
  var parts = List<Text>()
  for place, hoop in pose.hoops {
    parts.push(
      "{name_of(place, pose)} is {hoop.size.name}, at height {hoop.height + 1}, leaning {hoop.lean.name}"
    )
  }

  "The hoops: {parts.join("; ")}."
}
