// A short way to write a pose in the source. In "S<7 L^9", the first hoop is small, leans left and
// is at height 7, and the second is large, leans back and is at height 9.
import ./hoop { Direction, Hoop, HoopSize }
import ./pose { Pose }

table size_of(letter: u8) -> HoopSize? {
  'S'  => :small
  'M'  => :medium
  'L'  => :large
  else => none
}

table lean_of(arrow: u8) -> Direction? {
  '^'  => :back
  '>'  => :right
  'v'  => :front
  '<'  => :left
  else => none
}

fn parse_hoop(word: Str) -> Hoop? {
  if word.size < 3 { return none }
  Hoop { size: try size_of(word[0]), lean: try lean_of(word[1]), height: try word[2..].to_int() }
}

// Only the source is written this way, so a mistake in it is a panic.
pub fn pose_of(text: Str) -> Pose {
  hoops = text.words().list().map(word => parse_hoop(word) else panic("a hoop is miswritten"))
  Pose.from_hoops(hoops) else panic("the hoops don't fit on the performer")
}

// The tests and slow/every_encore.stet pin the encores in this form.
pub fn written(pose: Pose) -> Text {
  pose.hoops
    .map(hoop => "{Char(hoop.size.label[0])}{Char("^>v<"[Int(hoop.lean)])}{hoop.height}")
    .join(" ")
}

expect written(pose_of("S<7 L^9 M>0 Mv14")) == "S<7 L^9 M>0 Mv14"
