// One hoop, and what a sway does to it.

// Heights count up from the performer's ankles, at 0, to her raised wrists.
pub const top_height = 14

// These go clockwise as seen from above, which is also the order of the arrows on the screen.
pub table Direction | label: Str | arrow: Str {
  back              | "Back"     | "↑"
  right             | "Right"    | "→"
  front             | "Front"    | "↓"
  left              | "Left"     | "←"
}

// `quarters` is how far a hoop of this size turns on every move.
pub table HoopSize | label: Str | quarters: Int {
  small            | "Small"    | 3
  medium           | "Medium"   | 2
  large            | "Large"    | 1
}

claim HoopSize.large.quarters == 1
  and HoopSize.medium.quarters == 2
  and HoopSize.small.quarters == 3

// A quarter turn goes clockwise.
claim Direction.back.turned(1) == :right
  and Direction.right.turned(1) == :front
  and Direction.front.turned(1) == :left

pub data Hoop { size: HoopSize, lean: Direction, height: Int }

pub fn Direction.turned(self, quarters: Int) -> Direction {
  claim Int(result) == (Int(self) + quarters).floor_mod(4)

  Direction.all[(Int(self) + quarters.floor_mod(4)) % 4]
}

// How far a sway moves a hoop. Nothing but the hoop's lean has a say.
pub table lift(lean: Direction, sway: Direction) -> Int {
  :back  | :back  => 1
  :right | :right => 1
  :front | :front => 1
  :left  | :left  => 1
  :back  | :front => -1
  :right | :left  => -1
  :front | :back  => -1
  :left  | :right => -1
  _      | _      => 0
}

pub fn Hoop.after(self, sway: Direction) -> Hoop {
  claim responds(self, sway, result)

  Hoop { size: @size, lean: @lean.turned(@size.quarters), height: @height + lift(@lean, sway) }
}

// The brief's rule for one hoop, which is written apart from `lift` and `turned` to check them.
pub spec fn responds(before: Hoop, sway: Direction, after: Hoop) -> Bool {
  leans_away = (Int(before.lean) - Int(sway)).abs() == 2
  climb = if before.lean == sway { 1 } else if leans_away { -1 } else { 0 }
  after.size == before.size
    and after.height == before.height + climb
    and Int(after.lean) == (Int(before.lean) + before.size.quarters) % 4
}

expect Direction.left.turned(1) == :back
expect Direction.back.turned(-1) == :left
