import test_tabs { BrowserTab, css, wait }
import ./looking { bead_color, color_at, expect_beads, layout_of }
import ./picture/layout { y_of }
import ./playing { open, score, sway }
import ./rules/hoop { HoopSize }

with test_tabs

test "the tent and the performer are painted" {
  tab = open("/?act=1")
  wait(500ms)
  expect tab.color_at(css("#tent"), 20.0, 300.0).a == 255
  expect tab.color_at(css("#ring"), 20.0, 300.0).a == 0
  expect tab.color_at(css("#ring"), 365.0, 340.0).a == 255
}

test "the chart shows each hoop's size, height and lean" {
  tab = open("/?act=12")
  expect_beads(tab, "S<6 L>11 Mv12 S<3 S<2 S<1 M<8 M<7 Lv6 M^1 Lv4 Lv3")
  expect score(tab) == "0 sways, par 8, 24 tangles"
}

test "a screen reader is told where each hoop is" {
  tab = open("/?act=1")
  tab.click("Sway back")
  expect tab.name_of(css("#ring"))
    == "The hoops: red 1 is small, at height 8, leaning front; violet 2 is large, at height 9, leaning front."
}

// Reads the mark beside a bead.
fn cue(tab: BrowserTab, size: HoopSize, height: F64) -> Str {
  wait(400ms)
  layout = layout_of(tab)
  (x, y) = (layout.wire_x(size), y_of(height))
  bead = bead_color(tab, layout, size, height)
  if color_at(tab, layout, x + 35.0, y) == "#ff2040" { return "at risk" }
  if color_at(tab, layout, x - 36.0, y - 7.0) == bead { return "climbs" }
  if color_at(tab, layout, x - 36.0, y + 7.0) == bead { "sinks" } else { "unmarked" }
}

test "pointing at a sway marks the hoops that it would move" {
  tab = open("/?act=2")
  tab.hover("Sway right")
  expect cue(tab, :small, 6.0) == "climbs"
  expect cue(tab, :medium, 7.0) == "sinks"
  expect cue(tab, :large, 5.0) == "unmarked"
  tab.hover(css("h1"))
  expect cue(tab, :small, 6.0) == "unmarked"
}

test "a refused sway marks the hoops that would crash, for a moment" {
  tab = open("/?act=3")
  for height in [6.0, 7.0] {
    sway(tab, "R")
    expect cue(tab, :small, height) == "at risk"
  }

  wait(1s)
  expect cue(tab, :small, 7.0) == "unmarked"
}

test "a sway that would lose two hoops marks them both" {
  tab = open("/?act=10")
  sway(tab, "L")
  wait(1s)
  tab.hover("Sway back")

  // Red 1 would fly off her fingertips, and purple 11 would drop on the floor.
  expect cue(tab, :large, 14.0) == "at risk"
  expect cue(tab, :medium, 0.0) == "at risk"
}

test "each hoop hangs out on the side that it leans to, at its own height" {
  tab = open("/?act=5")
  wait(600ms)
  layout = layout_of(tab)

  // The medium hoop at height 9 leans right, and the large one at height 5 leans left.
  for (color, height, side) in [("#b4ee3a", 9.0, 1.0), ("#3fa2ff", 5.0, -1.0)] {
    reaches = List.filled_by(20, i => side * (110.0 + 4.0 * F64(i)))
    y = y_of(height) + 6.0
    expect reaches.any(reach => color_at(tab, layout, layout.performer_x + reach, y) == color)
    expect not reaches.any(reach => color_at(tab, layout, layout.performer_x - reach, y) == color)
  }
}

// How far from her the hoop of this color reaches, to the right if `side` is 1 and the left if -1.
fn reach_of(tab: BrowserTab, color: Str, height: F64, side: F64) -> F64 {
  layout = layout_of(tab)
  y = y_of(height) + 6.0
  reaches = List.filled_by(40, i => 70.0 + 4.0 * F64(i))
  furthest =
    reaches.last_where(x => color_at(tab, layout, layout.performer_x + side * x, y) == color)
  furthest else panic("there's no such hoop")
}

test "a larger hoop is painted larger" {
  tab = open("/?act=5")
  wait(600ms)
  small = reach_of(tab, "#35e6b4", 4.0, 1.0)
  medium = reach_of(tab, "#b4ee3a", 9.0, 1.0)
  large = reach_of(tab, "#3fa2ff", 5.0, -1.0)
  expect small < medium < large
}

test "a drag previews its sway until it's interrupted" {
  tab = open("/?act=2")
  tab.finger_down(css("#ring"), 300.0, 300.0)
  tab.finger_move(css("#ring"), 200.0, 300.0)
  expect cue(tab, :small, 6.0) == "sinks"
  tab.cancel_touch()
  expect cue(tab, :small, 6.0) == "unmarked"
}

test "a second finger takes the preview away, and neither finger brings it back" {
  set_time_limit(120s)
  tab = open("/?act=2")
  tab.finger_down(css("#ring"), 300.0, 300.0)
  tab.finger_move(css("#ring"), 200.0, 300.0)
  expect cue(tab, :small, 6.0) == "sinks"
  tab.finger_down(css("#ring"), 500.0, 300.0, finger: 2)
  expect cue(tab, :small, 6.0) == "unmarked"
  (lifted, left) = each((1, 2), (2, 1))
  tab.finger_up(finger: lifted)
  tab.finger_move(css("#ring"), 100.0, 300.0, finger: left)
  expect cue(tab, :small, 6.0) == "unmarked"
}

// Whether a bead has ink where only a second digit would reach.
fn has_two_digits(tab: BrowserTab, size: HoopSize, height: F64) -> Bool {
  layout = layout_of(tab)
  (x, y) = (layout.wire_x(size), y_of(height))
  bead = bead_color(tab, layout, size, height)
  [-4.0, 0.0, 4.0].any(down => color_at(tab, layout, x - 5.0, y + down) != bead)
}

test "the beads are numbered from 1, so the tenth is the first with two digits" {
  tab = open("/?act=10")
  wait(600ms)
  expect not has_two_digits(tab, :large, 3.0) and has_two_digits(tab, :medium, 1.0)
}
