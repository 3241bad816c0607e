import test_tabs { BrowserTab, css, role, wait }
import ./looking { color_at, expect_beads, has_beads_at, layout_of }
import ./picture/layout { y_of }
import ./playing { open, performs, performs_sway, sway }
import ./rainbow { Hue }
import ./rules/hoop { Direction }
import ./rules/notation { pose_of }
import ./rules/pose { Pose }

test "the show runs back from the rainbow, counts in, and then keeps time" {
  expect beat_at(0.0, 6) == 6.0
  expect beat_at(1.49, 6).is_near(0.0, 0.01)
  expect beat_at(1.5, 6) == -4.0
  expect beat_at(4.7, 6).is_near(6.0, 0.01)
}

fn routine_of(sways: [Direction]) -> Routine {
  var routine = Routine(pose_of("S<7 Mv9 L^4 S>3"))
  for sway in sways { _ = routine.sway(sway) }

  routine
}

// The first sway comes 2.78 seconds into the show, and each takes 0.32.
fn frame(routine: Routine, beat: F64, is_calm: Bool) -> Scene {
  performance_scene(routine, 2.78 + 0.32 * beat, 0.0, is_calm)
}

fn shows(shown: Scene, pose: Pose) -> Bool {
  for place, hoop in pose.hoops {
    ring = shown.rings[place]
    off_lean = (ring.turn - F64(Int(hoop.lean)) + 2.0).floor_mod(4.0) - 2.0
    if ring.size != hoop.size or off_lean.abs() > 0.001 { return false }
    if not ring.height.is_near(F64(hoop.height), 0.001) { return false }
  }

  shown.rings.size == pose.hoops.size
}

// How far right and how far front her hips are at the height of a sway.
table thrust(sway: Direction) -> (F64, F64) {
  :back  => (0.0, -1.0)
  :right => (1.0, 0.0)
  :front => (0.0, 1.0)
  :left  => (-1.0, 0.0)
}

test "the show makes each sway on its beat, through each of the routine's poses" (
  sways: List<Direction>,
  is_calm: Bool,
) {
  routine = routine_of(sways)
  for beat, pose in routine.poses { expect shows(frame(routine, F64(beat), is_calm), pose) }

  for beat, sway in routine.sways {
    midway = frame(routine, F64(beat) + 0.5, is_calm)
    (right, front) = thrust(sway)
    expect midway.hips.right.is_near(right, 0.001) and midway.hips.front.is_near(front, 0.001)
    expect midway.darkness == 1.0 and midway.finale_seconds == 0.0
  }
}

test "the hoops spin in place before and after the routine, but not for someone who wants less motion" {
  routine = routine_of([:left, :front])
  (beat, pose) = each((-1.5, routine.poses[0]), (3.5, routine.poses[2]))
  expect shows(frame(routine, beat, true), pose)

  lively = frame(routine, beat, false)
  expect lively.rings.map(ring => ring.height) == pose.hoops.map(hoop => F64(hoop.height))
  expect not shows(lively, pose)
}

test "the canvas shows each pose as its sway comes up, without those that were undone"
    with test_tabs {
  set_time_limit(120s)
  tab = open("/?act=2")
  sway(tab, "F")
  tab.press("z")
  sway(tab, "BLBFR")

  // At this rate, a frame comes in the first eighth of each beat.
  wait(2.4s)
  tab.set_frame_rate(25)
  poses = ["S>6 Lv5 M<7", "S^6 L<4 M>7", "S<6 L^5 M<6", "Sv6 L>6 M>6", "S>7 Lv6 M<6"]
  for index, pose in poses {
    expect performs_sway(tab, index + 1, 3s)
    expect has_beads_at(tab, pose)
  }

  // The chart fades after the last sway, so the last pose is read from the hoops' ribbons, once
  // they've unfurled. They wave, so each crosses its hoop's height somewhere along this stretch.
  tab.set_frame_rate(5)
  wait(2s)
  layout = layout_of(tab)
  for (color, height) in [("#ff4757", 8.0), ("#45d95c", 6.0), ("#dd6bf7", 5.0)] {
    reaches = List.filled_by(14, i => layout.performer_x + 350.0 + 12.0 * F64(i))
    expect reaches.any(x => color_at(tab, layout, x, y_of(height)) == color)
  }
}

test "a solved routine is performed in order, and again on request" with test_tabs {
  tab = open("/?act=2")
  sway(tab, "RL")
  expect tab.texts(role(:status)) == ["A rainbow in 2 sways! It can't be done in fewer."]
  for _ in 0..2 {
    expect performs(tab, "R", 5s)
    expect performs(tab, "L", 600ms)
    wait(1s)
    expect tab.count(css(".performing")) == 0
    tab.click("Watch again")
  }
}

test "trying again stops the show at any point" with test_tabs {
  set_time_limit(120s)
  tab = open("/?act=2")
  for delay in [0s, 2s, 3s, 7s] {
    sway(tab, "RL")
    wait(delay)
    tab.click("Try again")
    expect_beads(tab, "S>6 Lv5 M<7")
  }
}

test "the finale flies the rainbow, which is still for someone who wants less motion"
    with test_tabs {
  tab = open("/?act=2")
  tab.set_reduced_motion(true)
  sway(tab, "RL")
  wait(6s)
  layout = layout_of(tab)
  column = List.filled_by(20, i => color_at(tab, layout, 800.0, y_of(8.5) + 10.0 * F64(i)))
  bands = ["#ff4757", "#45d95c", "#dd6bf7"].map(color => column.find(color) else -1)
  expect 0 <= bands[0] < bands[1] < bands[2]
  wait(600ms)
  expect column == List.filled_by(20, i => color_at(tab, layout, 800.0, y_of(8.5) + 10.0 * F64(i)))
}

test "the confetti has already settled for someone who wants less motion" {
  routine = routine_of([:left, :front])
  expect frame(routine, 2.5, false).finale_seconds.is_near(0.16, 0.001)
  expect frame(routine, 2.5, true).finale_seconds == F64.infinity()
}

// Whether anything in the air to her right has a color that neither of the first act's hoops has.
fn has_confetti(tab: BrowserTab) -> Bool {
  layout = layout_of(tab)
  for row in 0..20 {
    for column in 0..30 {
      color = color_at(
        tab,
        layout,
        layout.performer_x + 150.0 + 9.0 * F64(column),
        100.0 + 12.0 * F64(row),
      )
      if Hue.all.any(hue => hue is not (:red | :violet) and hue.color == color) { return true }
    }
  }

  false
}

test "the finale has confetti, but not for someone who wants less motion" with test_tabs {
  set_time_limit(120s)
  is_calm = each(false, true)
  tab = open("/?act=1")
  tab.set_reduced_motion(is_calm)
  sway(tab, "L")
  wait(5s)
  expect has_confetti(tab) == not is_calm
}

// The colors along a line through the hoop at this height.
fn across_hoop(tab: BrowserTab, height: F64) -> List<Text> {
  layout = layout_of(tab)
  List.filled_by(30, i => color_at(tab, layout, layout.performer_x + 6.0 * F64(i), y_of(height)))
}

test "the finale's hoops hold still only on a device that asks for less motion" with test_tabs {
  is_calm = each(false, true)
  tab = open("/?act=1")
  tab.set_reduced_motion(is_calm)
  sway(tab, "L")
  wait(5s)
  earlier = across_hoop(tab, 7.0)
  wait(400ms)
  expect (across_hoop(tab, 7.0) == earlier) == is_calm
}

test "her hips are painted where the sway takes them" with test_tabs {
  tab = open("/?act=1")
  sway(tab, "L")
  wait(2.8s)
  tab.set_frame_rate(25)
  expect performs(tab, "L", 2s)
  wait(140ms)

  // This is the star on her leotard.
  layout = layout_of(tab)
  offsets = [-24.0, 0.0, 24.0]
  expect offsets.filter(x => color_at(tab, layout, layout.performer_x + x, 312.0) == "#dfa63f")
    == [-24.0]
}
