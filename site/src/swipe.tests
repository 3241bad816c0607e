import random
import test_tabs { css }
import ./playing { drag_on_stage, open, plan, row_button, score, sway }

with test_tabs

test "a drag sways the way that it mostly goes" {
  tab = open("/?act=2")
  for (across, down) in [(10.0, -100.0), (-100.0, 20.0), (-20.0, 100.0), (100.0, -10.0)] {
    drag_on_stage(tab, across, down)
  }

  expect plan(tab) == "BLFR|"
}

test "a drag has to be 24 pixels long, and one that goes as far left as up sways back" {
  tab = open("/?act=2")
  for (across, down, expected) in [(23.0, 0.0, "|"), (24.0, 0.0, "R|"), (-40.0, -40.0, "RB|")] {
    drag_on_stage(tab, across, down)
    expect plan(tab) == expected
  }
}

test "a drag that's brought back or interrupted makes no sway" {
  tab = open("/?act=2")
  tab.finger_down(css("#ring"), 300.0, 300.0)
  tab.finger_move(css("#ring"), 400.0, 300.0)
  tab.finger_move(css("#ring"), 305.0, 300.0)
  tab.finger_up()
  tab.finger_down(css("#ring"), 300.0, 300.0)
  tab.finger_move(css("#ring"), 400.0, 300.0)
  tab.cancel_touch()
  expect plan(tab) == "|"
}

test "two fingers make no sway, whichever lifts first, and the next drag does" {
  set_time_limit(120s)
  tab = open("/?act=10")
  tab.resize(375, 667)
  sway(tab, "BLFR")
  tab.click(row_button(1))
  for finger in 1..=2 {
    tab.finger_down(css("#ring"), 100.0 * F64(finger), 200.0, finger: finger)
  }

  for finger in 1..=2 {
    tab.finger_move(css("#ring"), 100.0 * F64(finger), 100.0, finger: finger)
  }

  for finger in each([1, 2], [2, 1]) { tab.finger_up(finger: finger) }

  expect plan(tab) == "B|LFR" and score(tab) == "1 sways, par 5, 12 tangles"
  tab.finger_down(css("#ring"), 200.0, 200.0)
  tab.finger_move(css("#ring"), 100.0, 200.0)
  tab.finger_up()
  expect plan(tab) == "BL|FR" and score(tab) == "2 sways, par 5, 9 tangles"
}

test "a key sways while two fingers are down, and lifting them makes no more" {
  tab = open("/?act=10")
  for finger in 1..=2 {
    tab.finger_down(css("#ring"), 100.0 * F64(finger), 200.0, finger: finger)
  }

  sway(tab, "B")
  expect plan(tab) == "B|" and score(tab) == "1 sways, par 5, 12 tangles"
  for finger in 1..=2 { tab.finger_up(finger: finger) }

  expect plan(tab) == "B|"
}

test "a mouse's drag sways while two fingers are down" {
  tab = open("/?act=10")
  for finger in 1..=2 {
    tab.finger_down(css("#ring"), 100.0 * F64(finger), 200.0, finger: finger)
  }

  drag_on_stage(tab, 0.0, -100.0)
  expect plan(tab) == "B|"
}

// A touch lasts from its first finger's landing until none is left. Fingers land on the stage or
// beside it, and any drag goes up, since act 1 takes any number of sways back.
test "of any touches, just those that are one finger's drag on the stage make a sway" {
  set_time_limit(120s)
  tab = open("/?act=1")
  var dice = random.new(each(1, 2, 3)), sways = 0
  for _ in 0..15 {
    var down = List<Int>(), landed = 0, is_on_stage = false, has_dragged = false
    while landed == 0 or not down.is_empty() {
      step = if down.is_empty() { 0 } else { dice.below(3) }
      if step == 0 and landed < 4 {
        landed += 1
        down.push(landed)
        is_on_stage = dice.below(4) > 0
        if is_on_stage {
          tab.finger_down(css("#ring"), 400.0 + 20.0 * F64(landed), 400.0, finger: landed)
        } else {
          tab.finger_down(css(".remark"), 20.0 * F64(landed), 10.0, finger: landed)
        }
      } else if step == 1 {
        finger = down[dice.below(down.size)]
        tab.finger_move(css("#ring"), 400.0 + 20.0 * F64(finger), 350.0, finger: finger)
        has_dragged = true
      } else {
        tab.finger_up(finger: down.remove(dice.below(down.size)))
      }
    }

    if landed == 1 and is_on_stage and has_dragged { sways += 1 }
    expect plan(tab) == "{"B".repeat(sways)}|"
  }

  expect sways > 0
}

test "a drag that began off the stage makes no sway" {
  tab = open("/?act=2")
  tab.hover(css("h1"))
  tab.pointer_down()
  tab.point_at(css("#ring"), 300.0, 300.0)
  tab.pointer_up()
  expect plan(tab) == "|"
}

test "a drag doesn't carry over to another puzzle" {
  tab = open("/?act=1")
  tab.click("Acts")
  tab.click(css(".ticket", showing: "Round and Round"))
  tab.finger_down(css("#ring"), 300.0, 300.0)
  tab.finger_move(css("#ring"), 400.0, 300.0)
  tab.back()
  tab.finger_up()
  expect plan(tab) == "|"
}
