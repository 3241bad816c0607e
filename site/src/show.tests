import test_tabs { becomes_true, css, role, wait }
import ./looking { color_at, expect_beads, layout_of }
import ./picture/layout { y_of }
import ./playing { open, score }

test "the show runs back from the rainbow, counts in, and then keeps time" {
  expect beat_at(0.0, 6) == 6.0
  expect beat_at(1.49, 6).is_near(0.0, 0.01)
  expect beat_at(1.5, 6) == -4.0
  expect beat_at(4.7, 6).is_near(6.0, 0.01)
}

test "a solved routine is performed in order, and again on request" with test_tabs {
  tab = open("/?act=2")
  for key in ["right", "left"] { tab.press(key) }

  expect tab.texts(role(:status)) == ["A rainbow in 2 sways! It can't be done in fewer."]
  for _ in 0..2 {
    expect becomes_true(5s, () => tab.texts(css(".performing")) == ["→"])
    expect becomes_true(600ms, () => tab.texts(css(".performing")) == ["←"])
    wait(1s)
    expect tab.count(css(".performing")) == 0
    tab.click("Watch again")
  }
}

test "trying again stops the show at any point" with test_tabs {
  set_time_limit(120s)
  tab = open("/?act=2")
  for delay in [0s, 2s, 3s, 7s] {
    for key in ["right", "left"] { tab.press(key) }

    wait(delay)
    tab.click("Try again")
    expect_beads(tab, "S>6 Lv5 M<7")
  }
}

test "Enter goes on to the next act, and the browser's Back returns" with test_tabs {
  tab = open("/?act=1")
  tab.press("left")
  wait(2s)
  tab.press("enter")
  expect tab.address() == "/?act=2"
  expect_beads(tab, "S>6 Lv5 M<7")
  tab.back()
  expect score(tab) == "0 sways, par 1, 1 tangles"
}

test "the finale flies the rainbow, which is still for someone who wants less motion"
    with test_tabs {
  tab = open("/?act=2")
  tab.set_reduced_motion(true)
  for key in ["right", "left"] { tab.press(key) }

  wait(6s)
  places = layout_of(tab)
  column = List.filled_by(20, i => color_at(tab, places, 800.0, y_of(8.5) + 10.0 * F64(i)))
  bands = ["#ff4757", "#45d95c", "#dd6bf7"].map(color => column.find(color) else -1)
  expect 0 <= bands[0] < bands[1] < bands[2]
  wait(600ms)
  expect column == List.filled_by(20, i => color_at(tab, places, 800.0, y_of(8.5) + 10.0 * F64(i)))
}
