// The second half of a double click, which lands on whatever the first has put there.
import test_tabs { BrowserTab }
import ./playing { open, plan, row_button, score, sway }

with test_tabs

// A double click that Stet doesn't catch. After `double_click` it drops a second half that lands on
// another control, so a test would pass wherever the controls were.
fn click_twice(tab: BrowserTab, target: Str) {
  tab.hover(target)
  for _ in 0..2 {
    tab.pointer_down()
    tab.pointer_up()
  }
}

test "a double click on the last sway doesn't press what takes its place" {
  tab = open("/?act=1")
  tab.resize(each(390, 1280), 800)
  click_twice(tab, "Sway left")
  expect score(tab) == "1 sways, par 1, 0 tangles"
}

test "a double click that reaches a rainbow by Redo or by picking doesn't skip the show" {
  set_time_limit(120s)
  (width, height) = each((375, 667), (1280, 800))
  tab = open("/?act=2")
  tab.resize(width, height)
  sway(tab, "RL")
  for target in ["Redo", row_button(2)] {
    tab.press("z")
    click_twice(tab, target)
    expect tab.address() == "/?act=2" and plan(tab) == "RL|"
  }
}

test "a double click on Try it yourself doesn't edit the visitor's own plan" {
  set_time_limit(120s)
  (width, height) = each((375, 667), (1280, 800))
  tab = open("/?act=2")
  tab.resize(width, height)
  sway(tab, "BB")
  tab.press("z")
  tab.visit("/?act=2&show=RL")
  click_twice(tab, "Try it yourself")
  expect plan(tab) == "B|B"
}

test "a double click removes one sway, and doesn't pick the one that closes up" {
  tab = open("/?act=10")
  sway(tab, "BBLFR")
  tab.click("Remove")
  tab.double_click(row_button(2))
  expect plan(tab) == "BLFR|"
  tab.double_click(row_button(2))
  expect plan(tab) == "BL|FR"
}
