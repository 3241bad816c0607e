// The tooltips that explain the score.
import test_tabs { css, role, wait }
import ./playing { open }

with test_tabs

test "pointing at Par explains it" {
  tab = open("/?act=1")
  tab.hover(css("dt", text: "Par"))
  wait(1s)
  expect tab.texts(role(:tooltip)) == ["The fewest sways that can sort these hoops"]
}

test "Escape dismisses a tooltip, though it's also one of the page's keys" {
  tab = open("/?act=1")
  tab.hover(css("dt", text: "Par"))
  wait(1s)
  expect tab.count(role(:tooltip)) == 1
  tab.press("escape")
  expect tab.count(role(:tooltip)) == 0
}
