import test_tabs { css, open_tab, wait }

test "the tent and the performer are painted" with test_tabs {
  tab = open_tab("/")
  wait(100ms)
  expect tab.color_at(css("#tent"), 20.0, 300.0).a == 255
  expect tab.color_at(css("#ring"), 20.0, 300.0).a == 0
  expect tab.color_at(css("#ring"), 365.0, 340.0).a == 255
}
