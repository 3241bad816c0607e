// Whether the page fits its window.
import test_tabs { css }
import ./playing { open }

with test_tabs

test "the stage still shows on a laptop that's zoomed to 300%" {
  tab = open("/?act=12")
  tab.resize(427, 267)
  expect tab.bounding_box(css("#ring")).width >= 200.0
}

test "a small phone has room for the buttons after an encore" {
  tab = open("/?encore=1234")
  tab.resize(320, 640)
  for key in "up down left up down down".words() { tab.press(key) }

  expect not tab.overflows_horizontally(css(".panel"))
}

test "a forecast has room for the numbers of ten hoops" {
  tab = open("/?act=10")
  for key in ["up", "up"] { tab.press(key) }

  expect tab.count(css("#forecast-back .climbing .dot")) == 10
  expect not tab.overflows_horizontally(css(".dot"))
}
