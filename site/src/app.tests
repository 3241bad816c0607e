import test_tabs { css, open_tab, wait }
import ./looking { expect_beads }

test "the tent and the performer are painted" with test_tabs {
  tab = open_tab("/")
  wait(100ms)
  expect tab.color_at(css("#tent"), 20.0, 300.0).a == 255
  expect tab.color_at(css("#ring"), 20.0, 300.0).a == 0
  expect tab.color_at(css("#ring"), 365.0, 340.0).a == 255
}

test "the chart shows each hoop's size, height and lean" with test_tabs {
  tab = open_tab("/")
  tab.resize(1280, 800, pixel_ratio: 2.0)
  wait(100ms)
  expect_beads(tab, "S<6 L>11 Mv12 S<3 S<2 S<1 M<8 M<7 Lv6 M^1 Lv4 Lv3")
}
