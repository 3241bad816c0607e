// Sways that are made, and sways that are refused.
import test_tabs { css, role }
import ./looking { expect_beads }
import ./playing { open, plan, score, sway }

with test_tabs

test "a sway moves and turns the hoops, and Undo puts them back" {
  tab = open("/?act=2")
  expect tab.is_disabled("Undo")
  tab.click("Sway right")
  expect_beads(tab, "S^7 L<5 M>6")
  expect score(tab) == "1 sways, par 2, 1 tangles"
  expect tab.texts(css(".steps li")) == ["Start", "→ 1", "2"]
  tab.click("Undo")
  expect_beads(tab, "S>6 Lv5 M<7")
  expect score(tab) == "0 sways, par 2, 2 tangles"
}

test "a sway that would crash two hoops is explained, and costs nothing" {
  tab = open("/?act=3")
  expect tab.texts(css("#forecast-right")) == ["Would crash"]
  tab.click("Sway right")
  expect tab.has_text(role(:status), "That would crash red 1 into violet 4.")
  expect score(tab) == "0 sways, par 3, 2 tangles"
  expect_beads(tab, "S<7 Lv9 L^4 S>6")
  tab.click("Sway back")
  expect tab.has_text(role(:status), "Hoops of one size share a wire")
}

test "a sway that would drop a hoop is refused" {
  tab = open("/?act=10")
  expect tab.texts(css("#forecast-front")) == ["Would drop"]
  tab.click("Sway front")
  expect tab.texts(role(:status)) == ["That would drop purple 11 on the floor."]
}

test "a sway that would send a hoop flying is refused, and names that hoop" {
  tab = open("/?act=12")
  sway(tab, "RFLB")
  expect tab.texts(css("#forecast-back")) == ["Would fly off"]
  expect tab.texts(role(:status)) == ["That would send orange 2 flying off her fingertips."]
  expect plan(tab) == "RFL|"
}

test "a dead end is pointed out" {
  tab = open("/?act=11")
  sway(tab, "BFBB")
  expect tab.count(css(".refused")) == 4
  expect tab.has_text(role(:status), "no sway is safe")
}
