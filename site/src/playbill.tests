import test_tabs { css, role }
import ./playing { open, plan, score, sway }

with test_tabs

test "an act or an encore can be picked from the playbill" {
  tab = open("/?act=2")
  sway(tab, "B")
  tab.click("Acts")
  tab.click(css(".ticket", showing: "The Full Dozen"))
  expect tab.count(role(:dialog)) == 0
  expect score(tab) == "0 sways, par 5, 16 tangles"
  tab.click("Acts")
  tab.click("Play Encore 1")
  expect tab.texts(css("hgroup")) == ["Encore 1 By Popular Demand"]
}

test "the arrow keys don't sway behind the playbill" {
  tab = open("/?act=2")
  tab.click("Acts")
  sway(tab, "B")
  tab.press("escape")
  sway(tab, "R")
  expect plan(tab) == "R|"
}
