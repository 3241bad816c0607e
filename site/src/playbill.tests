import test_tabs { BrowserTab, css, role }
import ./playing { click_twice, open, plan, score, sway }

with test_tabs

fn stars_shown(tab: BrowserTab, number: Int) -> Text {
  tab.name_of(css(".ticket:nth-child({number}) .stars"))
}

test "an act or an encore can be picked from the playbill" {
  tab = open("/?act=2")
  sway(tab, "B")
  tab.click("Acts")
  tab.click(css(".ticket", showing: "The Full Dozen"))
  expect tab.count(role(:dialog)) == 0
  expect score(tab) == "0 sways, par 5, 16 tangles"
  tab.click("Acts")
  tab.click("Play Encore 1")
  expect tab.texts(css("hgroup")) == ["Encore 1 By Popular Demand"]
}

test "the arrow keys don't sway behind the playbill" {
  tab = open("/?act=2")
  tab.click("Acts")
  sway(tab, "B")
  tab.press("escape")
  sway(tab, "R")
  expect plan(tab) == "R|"
}

test "the best stars are kept through a worse try and a reload" {
  tab = open("/?act=1")
  sway(tab, "L")
  expect tab.name_of(css(".award .stars")) == "3 of 3 stars"
  tab.click("Try again")
  sway(tab, "BLR")
  expect tab.texts(role(:status)) == ["A rainbow in 3 sways! It can be done in 1."]
  expect tab.name_of(css(".award .stars")) == "2 of 3 stars"
  tab.reload()
  tab.click("Acts")
  expect stars_shown(tab, 1) == "3 of 3 stars" and stars_shown(tab, 2) == "0 of 3 stars"
}

test "stars are saved only at a rainbow, and under the puzzle that's being played" {
  tab = open("/?act=2")
  sway(tab, "R")
  tab.click("Acts")
  tab.click(css(".ticket", showing: "Trading Places"))
  sway(tab, "BBBB")
  expect tab.stored(:local, "progress") is none
  sway(tab, "L")
  expect tab.name_of(css(".award .stars")) == "1 of 3 stars"
  expect tab.stored(:local, "progress") == `{"best":{"act-1":1}}`
}

test "hints, Undo, Restart and refused sways cost no stars" {
  tab = open("/?act=3")
  for (sways, key) in [("B", "r"), ("R", "h"), ("B", "z"), ("B", "h")] {
    sway(tab, sways)
    tab.press(key)
  }

  sway(tab, "RR")
  expect tab.stored(:local, "progress") == `{"best":{"act-3":3}}`
}

// Players already have this text in their browsers, so it has to keep its meaning.
test "stars that were saved earlier are read, and new ones are saved beside them" {
  tab = open("/?act=2")
  tab.store(:local, "progress", `{"best":{"act-1":1,"act-12":2,"encore-1":3}}`)
  tab.reload()
  sway(tab, "RL")
  expect tab.stored(:local, "progress") == `{"best":{"act-1":1,"act-12":2,"encore-1":3,"act-2":3}}`
  tab.click("Acts")
  for (number, stars) in [(1, 1), (2, 3), (3, 0), (12, 2)] {
    expect stars_shown(tab, number) == "{stars} of 3 stars"
    expect tab.count(css(".ticket:nth-child({number}) .earned")) == stars
  }

  expect tab.is_visible("6 of 36 stars") and tab.is_visible("Play Encore 2")
}

test "two tabs that play at once keep each other's stars" {
  (first, second) = (open("/?act=1"), open("/?act=2"))
  sway(second, "R")
  sway(first, "L")
  sway(second, "L")
  first.click("Acts")
  expect first.is_visible("6 of 36 stars")
}

test "a tab that slept through another's save keeps those stars" {
  tab = open("/?act=1")
  tab.store(:local, "progress", `{"best":{"act-2":3}}`, is_heard: false)
  sway(tab, "L")
  expect tab.stored(:local, "progress") == `{"best":{"act-2":3,"act-1":3}}`
}

test "switching the sound leaves the saved stars alone" {
  tab = open("/?act=1")
  sway(tab, "L")
  for _ in 0..2 {
    tab.click("Sound")
    expect tab.stored(:local, "progress") == `{"best":{"act-1":3}}`
  }
}

test "stars that can't be saved are reported, and go with the next save" {
  tab = open("/?act=1")
  tab.set_storage_full(true)
  sway(tab, "L")
  expect tab.has_text(role(:alert), "couldn't be saved")
  tab.set_storage_full(false)
  tab.press("enter")
  sway(tab, "RL")
  expect tab.stored(:local, "progress") == `{"best":{"act-1":3,"act-2":3}}`
}

test "a double click on the last sway doesn't press what takes its place" {
  tab = open("/?act=1")
  tab.resize(each(390, 1280), 800)
  click_twice(tab, "Sway left")
  expect score(tab) == "1 sways, par 1, 0 tangles"
}
