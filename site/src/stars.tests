// The stars that are earned, shown and saved.
import test_tabs { css, role }
import ./playing { open, stars_shown, sway }

with test_tabs

test "the best stars are kept through a worse try and a reload" {
  tab = open("/?act=1")
  sway(tab, "L")
  expect tab.name_of(css(".award .stars")) == "3 of 3 stars"
  tab.click("Try again")
  sway(tab, "BLR")
  expect tab.texts(role(:status)) == ["A rainbow in 3 sways! It can be done in 1."]
  expect tab.name_of(css(".award .stars")) == "2 of 3 stars"
  tab.reload()
  tab.click("Acts")
  expect stars_shown(tab, 1) == "3 of 3 stars" and stars_shown(tab, 2) == "0 of 3 stars"
}

test "stars are saved only at a rainbow, and under the puzzle that's being played" {
  tab = open("/?act=2")
  sway(tab, "R")
  tab.click("Acts")
  tab.click(css(".ticket", showing: "Trading Places"))
  sway(tab, "BBBB")
  expect tab.stored(:local, "progress") is none
  sway(tab, "L")
  expect tab.name_of(css(".award .stars")) == "1 of 3 stars"
  expect tab.stored(:local, "progress") == `{"best":{"act-1":1}}`
}

test "hints, Undo, Restart and refused sways cost no stars" {
  tab = open("/?act=3")
  for (sways, key) in [("B", "r"), ("R", "h"), ("B", "z"), ("B", "h")] {
    sway(tab, sways)
    tab.press(key)
  }

  sway(tab, "RR")
  expect tab.stored(:local, "progress") == `{"best":{"act-3":3}}`
}

// Players already have this text in their browsers, so it has to keep its meaning.
test "stars that were saved earlier are read, and new ones are saved beside them" {
  tab = open("/?act=2")
  tab.store(:local, "progress", `{"best":{"act-1":1,"act-12":2,"encore-1":3}}`)
  tab.reload()
  sway(tab, "RL")
  expect tab.stored(:local, "progress") == `{"best":{"act-1":1,"act-12":2,"encore-1":3,"act-2":3}}`
  tab.click("Acts")
  for (number, stars) in [(1, 1), (2, 3), (3, 0), (12, 2)] {
    expect stars_shown(tab, number) == "{stars} of 3 stars"
    expect tab.count(css(".ticket:nth-child({number}) .earned")) == stars
  }

  expect tab.is_visible("6 of 36 stars") and tab.is_visible("Play Encore 2")
}

test "saved stars that can't be read count as none" {
  tab = open("/")
  tab.store(:local, "progress", `{"best":{"act-1":99}}`)
  tab.reload()
  expect tab.is_visible("Step into the ring")
}

test "one damaged entry hides all the saved stars, and the next save sets their text aside" {
  damaged = `{"best":{"act-2":3,"act-4":4}}`
  tab = open("/")
  tab.store(:local, "progress", damaged)
  tab.visit("/?act=1")
  sway(tab, "L")
  tab.click("Acts")
  expect tab.is_visible("3 of 36 stars")
  expect tab.stored(:local, "progress") == `{"best":{"act-1":3}}`
  expect tab.stored(:local, "progress.unread") == damaged
}

test "an encore's stars are saved under its number, and it leads to the next" {
  tab = open("/?encore=1234")
  sway(tab, "BFLBFF")
  expect tab.stored(:local, "progress") == `{"best":{"encore-1234":3}}`
  tab.click("On to Encore 1235")
  expect tab.address() == "/?encore=1235"
}

test "switching the sound leaves the saved stars alone" {
  tab = open("/?act=1")
  sway(tab, "L")
  for _ in 0..2 {
    tab.click("Sound")
    expect tab.stored(:local, "progress") == `{"best":{"act-1":3}}`
  }
}

test "stars that can't be saved are reported, and go with the next save" {
  tab = open("/?act=1")
  tab.set_storage_full(true)
  sway(tab, "L")
  expect tab.has_text(role(:alert), "couldn't be saved")
  tab.set_storage_full(false)
  tab.press("enter")
  sway(tab, "RL")
  expect tab.stored(:local, "progress") == `{"best":{"act-1":3,"act-2":3}}`
}
