// Editing a plan.
import test_tabs { css, role, wait }
import ./looking { expect_beads }
import ./playing { copied_link, open, performs, plan, row_button, score, sway, tangles }

with test_tabs

test "a sway replaces the first that's ahead, Redo goes on through the rest, and Cut drops them" {
  tab = open("/?act=10")
  sway(tab, "BLFR")
  expect tangles(tab) == "12 9 8 5"
  tab.click(row_button(1))
  expect score(tab) == "1 sways, par 5, 12 tangles" and plan(tab) == "B|LFR"
  sway(tab, "R")
  expect plan(tab) == "BR|FR" and tangles(tab) == "12 15 15 12"
  expect score(tab) == "2 sways, par 5, 15 tangles"
  for _ in 0..3 { tab.press("y") }

  expect score(tab) == "4 sways, par 5, 12 tangles"
  for key in ["z", "z", "x"] { tab.press(key) }

  expect plan(tab) == "BR|"
}

test "the first sway that would be refused is marked, and those beyond it are dimmed" {
  tab = open("/?act=10")
  sway(tab, "BLFR")
  tab.click("Start")
  sway(tab, "F")
  expect plan(tab) == "|BLFR" and tangles(tab) == "12 9 8 5"
  sway(tab, "R")
  expect plan(tab) == "R|LFR" and tangles(tab) == "16 13 x -"
  before = tab.screen()
  tab.hover(row_button(4))
  tab.pointer_down()
  tab.pointer_up()
  expect tab.screen() == before
  for _ in 0..2 { tab.press("y") }

  expect score(tab) == "2 sways, par 5, 13 tangles"
  reason = tab.texts(role(:status))
  expect reason == ["That would drop purple 11 on the floor."]
  tab.press("h")
  sway(tab, "F")
  expect tab.texts(role(:status)) == reason and plan(tab) == "RL|FR"
}

test "a rainbow that's only ahead earns nothing until it's reached" {
  tab = open("/?act=10")
  sway(tab, "BFFRB")
  expect tangles(tab) == "12 11 10 5 3"
  tab.click(row_button(1))
  sway(tab, "L")
  expect tangles(tab) == "12 9 8 5 0"
  tab.reload()
  expect plan(tab) == "BL|FRB" and tangles(tab) == "12 9 8 5 0"
  expect tab.stored(:local, "progress") is none
  tab.click(row_button(5))
  expect tab.stored(:local, "progress") == `{"best":{"act-10":3}}`
  expect performs(tab, "B", 6s)
  expect copied_link(tab).ends_with("/?act=10&show=BLFRB")
}

test "the sways beyond a rainbow are dimmed, and left out of its stars and its show" {
  tab = open("/?act=1")
  sway(tab, "BBBB")
  tab.click("Start")
  sway(tab, "L")
  tab.press("y")
  expect tab.texts(role(:status)) == ["A rainbow in 1 sway! It can't be done in fewer."]
  expect tab.stored(:local, "progress") == `{"best":{"act-1":3}}`
  expect plan(tab) == "L|BBB" and tangles(tab) == "0 - - -"
  expect performs(tab, "L", 5s)
  expect not performs(tab, "B", 2s)
  expect copied_link(tab).ends_with("/?act=1&show=L")
}

test "picking a refused sway from further back gives its reason, and moves nothing" {
  tab = open("/?act=10")
  sway(tab, "BLFR")
  tab.click("Start")
  sway(tab, "R")
  tab.click(row_button(3))
  expect tab.texts(role(:status)) == ["That would drop purple 11 on the floor."]
  expect plan(tab) == "R|LFR"
}

test "the buttons undo, redo, cut and restart, and Redo can earn stars" {
  tab = open("/?act=2")
  expect ["Undo", "Redo", "Cut", "Restart"].all(label => tab.is_disabled(label))
  sway(tab, "BL")
  for label in ["Undo", "Undo", "Redo", "Cut"] { tab.click(label) }

  expect plan(tab) == "B|" and tab.is_disabled("Redo")
  for label in ["Undo", "Restart"] { tab.click(label) }

  expect plan(tab) == "|"
  sway(tab, "BL")
  tab.click("Start")
  sway(tab, "R")
  tab.click("Redo")
  expect tab.stored(:local, "progress") == `{"best":{"act-2":3}}`
  tab.click("Try again")
  expect plan(tab) == "|"
}

test "Start or a sway can be picked by keyboard, even in the middle of the show" {
  tab = open("/?act=2")
  sway(tab, "RL")
  expect performs(tab, "R", 5s)
  tab.press_in(row_button(1), "enter")
  expect plan(tab) == "R|L" and tab.is_focused(row_button(1))
  expect_beads(tab, "S^7 L<5 M>6")
  expect tab.count(css(".performing")) == 0
  tab.press_in("Start", "space")
  expect_beads(tab, "S>6 Lv5 M<7")
}

test "cutting the sways beyond a rainbow doesn't interrupt the show" {
  tab = open("/?act=1")
  sway(tab, "BB")
  tab.click("Start")
  sway(tab, "L")
  wait(2.6s)
  tab.press("x")
  expect plan(tab) == "L|"
  expect performs(tab, "L", 1.4s)
}

test "a screen reader is told where the marker is, and what each sway comes to" {
  tab = open("/?act=10")
  sway(tab, "BLFR")
  tab.click("Start")
  expect tab.name_of(css("[aria-current=step]")) == "Start"
  sway(tab, "R")
  expect List.filled_by(4, i => tab.name_of(row_button(i + 1))) == [
    "Sway 1: right, made, leaves 16 tangles",
    "Sway 2: left, ahead, leaves 13 tangles",
    "Sway 3: front, ahead, would be refused",
    "Sway 4: right, ahead, out of reach",
  ]

  expect tab.name_of(css("[aria-current=step]")) == tab.name_of(row_button(1))
  expect tab.name_of(css("[aria-disabled=true]")) == tab.name_of(row_button(4))
}
