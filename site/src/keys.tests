// Playing by keyboard.
import test_tabs { css }
import ./looking { expect_beads }
import ./playing { open, plan, score, sway }

with test_tabs

test "the keys sway, undo and restart, and a held arrow sways once" {
  tab = open("/?act=2")
  tab.press("z")
  tab.key_down("up")
  tab.key_repeat("up")
  tab.key_up("up")
  sway(tab, "LFRB")
  tab.press("z")
  expect plan(tab) == "BLFR|B"
  expect tab.texts(css(".over-par")) == ["↓", "→"]
  tab.press("r")
  expect_beads(tab, "S>6 Lv5 M<7")
}

test "a stray key doesn't spoil a rainbow" {
  tab = open("/?act=1")
  sway(tab, "LB")
  expect score(tab) == "1 sways, par 1, 0 tangles"
}

test "the keys still work after the button that was clicked is disabled or gone" {
  tab = open("/?act=1")
  sway(tab, "B")
  tab.click("Undo")
  sway(tab, "L")
  tab.click("Try again")
  sway(tab, "F")
  expect plan(tab) == "F|"
}
