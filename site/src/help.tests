// The How to play dialog.
import test_tabs { role }
import ./playing { open, plan, sway }

with test_tabs

test "the help lists the keys, and leaves the act as it was" {
  tab = open("/?act=2")
  sway(tab, "R")
  tab.click("How to play")
  expect tab.has_text(role(:dialog), "Sway front")
  tab.click("Close")
  expect plan(tab) == "R|"
}

test "the help explains editing, keeping and sending" {
  tab = open("/?act=2")
  tab.click("How to play")
  for control in ["Start", "marker", "Redo", "Cut", "Watch my best", "Copy link"] {
    expect tab.has_text(role(:dialog), control)
  }
}
