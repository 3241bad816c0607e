// Two tabs on one puzzle, which share its saved plan.
import test_tabs { css, role }
import ./playing { open, place, plan, score, sway }

with test_tabs

test "the R key erases only a plan that its own tab has" {
  set_time_limit(120s)
  (first, second) = (open("/?act=10"), open("/?act=10"))
  sway(first, "BLFR")
  second.press("r")
  first.reload()
  expect plan(first) == "BLFR|" and score(first) == "4 sways, par 5, 5 tangles"
  first.press("r")
  first.reload()
  expect plan(first) == "|"
}

test "Undo in an old tab leaves a newer plan alone, but a new sway there replaces it" {
  set_time_limit(120s)
  first = open("/?act=10")
  sway(first, "B")
  second = open("/?act=10")
  sway(first, "LFR")
  second.click("Undo")
  expect plan(second) == "|B" and score(second) == "0 sways, par 5, 16 tangles"
  first.reload()
  expect plan(first) == "BLFR|" and score(first) == "4 sways, par 5, 5 tangles"
  sway(second, "R")
  first.reload()
  expect plan(first) == "R|" and score(first) == "1 sways, par 5, 16 tangles"
}

test "Undo in a tab that has the saved sways saves its marker" {
  set_time_limit(120s)
  first = open("/?act=10")
  sway(first, "BLF")
  open("/?act=10").click("Undo")
  first.reload()
  expect plan(first) == "BL|F" and score(first) == "2 sways, par 5, 9 tangles"
}

test "a rainbow that's picked in an old tab earns its stars and best, and leaves the plan alone" {
  set_time_limit(120s)
  first = open("/?act=10")
  sway(first, "BFLFRB")
  for target in [place(1), "Remove", place(2)] { first.click(target) }

  second = open("/?act=10")
  first.click("Cut")
  second.click(place(5))
  expect second.texts(role(:status)) == ["A rainbow in 5 sways! It can't be done in fewer."]
  first.reload()
  expect plan(first) == "B|" and score(first) == "1 sways, par 5, 12 tangles"
  first.click("Watch my best")
  expect plan(first) == "BLFRB|"
  first.click("Acts")
  expect first.name_of(css(".ticket:nth-child(10) .stars")) == "3 of 3 stars"
}
