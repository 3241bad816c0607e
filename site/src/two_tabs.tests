// Two tabs on one puzzle, which share its saved plan.
import random
import test_tabs { BrowserTab, css, role }
import ./playing { open, place, plan, score, sway }

with test_tabs

test "the R key erases only a plan that its own tab has" {
  set_time_limit(120s)
  (first, second) = (open("/?act=10"), open("/?act=10"))
  sway(first, "BLFR")
  second.press("r")
  first.reload()
  expect plan(first) == "BLFR|" and score(first) == "4 sways, par 5, 5 tangles"
  first.press("r")
  first.reload()
  expect plan(first) == "|"
}

test "Undo in an old tab leaves a newer plan alone, but a new sway there replaces it" {
  set_time_limit(120s)
  first = open("/?act=10")
  sway(first, "B")
  second = open("/?act=10")
  sway(first, "LFR")
  second.click("Undo")
  expect plan(second) == "|B" and score(second) == "0 sways, par 5, 16 tangles"
  first.reload()
  expect plan(first) == "BLFR|" and score(first) == "4 sways, par 5, 5 tangles"
  sway(second, "R")
  first.reload()
  expect plan(first) == "R|" and score(first) == "1 sways, par 5, 16 tangles"
}

test "Undo in a tab that has the saved sways saves its marker" {
  set_time_limit(120s)
  first = open("/?act=10")
  sway(first, "BLF")
  open("/?act=10").click("Undo")
  first.reload()
  expect plan(first) == "BL|F" and score(first) == "2 sways, par 5, 9 tangles"
}

test "a rainbow that's picked in an old tab earns its stars and best, and leaves the plan alone" {
  set_time_limit(120s)
  first = open("/?act=10")
  sway(first, "BFLFRB")
  for target in [place(1), "Remove", place(2)] { first.click(target) }

  second = open("/?act=10")
  first.click("Cut")
  second.click(place(5))
  expect second.texts(role(:status)) == ["A rainbow in 5 sways! It can't be done in fewer."]
  first.reload()
  expect plan(first) == "B|" and score(first) == "1 sways, par 5, 12 tangles"
  first.click("Watch my best")
  expect plan(first) == "BLFRB|"
  first.click("Acts")
  expect first.name_of(css(".ticket:nth-child(10) .stars")) == "3 of 3 stars"
}

fn sways_of(row: Str) -> Text { row.replace("|", "") }

// What's saved for act 1, written as `plan` writes a row.
fn saved_plan(tab: BrowserTab) -> Text {
  text = tab.stored(:local, "plan/act-1") else return "|"
  [_, _, _, sways, _, _, rest] = text.split('"').list() else panic("that isn't a plan")
  marker = rest[1..rest.size - 1].to_int() else panic("that isn't a marker")
  "{sways[..marker]}|{sways[marker..]}"
}

// With only two directions, a sway often repeats the one that's ahead, and the tabs often agree.
test "whatever two tabs do, only a step that changes a tab's sways changes the saved ones" {
  set_time_limit(120s)
  tabs = [open("/?act=1"), open("/?act=1")]
  var dice = random.new(each(1, 2, 3)), kept: Text = "|"
  for _ in 0..60 {
    tab = tabs[dice.below(2)]
    before = plan(tab)
    match dice.below(12) {
      0..=2 => sway(tab, "B")
      3 => sway(tab, "L")
      4..=5 => tab.press("z")
      6 => tab.press("y")
      7 => tab.press("x")
      8 => tab.press("r")
      9 => tab.press("d")
      10 => tab.press_in(place(dice.below(before.size)), "enter")
      else => {
        tab.reload()
        expect plan(tab) == kept
        continue
      }
    }

    after = plan(tab)
    if sways_of(after) != sways_of(before) { kept = after }
    if after != before and sways_of(after) == sways_of(kept) { kept = after }
    expect saved_plan(tab) == kept
  }
}

test "sways that couldn't be saved go with the next step, over another tab's" {
  (first, second) = (open("/?act=1"), open("/?act=1"))
  first.set_storage_full(true)
  sway(first, "BB")
  first.press("z")
  first.set_storage_full(false)
  sway(second, "R")
  first.press("z")
  expect saved_plan(first) == "|BB"
  sway(second, "R")
  first.press("y")
  expect saved_plan(first) == "RR|"
}

test "a marker that couldn't be saved lasts only while its sways are the saved ones" {
  set_time_limit(120s)
  first = open("/?act=1")
  sway(first, "BB")
  second = open("/?act=1")
  first.set_storage_full(true)
  first.press("z")
  expect first.is_visible("This browser wouldn't keep your plan.")
  first.set_storage_full(false)
  for label in ["Acts", "Play Encore 1"] { first.click(label) }

  first.back()
  expect plan(first) == "B|B" and saved_plan(first) == "BB|"
  sway(second, "B")
  first.press("z")
  expect plan(first) == "|BB" and saved_plan(first) == "BBB|"
  first.forward()
  first.back()
  expect plan(first) == "BBB|"
}
