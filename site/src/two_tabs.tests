// Two tabs, which share the saved plans, bests and stars.
import random
import test_tabs { BrowserTab, role }
import ./playing { best, open, plan, row_button, score, stars_shown, sway }

with test_tabs

test "two tabs keep each other's plans and markers, through reloads and a restart" {
  (first, second) = (open("/?act=10"), open("/?act=2"))
  sway(first, "BLF")
  sway(second, "R")
  first.press("z")
  for tab in [first, second] { tab.reload() }

  expect plan(first) == "BL|F" and score(first) == "2 sways, par 5, 9 tangles"
  expect plan(second) == "R|" and score(second) == "1 sways, par 2, 1 tangles"
  first.click("Restart")
  for tab in [first, second] { tab.reload() }

  expect plan(first) == "|" and plan(second) == "R|"
}

test "of two tabs on one puzzle, each goes on with its own plan, and the last change is kept" {
  (first, second) = (open("/?act=2"), open("/?act=2"))
  sway(first, "B")
  sway(second, "R")
  sway(first, "B")
  expect plan(first) == "BB|" and plan(second) == "R|"
  second.reload()
  expect plan(second) == "BB|"
}

test "switching between tabs doesn't reopen the puzzle" {
  (first, second) = (open("/?act=10"), open("/?act=10"))
  sway(first, "B")
  first.press("d")
  first.hide()
  sway(second, "R")
  first.show()
  expect plan(first) == "B|" and first.is_visible("Pick a sway to remove.")
}

test "the R key erases only a plan that its own tab has" {
  set_time_limit(120s)
  (first, second) = (open("/?act=10"), open("/?act=10"))
  sway(first, "BLFR")
  second.press("r")
  first.reload()
  expect plan(first) == "BLFR|" and score(first) == "4 sways, par 5, 5 tangles"
  first.press("r")
  first.reload()
  expect plan(first) == "|"
}

test "Undo in an old tab leaves a newer plan alone, but a new sway there replaces it" {
  set_time_limit(120s)
  first = open("/?act=10")
  sway(first, "B")
  second = open("/?act=10")
  sway(first, "LFR")
  second.click("Undo")
  expect plan(second) == "|B" and score(second) == "0 sways, par 5, 16 tangles"
  first.reload()
  expect plan(first) == "BLFR|" and score(first) == "4 sways, par 5, 5 tangles"
  sway(second, "R")
  first.reload()
  expect plan(first) == "R|" and score(first) == "1 sways, par 5, 16 tangles"
}

test "Undo in a tab that has the saved sways saves its marker" {
  set_time_limit(120s)
  first = open("/?act=10")
  sway(first, "BLF")
  open("/?act=10").click("Undo")
  first.reload()
  expect plan(first) == "BL|F" and score(first) == "2 sways, par 5, 9 tangles"
}

test "a rainbow that's picked in an old tab earns its stars and best, and leaves the plan alone" {
  set_time_limit(120s)
  first = open("/?act=10")
  sway(first, "BFLFRB")
  for target in [row_button(1), "Remove", row_button(2)] { first.click(target) }

  second = open("/?act=10")
  first.click("Cut")
  second.click(row_button(5))
  expect second.texts(role(:status)) == ["A rainbow in 5 sways! It can't be done in fewer."]
  first.reload()
  expect plan(first) == "B|" and score(first) == "1 sways, par 5, 12 tangles"
  first.click("Watch my best")
  expect plan(first) == "BLFRB|"
  first.click("Acts")
  expect stars_shown(first, 10) == "3 of 3 stars"
}

test "an old tab's idle Cut and repeated sway leave a newer plan alone, but a removal replaces it" {
  set_time_limit(120s)
  first = open("/?act=10")
  sway(first, "BLF")
  second = open("/?act=10")
  sway(first, "R")
  for key in ["x", "z"] { second.press(key) }

  sway(second, "F")
  first.reload()
  expect plan(first) == "BLFR|" and score(first) == "4 sways, par 5, 5 tangles"
  for target in ["Remove", row_button(3)] { second.click(target) }

  first.reload()
  expect plan(first) == "BL|" and score(first) == "2 sways, par 5, 9 tangles"
}

fn sways_of(row: Str) -> Text { row.replace("|", "") }

// What's saved for act 1, written as `plan` writes a row.
fn saved_plan(tab: BrowserTab) -> Text {
  text = tab.stored(:local, "plan/act-1") else return "|"
  [_, _, _, sways, _, _, rest] = text.split('"').list() else panic("that isn't a plan")
  marker = rest[1..rest.size - 1].to_int() else panic("that isn't a marker")
  "{sways[..marker]}|{sways[marker..]}"
}

// With only two directions, a sway often repeats the one that's ahead, and the tabs often agree.
test "whatever two tabs do, only a step that changes a tab's sways changes the saved ones" {
  set_time_limit(120s)
  tabs = [open("/?act=1"), open("/?act=1")]
  var dice = random.new(each(1, 2, 3)), kept: Text = "|"
  for _ in 0..60 {
    tab = tabs[dice.below(2)]
    before = plan(tab)
    match dice.below(12) {
      0..=2 => sway(tab, "B")
      3 => sway(tab, "L")
      4..=5 => tab.press("z")
      6 => tab.press("y")
      7 => tab.press("x")
      8 => tab.press("r")
      9 => tab.press("d")
      10 => tab.press_in(row_button(dice.below(before.size)), "enter")
      else => {
        tab.reload()
        expect plan(tab) == kept
        continue
      }
    }

    after = plan(tab)
    if sways_of(after) != sways_of(before) { kept = after }
    if after != before and sways_of(after) == sways_of(kept) { kept = after }
    expect saved_plan(tab) == kept
  }
}

test "sways that couldn't be saved go with the next step, over another tab's" {
  (first, second) = (open("/?act=1"), open("/?act=1"))
  first.set_storage_full(true)
  sway(first, "BB")
  first.press("z")
  first.set_storage_full(false)
  sway(second, "R")
  first.press("z")
  expect saved_plan(first) == "|BB"
  sway(second, "R")
  first.press("y")
  expect saved_plan(first) == "RR|"
}

test "a marker that couldn't be saved lasts only while its sways are the saved ones" {
  set_time_limit(120s)
  first = open("/?act=1")
  sway(first, "BB")
  second = open("/?act=1")
  first.set_storage_full(true)
  first.press("z")
  expect first.is_visible("This browser wouldn't keep your plan.")
  first.set_storage_full(false)
  for label in ["Acts", "Play Encore 1"] { first.click(label) }

  first.back()
  expect plan(first) == "B|B" and saved_plan(first) == "BB|"
  sway(second, "B")
  first.press("z")
  expect plan(first) == "|BB" and saved_plan(first) == "BBB|"
  first.forward()
  first.back()
  expect plan(first) == "BBB|"
}

test "two tabs on one puzzle share the shorter best" {
  (first, second) = (open("/?act=3"), open("/?act=3"))
  sway(first, "BRBB")
  sway(second, "BFR")
  expect best(first) == "?act=3&show=BFR"
  sway(first, "B")
  expect best(first) == "?act=3&show=BFR" and best(second) == "?act=3&show=BFR"
}

test "a tab that slept through another's best doesn't replace it with a longer one" {
  tab = open("/?act=3")
  tab.store(:local, "best/act-3", "BFR", is_heard: false)
  sway(tab, "BRBBB")
  expect tab.stored(:local, "best/act-3") == "BFR"
}

test "two tabs that play at once keep each other's stars" {
  (first, second) = (open("/?act=1"), open("/?act=2"))
  sway(second, "R")
  sway(first, "L")
  sway(second, "L")
  first.click("Acts")
  expect first.is_visible("6 of 36 stars")
}

test "a tab that slept through another's save of stars keeps them beside its own" {
  tab = open("/?act=1")
  tab.store(:local, "progress", `{"best":{"act-2":3}}`, is_heard: false)
  sway(tab, "L")
  expect tab.stored(:local, "progress") == `{"best":{"act-2":3,"act-1":3}}`
}
