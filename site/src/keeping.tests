// The plans and bests that the browser keeps for one tab.
import test_tabs { css }
import ./looking { expect_beads }
import ./playing {
  best, everything_saved, open, performs, performs_sway, plan, score, sway, tangles,
}

with test_tabs

test "a plan is still there after a visit to another puzzle, and so is a cut" {
  tab = open("/?act=2")
  sway(tab, "RB")
  for key in ["z", "x"] { tab.press(key) }

  tab.click("Acts")
  tab.click(css(".ticket", showing: "Trading Places"))
  expect plan(tab) == "|"
  tab.back()
  expect plan(tab) == "R|"
  expect_beads(tab, "S^7 L<5 M>6")
}

// Players have this text in their browsers, so it has to keep its meaning.
test "a plan is saved with the sways that are refused or out of reach" {
  tab = open("/?act=10")
  sway(tab, "BLFR")
  tab.click("Start")
  sway(tab, "R")
  expect tab.stored(:local, "plan/act-10") == `{"sways":"RLFR","marker":1}`
  tab.reload()
  expect plan(tab) == "R|LFR" and tangles(tab) == "16 13 x -"
}

test "a plan that was left at a rainbow is performed again, and opening it saves nothing" {
  tab = open("/?act=1")
  tab.store(:local, "plan/act-1", `{"sways":"LB","marker":1}`)
  tab.reload()
  expect performs(tab, "L", 5s)
  expect tab.stored_keys(:local) == ["plan/act-1"]
}

test "a damaged plan is ignored, and costs no stars and no other plan" {
  set_time_limit(120s)
  tab = open("/?act=1")
  sway(tab, "L")
  tab.visit("/?act=10")
  for damaged in [
    "",
    `{"sways":"BL","mar`,
    `{"sways":"BL"}`,
    `{"sways":"BX","marker":1}`,
    `{"sways":"BL","marker":3}`,
    `{"sways":"BL","marker":-1}`,
    `{"sways":"RLF","marker":3}`,
    `{"sways":"BLFRBB","marker":6}`,
  ] {
    tab.store(:local, "plan/act-10", damaged)
    tab.reload()
    expect plan(tab) == "|" and score(tab) == "0 sways, par 5, 16 tangles"
  }

  sway(tab, "B")
  tab.reload()
  expect plan(tab) == "B|"
  tab.visit("/?act=1")
  expect plan(tab) == "L|" and tab.stored(:local, "progress") == `{"best":{"act-1":3}}`
}

test "a plan that can't be saved is reported once, outlasts a visit, and is saved at its next change" {
  tab = open("/?act=2")
  tab.set_storage_full(true)
  sway(tab, "BB")
  expect tab.count(css(".toast")) == 1 and tab.has_text(css(".toast"), "wouldn't keep your plan")
  tab.click("Acts")
  tab.click(css(".ticket", showing: "Trading Places"))
  tab.back()
  tab.set_storage_full(false)
  tab.press("z")
  tab.reload()
  expect plan(tab) == "B|B"
}

test "the best is the shortest solution and the earlier of a tie, and watching it changes nothing" {
  set_time_limit(120s)
  tab = open("/?act=3")
  expect best(tab) is none
  for (sways, shortest) in [("BRBBB", "BRBBB"), ("BFR", "BFR"), ("BRR", "BFR"), ("BRBBB", "BFR")] {
    sway(tab, sways)
    expect best(tab) == "?act=3&show={shortest}"
    tab.click("Try again")
  }

  sway(tab, "L")
  tab.reload()
  saved = everything_saved(tab)
  tab.click("Watch my best")
  expect performs(tab, "BFR", 4s)
  tab.click("Try it yourself")
  expect plan(tab) == "L|" and everything_saved(tab) == saved
  expect tab.stored(:local, "progress") == `{"best":{"act-3":3}}`
}

test "a best has only the made sways, and belongs to its own puzzle" {
  tab = open("/?act=1")
  sway(tab, "BBB")
  tab.click("Start")
  sway(tab, "L")
  expect tab.stored(:local, "best/act-1") == "L"
  tab.click("On to Act 2")
  expect best(tab) is none
}

test "watching a shorter show than my best doesn't make it mine" {
  tab = open("/?act=3")
  sway(tab, "BRBBB")
  saved = everything_saved(tab)
  tab.visit("/?act=3&show=BFR")
  expect performs_sway(tab, 3, 5s)
  tab.click("Try it yourself")
  expect best(tab) == "?act=3&show=BRBBB" and everything_saved(tab) == saved
}

test "stars from before bests were kept stay, and the next solution is the best" {
  tab = open("/?act=3")
  tab.store(:local, "progress", `{"best":{"act-3":3}}`)
  tab.reload()
  expect best(tab) is none
  sway(tab, "BRBBB")
  expect best(tab) == "?act=3&show=BRBBB"
    and tab.stored(:local, "progress") == `{"best":{"act-3":3}}`
}

test "a damaged best is ignored, costs nothing else, and gives way to a longer one" {
  set_time_limit(120s)
  tab = open("/?act=1")
  sway(tab, "L")
  tab.visit("/?act=3")
  sway(tab, "BR")
  for damaged in ["", "BFRB", "BXR", "RFR", "BF"] {
    tab.store(:local, "best/act-3", damaged)
    tab.reload()
    expect best(tab) is none and plan(tab) == "BR|"
  }

  sway(tab, "BBB")
  expect best(tab) == "?act=3&show=BRBBB" and tab.stored(:local, "best/act-1") == "L"
  expect tab.stored(:local, "progress") == `{"best":{"act-1":3,"act-3":2}}`
}

test "a best that can't be saved is reported, and is saved when its rainbow is next reached" {
  tab = open("/?act=1")
  tab.set_storage_full(true)
  sway(tab, "L")
  expect tab.is_visible("This browser wouldn't keep your best.")
  tab.set_storage_full(false)
  for key in ["z", "y"] { tab.press(key) }

  expect best(tab) == "?act=1&show=L"
}
