// Taking one sway out of a plan.
import test_tabs { BrowserTab, css, role, wait }
import ./looking { has_beads_at }
import ./playing {
  copied_link, everything_saved, open, performs, plan, row_button, score, sway, tangles,
}

with test_tabs

fn remove(tab: BrowserTab, number: Int) {
  tab.click("Remove")
  tab.click(row_button(number))
}

// The words, the button and the row all have to agree.
fn is_waiting(tab: BrowserTab) -> Bool {
  says_so = tab.texts(role(:status)) == ["Pick a sway to remove."]
  expect tab.attribute("Remove", "aria-pressed") == "{says_so}"
  expect (tab.count(css(".steps.removing")) == 1) == says_so
  says_so
}

test "a stray sway is taken out, and the shorter plan is kept" {
  tab = open("/?act=10")
  sway(tab, "BBLFR")
  expect tangles(tab) == "12 15 15 13 12"
  remove(tab, 2)
  for _ in 0..2 {
    expect plan(tab) == "BLFR|" and tangles(tab) == "12 9 8 5" and tab.is_disabled("Redo")
    expect score(tab) == "4 sways, par 5, 5 tangles" and not is_waiting(tab)
    tab.reload()
  }
}

test "a removal that leaves a rainbow counts just as swaying to it does" {
  set_time_limit(120s)
  tab = open("/?act=10")
  sway(tab, "BRLFRB")
  expect score(tab) == "6 sways, par 5, 15 tangles"
  remove(tab, 2)
  expect tab.texts(role(:status)) == ["A rainbow in 5 sways! It can't be done in fewer."]
  expect tab.stored(:local, "progress") == `{"best":{"act-10":3}}`
  expect performs(tab, "BLFRB", 6s)
  expect copied_link(tab).ends_with("/?act=10&show=BLFRB")
  tab.click("Watch my best")
  expect plan(tab) == "BLFRB|" and performs(tab, "BLFRB", 6s)
}

test "removing a sway ahead leaves the hoops alone, and earns nothing" {
  tab = open("/?act=10")
  sway(tab, "BFLFRB")
  tab.click(row_button(1))
  hoops = tab.name_of(css("#ring"))
  remove(tab, 2)
  expect plan(tab) == "B|LFRB" and tangles(tab) == "12 9 8 5 0"
  expect score(tab) == "1 sways, par 5, 12 tangles" and tab.name_of(css("#ring")) == hoops
  expect tab.stored_keys(:local) == ["plan/act-10"]
  expect tab.stored(:local, "plan/act-10") == `{"sways":"BLFRB","marker":1}`
}

test "a sway can be removed by keyboard alone, and one press removes only one" {
  tab = open("/?act=4")
  sway(tab, "BRFL")
  for key in ["z", "d"] { tab.press(key) }

  for _ in 0..20 {
    if not tab.is_focused(row_button(1)) { tab.press("tab") }
  }

  tab.press("enter")
  expect plan(tab) == "RF|L" and tangles(tab) == "7 5 6"
  expect score(tab) == "2 sways, par 3, 5 tangles" and tab.is_focused(row_button(1))
  tab.press("enter")
  expect plan(tab) == "R|FL" and score(tab) == "1 sways, par 3, 7 tangles"
}

test "a dimmed sway can be removed, and so can one that's marked" {
  tab = open("/?act=10")
  sway(tab, "BLFR")
  tab.click("Start")
  sway(tab, "R")
  expect tangles(tab) == "16 13 x -"
  remove(tab, 4)
  expect plan(tab) == "R|LF" and tangles(tab) == "16 13 x"
  remove(tab, 3)
  expect plan(tab) == "R|L" and tangles(tab) == "16 13"
  expect score(tab) == "1 sways, par 5, 16 tangles"
}

test "after Remove and then Escape or Redo, a pick only moves the marker" {
  tab = open("/?act=10")
  sway(tab, "BLF")
  for key in ["d", "escape"] { tab.press(key) }

  tab.click(row_button(2))
  expect plan(tab) == "BL|F" and score(tab) == "2 sways, par 5, 9 tangles"
  for key in ["d", "y"] { tab.press(key) }

  expect score(tab) == "3 sways, par 5, 8 tangles"
  tab.click(row_button(1))
  expect plan(tab) == "B|LF" and score(tab) == "1 sways, par 5, 12 tangles"
}

test "removing a sway stops the player's own show, but costs no stars and no best" {
  set_time_limit(120s)
  tab = open("/?act=2")
  sway(tab, "RL")
  expect performs(tab, "R", 6s)
  remove(tab, 2)
  expect plan(tab) == "R|" and score(tab) == "1 sways, par 2, 1 tangles"
  expect not performs(tab, "R", 4s)
  remove(tab, 1)
  expect plan(tab) == "|" and score(tab) == "0 sways, par 2, 2 tangles"
  expect tab.is_disabled("Remove")
  expect tab.stored(:local, "progress") == `{"best":{"act-2":3}}`
  tab.click("Watch my best")
  expect plan(tab) == "RL|" and performs(tab, "RL", 6s)
}

test "a removal stops the marker before a made sway that's now refused, and the page says why" {
  tab = open("/?act=3")
  sway(tab, "BRBB")
  remove(tab, 2)
  expect tab.texts(role(:status)) == [
    "She now stops before sway 2. That would crash red 1 into violet 4. Hoops of one size can't meet or pass.",
  ]
  tab.reload()
  expect plan(tab) == "B|BB" and tangles(tab).ends_with(" x -")
}

test "a removal stops the marker at a rainbow that now comes sooner, and that counts" {
  tab = open("/?act=1")
  sway(tab, "BLB")
  remove(tab, 1)
  expect plan(tab) == "L|B" and tangles(tab) == "0 -"
  expect tab.texts(role(:status)) == ["A rainbow in 1 sway! It can't be done in fewer."]
  expect tab.stored(:local, "progress") == `{"best":{"act-1":3}}`
  expect tab.stored(:local, "best/act-1") == "L"
}

test "the chart shows a removal at once, and Undo doesn't bring the sway back" {
  tab = open("/?act=2")
  tab.set_frame_rate(30)
  sway(tab, "BR")
  wait(2s)
  expect not has_beads_at(tab, "S^7 L<5 M>6")
  remove(tab, 1)
  wait(70ms)
  expect has_beads_at(tab, "S^7 L<5 M>6")
  tab.press("z")
  expect plan(tab) == "|R"
}

test "removing a sway beyond a rainbow doesn't interrupt the show" {
  tab = open("/?act=1")
  sway(tab, "BB")
  tab.click("Start")
  sway(tab, "L")
  wait(2.6s)
  remove(tab, 2)
  expect plan(tab) == "L|"
  expect performs(tab, "L", 1.4s)
}

test "Remove again, or Escape, stops the wait to remove a sway, and changes nothing else" {
  tab = open("/?act=10")
  sway(tab, "BL")
  tab.press("h")
  (screen, saved) = (tab.screen(), everything_saved(tab))
  for key in ["d", "escape", "enter"] {
    tab.click("Remove")
    expect is_waiting(tab)
    tab.press(key)
    expect not is_waiting(tab) and tab.screen() == screen and everything_saved(tab) == saved
  }
}

// Each key is tried where it does something, and where it can't.
test "each step's key stops the wait to remove a sway, and then does what it always does" {
  set_time_limit(120s)
  tab = open("/?act=10")
  sway(tab, "BLF")
  for (key, left) in [
    ("y", "BLF|"), ("x", "BLF|"), ("z", "BL|F"), ("x", "BL|"), ("h", "BL|"), ("z", "B|L"),
    ("z", "|BL"), ("z", "|BL"), ("down", "|BL"), ("right", "R|L"), ("y", "RL|"), ("r", "|"),
  ] {
    tab.press("d")
    expect is_waiting(tab)
    tab.press(key)
    expect not is_waiting(tab) and plan(tab) == left
  }
}

test "each step's button stops the wait to remove a sway, and then does what it always does" {
  set_time_limit(120s)
  tab = open("/?act=2")
  sway(tab, "RB")
  for (label, left) in [
    ("Start", "|RB"), ("Start", "|RB"), ("Redo", "R|B"), ("Cut", "R|"), ("Hint", "R|"),
    ("Undo", "|R"), ("Sway right", "R|"), ("Sway left", "RL|"), ("Try again", "|"),
  ] {
    tab.click("Remove")
    expect is_waiting(tab)
    tab.click(label)
    expect not is_waiting(tab) and plan(tab) == left
  }
}

test "leaving the puzzle stops the wait to remove a sway" {
  set_time_limit(120s)
  tab = open("/?act=2")
  sway(tab, "RL")
  for link in ["On to Act 3", "Watch my best"] {
    tab.press("d")
    expect is_waiting(tab)
    tab.click(link)
    expect not tab.has_text(role(:status), "Pick a sway")
    tab.back()
    expect not is_waiting(tab) and plan(tab) == "RL|"
  }
}

test "picking the current act in Acts leaves the page waiting to remove a sway" {
  tab = open("/?act=10")
  sway(tab, "BLF")
  tab.press("d")
  tab.click("Acts")
  tab.click(css(".ticket", showing: "The Full Dozen"))
  expect tab.count(role(:dialog)) == 0 and is_waiting(tab)
  tab.click(row_button(3))
  expect plan(tab) == "BL|" and score(tab) == "2 sways, par 5, 9 tangles"
}

test "D does nothing to an empty plan or behind a show, and a held D counts once" {
  tab = open("/?act=2")
  tab.press("d")
  expect not is_waiting(tab) and tab.is_disabled("Remove")
  sway(tab, "B")
  tab.key_down("d")
  tab.key_repeat("d")
  tab.key_up("d")
  expect is_waiting(tab)
  tab.visit("/?act=2&show=RL")
  tab.press("d")
  expect tab.has_text(role(:status), "You're watching")
}

test "a screen reader is told that any sway can be removed, and keeps its place in the row" {
  tab = open("/?act=10")
  sway(tab, "BLFR")
  tab.click("Start")
  sway(tab, "R")
  expect tab.count(css(".step[aria-describedby]")) == 0 and tab.is_disabled(row_button(4))
  tab.press("d")
  expect tab.count(css(".step[aria-describedby=remark]")) == 4 and tab.is_enabled(row_button(4))
  expect tab.texts(css("#remark")) == ["Pick a sway to remove."]
  tab.press_in(row_button(4), "space")
  expect plan(tab) == "R|LF" and tab.is_focused(css(".steps"))
}

test "a removal from one rainbow to another begins the new show, in view, and keeps what it earns" {
  set_time_limit(120s)
  tab = open("/?act=1")
  tab.resize(375, 553)
  sway(tab, "BLBBL")
  expect tab.stored(:local, "progress") == `{"best":{"act-1":1}}` and performs(tab, "B", 6s)
  tab.click("Remove")
  expect tab.bounding_box(css("#ring")).y < 0.0
  tab.click(row_button(1))
  wait(400ms)
  expect plan(tab) == "L|BBL" and tab.count(css(".performing")) == 0
  expect tab.bounding_box(css("#ring")).y >= 0.0
  expect tab.stored(:local, "progress") == `{"best":{"act-1":3}}`
  expect tab.stored(:local, "best/act-1") == "L" and performs(tab, "L", 6s)
}

test "How to play explains Remove, and the Escape that closes it leaves the page waiting" {
  tab = open("/?act=2")
  sway(tab, "B")
  for label in ["Remove", "How to play"] { tab.click(label) }

  expect tab.has_text(role(:dialog), "To take one sway out, press Remove and then pick it.")
  tab.press("escape")
  expect tab.count(role(:dialog)) == 0 and is_waiting(tab)
}
