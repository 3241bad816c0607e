// Shows that are sent as links.
import test_tabs { css, role, wait }
import ./looking { expect_beads, has_beads_at }
import ./playing {
  copied_link, drag_on_stage, everything_saved, open, performs_sway, plan, score, sway,
}

with test_tabs

test "a link's show is performed, and nothing that the visitor does changes anything" {
  set_time_limit(120s)
  tab = open("/?act=10")
  sway(tab, "L")
  saved = everything_saved(tab)
  tab.visit("/?act=10&show=BLFRB")
  expect tab.texts(role(:status)) == ["You're watching a show of 5 sways. Par is 5."]
  expect plan(tab) == "BLFRB|" and score(tab) == "5 sways, par 5, 0 tangles"
  expect tab.texts(css(".panel :is(a, button)")) == ["Watch again", "Try it yourself"]
  (screen, hoops) = (tab.screen(), tab.name_of(css("#ring")))
  for key in "up down left right z y x r h".words() {
    tab.press(key)
    expect tab.screen() == screen and tab.name_of(css("#ring")) == hoops
  }

  drag_on_stage(tab, 0.0, -100.0)
  for number in 1..=5 { expect performs_sway(tab, number, 4s) }

  tab.click("Try it yourself")
  expect tab.address() == "/?act=10" and plan(tab) == "L|"
  expect everything_saved(tab) == saved and tab.stored_keys(:local) == ["plan/act-10"]
}

test "the keys can't redo or cut the plan that's waiting behind a show" {
  tab = open("/?act=2")
  sway(tab, "RB")
  tab.press("z")
  tab.visit("/?act=2&show=RL")
  for key in ["y", "x", "left"] { tab.press(key) }

  tab.click("Try it yourself")
  expect plan(tab) == "R|B"
  expect_beads(tab, "S^7 L<5 M>6")
  tab.back()
  expect plan(tab) == "RL|" and tab.is_visible("Try it yourself")
}

test "an encore's show starts from that encore's hoops, and can be watched again" {
  set_time_limit(120s)
  tab = open("/?encore=1&show=LFBLLF")
  for _ in 0..2 {
    wait(2s)
    expect has_beads_at(tab, "M<11 M<10 M<9 L<9 S>12 Lv7 M^3 L<5 S>8 S^5 Sv0 L>1")
    expect performs_sway(tab, 6, 4s)
    tab.click("Watch again")
  }
}

test "a show that's over par gives its own length" {
  expect open("/?act=3&show=BRBBB").texts(role(:status))
    == ["You're watching a show of 5 sways. Par is 3."]
}

// These stop short, are refused, go past the rainbow, or have letters that are unknown or missing.
test "a show that can't be performed says so, and opens the puzzle to be played" {
  set_time_limit(120s)
  tab = open(
    "/?act=10&show{each("=BLFR", "=FLFRB", "=BLFRBB", "=BLXRB", "=", "", "=blfrb", "=%FF")}"
  )
  expect tab.has_text(role(:status), "show can't be performed")
  expect score(tab) == "0 sways, par 5, 16 tangles"
  sway(tab, "B")
  expect plan(tab) == "B|" and tab.has_text(role(:status), "Twelve hoops")
}

test "a show that can't be performed says so, even if the player's own plan is at a rainbow" {
  tab = open("/?act=1")
  sway(tab, "L")
  tab.visit("/?act=1&show=R")
  expect tab.has_text(role(:status), "show can't be performed") and tab.is_visible("Try again")
}

test "a copied link is a full address, with just the puzzle and its sways" {
  tab = open("/?encore=1&show=X&from=a-friend#top")
  sway(tab, "LFBLLF")
  expect copied_link(tab) == "https://page.test/?encore=1&show=LFBLLF"
  expect tab.is_visible("Link copied.")
}
