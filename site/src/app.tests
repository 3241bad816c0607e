import test_tabs { css, role, wait }
import ./looking { expect_beads }
import ./playing { open, plan, score, sway }

with test_tabs

test "the tent and the performer are painted" {
  tab = open("/?act=1")
  wait(500ms)
  expect tab.color_at(css("#tent"), 20.0, 300.0).a == 255
  expect tab.color_at(css("#ring"), 20.0, 300.0).a == 0
  expect tab.color_at(css("#ring"), 365.0, 340.0).a == 255
}

test "the chart shows each hoop's size, height and lean" {
  tab = open("/?act=12")
  expect_beads(tab, "S<6 L>11 Mv12 S<3 S<2 S<1 M<8 M<7 Lv6 M^1 Lv4 Lv3")
  expect score(tab) == "0 sways, par 8, 24 tangles"
}

test "a sway moves and turns the hoops, and Undo puts them back" {
  tab = open("/?act=2")
  expect tab.is_disabled("Undo")
  tab.click("Sway right")
  expect_beads(tab, "S^7 L<5 M>6")
  expect score(tab) == "1 sways, par 2, 1 tangles"
  expect tab.texts(css(".steps li")) == ["Start", "→ 1", "2"]
  tab.click("Undo")
  expect_beads(tab, "S>6 Lv5 M<7")
  expect score(tab) == "0 sways, par 2, 2 tangles"
}

test "each button shows the hoops that it would lift and drop" {
  tab = open("/?act=4")
  expect tab.texts(css("#forecast-left .climbing .dot")) == ["1", "2"]
  expect tab.texts(css("#forecast-left .sinking .dot")) == ["3"]
  expect tab.texts(css("#forecast-back .sinking .dot")) == ["4", "5"]
  expect tab.count(css("#forecast-back .climbing")) == 0
  tab.visit("/?act=1")
  expect tab.texts(css("#forecast-back")) == ["Only turns"]
}

test "a sway that would crash two hoops is explained, and costs nothing" {
  tab = open("/?act=3")
  expect tab.texts(css("#forecast-right")) == ["Would crash"]
  tab.click("Sway right")
  expect tab.has_text(role(:status), "That would crash red 1 into violet 4.")
  expect score(tab) == "0 sways, par 3, 2 tangles"
  expect_beads(tab, "S<7 Lv9 L^4 S>6")
  tab.click("Sway back")
  expect tab.has_text(role(:status), "Hoops of one size share a wire")
}

test "a sway that would drop a hoop is refused" {
  tab = open("/?act=10")
  expect tab.texts(css("#forecast-front")) == ["Would drop"]
  tab.click("Sway front")
  expect tab.texts(role(:status)) == ["That would drop purple 11 on the floor."]
}

test "a sway that would send a hoop flying is refused, and names that hoop" {
  tab = open("/?act=12")
  sway(tab, "RFLB")
  expect tab.texts(css("#forecast-back")) == ["Would fly off"]
  expect tab.texts(role(:status)) == ["That would send orange 2 flying off her fingertips."]
  expect plan(tab) == "RFL|"
}

test "the keys sway, undo and restart, and a held arrow sways once" {
  tab = open("/?act=2")
  tab.press("z")
  tab.key_down("up")
  tab.key_repeat("up")
  tab.key_up("up")
  sway(tab, "LFRB")
  tab.press("z")
  expect plan(tab) == "BLFR|B"
  expect tab.texts(css(".over-par")) == ["↓", "→"]
  tab.press("r")
  expect_beads(tab, "S>6 Lv5 M<7")
}

test "a stray key doesn't spoil a rainbow" {
  tab = open("/?act=1")
  sway(tab, "LB")
  expect score(tab) == "1 sways, par 1, 0 tangles"
}

test "a screen reader is told where each hoop is" {
  tab = open("/?act=1")
  tab.click("Sway back")
  expect tab.name_of(css("#ring"))
    == "The hoops: red 1 is small, at height 8, leaning front; violet 2 is large, at height 9, leaning front."
}

test "a hint names the next sway, or says how far to go back" {
  tab = open("/?act=10")
  tab.click("Hint")
  expect tab.texts(role(:status)) == ["Sway back. The rainbow is 5 sways away."]
  expect tab.name_of(css(".hinted")) == "Sway back"
  sway(tab, "BR")
  expect tab.count(css(".hinted")) == 0
  tab.press("h")
  expect tab.texts(role(:status)) == ["Undo 1 sway, and you'll be back on course for par."]
}

test "a dead end is pointed out" {
  tab = open("/?act=11")
  sway(tab, "BFBB")
  expect tab.count(css(".refused")) == 4
  expect tab.has_text(role(:status), "no sway is safe")
}

// These came from a separate search, when the acts were chosen.
const solutions: List<Text> = [
  "L",
  "RL",
  "BRR",
  "BFR",
  "BRLF",
  "BLRR",
  "FRBBF",
  "RFBBR",
  "BLRBBL",
  "BLFRB",
  "BLFFBLF",
  "BFRBLFRL",
]

test "the whole evening can be played through, for every star" {
  set_time_limit(120s)
  tab = open("/?act=1")
  for solution in solutions {
    sway(tab, solution)
    tab.click(css(".cue"))
  }

  expect tab.address() == "/?encore=1"
  tab.click("Acts")
  expect tab.is_visible("36 of 36 stars")
}

test "the keys still work after the button that was clicked is disabled or gone" {
  tab = open("/?act=1")
  sway(tab, "B")
  tab.click("Undo")
  sway(tab, "L")
  tab.click("Try again")
  sway(tab, "F")
  expect plan(tab) == "F|"
}

test "nothing breaks under random use" {
  set_time_limit(120s)
  open(each("/", "/?act=10")).run_random_steps(40)
}
