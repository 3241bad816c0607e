// The page as a whole.
import test_tabs { css }
import ./playing { open, sway }

with test_tabs

// These came from a separate search, when the acts were chosen.
const solutions: List<Text> = [
  "L",
  "RL",
  "BRR",
  "BFR",
  "BRLF",
  "BLRR",
  "FRBBF",
  "RFBBR",
  "BLRBBL",
  "BLFRB",
  "BLFFBLF",
  "BFRBLFRL",
]

test "the whole evening can be played through, for every star" {
  set_time_limit(120s)
  tab = open("/?act=1")
  for solution in solutions {
    sway(tab, solution)
    tab.click(css(".cue"))
  }

  expect tab.address() == "/?encore=1"
  tab.click("Acts")
  expect tab.is_visible("36 of 36 stars")
}

test "nothing breaks under random use" {
  set_time_limit(120s)
  open(each("/", "/?act=10")).run_random_steps(40)
}
