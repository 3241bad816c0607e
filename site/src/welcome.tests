import test_tabs { css, role, wait }
import ./looking { has_beads_at }
import ./playing { open, score, sway }

with test_tabs

test "a newcomer starts at the first act, and comes back to the next" {
  tab = open("/")
  tab.click("Step into the ring")
  expect score(tab) == "0 sways, par 1, 1 tangles"
  sway(tab, "L")
  tab.visit("/")
  tab.click("Carry on with Act 2")
  expect score(tab) == "0 sways, par 2, 2 tangles"
}

test "the opening number shows its rainbow, and runs back to perform it from the start" {
  tab = open("/")
  wait(400ms)
  expect has_beads_at(tab, "M>13 M>12 S>11 M>10 S^9 S^8 L>7 L>6 L>5 L^4 S^3 M<2")
  wait(1.6s)
  expect has_beads_at(tab, "M>10 M>9 S>10 M>7 S^8 S^7 L>12 L>11 L>10 L^1 S^2 M<5")
}

test "the opening number can't be disturbed, and earns no stars" {
  tab = open("/")
  hoops = tab.name_of(css("#ring"))
  for key in ["z", "left", "r", "up", "h"] { tab.press(key) }

  wait(1s)
  expect tab.name_of(css("#ring")) == hoops
  expect tab.stored(:local, "progress") is none
}

test "going back to the opening number earns nothing for the act that was left" {
  tab = open("/")
  opening = tab.name_of(css("#ring"))
  tab.click("Step into the ring")
  tab.back()
  sway(tab, "L")
  expect tab.name_of(css("#ring")) == opening
  tab.forward()
  expect score(tab) == "0 sways, par 1, 1 tangles"
  expect tab.stored(:local, "progress") is none
}

test "an address that names no puzzle gets the welcome, which says so" {
  set_time_limit(120s)
  tab = open(
    each(
      "/?act=0",
      "/?act=13",
      "/?act=two",
      "/?encore=-1",
      "/?encore=99999999999999999999",
      "/?encore=65536&show=L",
      "/?show=L",
    )
  )
  expect tab.is_visible("Step into the ring") and tab.has_text(role(:alert), "no such puzzle")
}

test "an address that asks for no puzzle gets no complaint" {
  expect open(each("/", "/?from=a-friend")).count(role(:alert)) == 0
}
