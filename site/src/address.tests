import test_tabs { css, role, wait }
import ./looking { expect_beads }
import ./playing { open, score, sway }

with test_tabs

// acts.tests pins these too, but it doesn't run the JavaScript that a friend's browser would.
test "an encore's address shows the hoops that it always has" {
  tab = open("/?encore=1234")
  expect tab.texts(css("hgroup")) == ["Encore 1234 By Popular Demand"]
  expect_beads(tab, "M^11 M^10 L>6 L>5 L>4 M<6 S>8 S^5 S^4 S<1 Mv3 L^1")
  tab.visit("/?encore=65535")
  expect_beads(tab, "L>14 M>12 Sv10 L^9 S<4 S<3 Mv5 Mv4 S<0 L>5 Mv1 Lv1")
}

test "a number past the last encore doesn't wrap round to another" {
  expect open("/?encore=65536").is_visible("Step into the ring")
}

test "Enter goes on to the next act, and the browser's Back returns" {
  tab = open("/?act=1")
  sway(tab, "L")
  wait(2s)
  tab.press("enter")
  expect tab.address() == "/?act=2"
  expect_beads(tab, "S>6 Lv5 M<7")
  tab.back()
  expect score(tab) == "1 sways, par 1, 0 tangles"
}

test "the last encore leads on to encore 0" {
  tab = open("/?encore=65535")
  sway(tab, "LBRBLF")
  expect tab.texts(role(:status)) == ["A rainbow in 6 sways! It can't be done in fewer."]
  tab.click("On to Encore 0")
  expect tab.address() == "/?encore=0" and score(tab) == "0 sways, par 6, 13 tangles"
}

test "an address with both an act and an encore goes by the act, even if there's no such act" {
  tab = open("/?act=3&encore=1")
  expect tab.texts(css("hgroup")) == ["Act 3 Two of a Kind"]
  tab.visit("/?act=13&encore=1")
  expect tab.is_visible("Step into the ring") and tab.has_text(role(:alert), "no such puzzle")
}
