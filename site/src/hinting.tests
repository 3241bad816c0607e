// What the page says when it's asked for a hint.
import test_tabs { css, role }
import ./playing { open, row_button, sway }

with test_tabs

test "a hint names the next sway, or says how far to go back" {
  tab = open("/?act=10")
  tab.click("Hint")
  expect tab.texts(role(:status)) == ["Sway back. The rainbow is 5 sways away."]
  expect tab.name_of(css(".hinted")) == "Sway back"
  sway(tab, "BR")
  expect tab.count(css(".hinted")) == 0
  tab.press("h")
  expect tab.texts(role(:status)) == ["Undo 1 sway, and you'll be back on course for par."]
}

test "a hint goes by the made sways alone" {
  tab = open("/?act=10")
  sway(tab, "BRFR")
  tab.click(row_button(1))
  tab.press("h")
  expect tab.texts(role(:status)) == ["Sway left. The rainbow is 4 sways away."]
}

test "a hint at a dead end says how far to go back" {
  tab = open("/?act=11")
  sway(tab, "BFBB")
  tab.press("h")
  expect tab.texts(role(:status)) == ["Undo 3 sways, and you'll be back on course for par."]
}
