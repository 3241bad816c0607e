// Whether the stage is in view when a puzzle or a show begins.
import test_tabs { BrowserTab, css, wait }
import ./playing { open, plan, sway }

with test_tabs

test "a rainbow doesn't scroll the show off a short phone's screen" {
  tab = open("/?act=1")
  tab.resize(375, 553)
  sway(tab, "L")
  wait(1s)
  expect tab.bounding_box(css("#ring")).y >= 0.0
}

fn is_stage_in_view(tab: BrowserTab, window_height: Int) -> Bool {
  wait(400ms)
  stage = tab.bounding_box(css("#ring"))
  stage.y >= 0.0 and stage.y + stage.height <= F64(window_height)
}

test "the whole stage is in view whenever an act or a show begins, however far down its button was" {
  set_time_limit(120s)
  (width, height) = each((320, 256), (320, 568), (375, 553), (568, 320), (1280, 800))
  tab = open("/")
  tab.resize(width, height)
  for control in [
    "Step into the ring", "Sway left", "Watch again", "Try again", "Sway left", "On to Act 2",
  ] {
    tab.click(control)
    expect is_stage_in_view(tab, height)
  }
}

fn scroll_stage_away(tab: BrowserTab, window_height: Int) {
  tab.scroll_by(css(".steps"), 0.0, 1000.0)
  expect not is_stage_in_view(tab, window_height)
}

test "a show begins with the whole stage in view after Back, and after a reload" {
  set_time_limit(120s)
  tab = open("/?act=10")
  tab.resize(375, 553)
  sway(tab, "BLFRB")
  scroll_stage_away(tab, 553)
  tab.click("Watch my best")
  tab.back()
  expect is_stage_in_view(tab, 553)
  scroll_stage_away(tab, 553)
  tab.reload()
  expect is_stage_in_view(tab, 553)
}

test "the stage is in view after Back or a reload, even if the page has since become shorter" {
  set_time_limit(120s)
  tab = open("/?act=1")
  tab.resize(375, 553)
  sway(tab, "BBBBBBBBBBBBL")
  scroll_stage_away(tab, 553)
  tab.store(:local, "plan/act-1", `{"sways":"L","marker":1}`)
  if each(false, true) {
    tab.reload()
  } else {
    tab.click("Watch my best")
    tab.back()
  }

  expect plan(tab) == "L|" and is_stage_in_view(tab, 553)
}
