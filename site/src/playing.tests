// Steps that the page tests share.
import test_tabs { BrowserTab, becomes_true, css, open_tab }

// Every frame has to be painted, so a low frame rate keeps the tests quick.
pub fn open(address: Str) -> BrowserTab {
  tab = open_tab(address)
  tab.set_frame_rate(5)
  tab
}

pub fn score(tab: BrowserTab) -> Text {
  figures = tab.texts(css(".score dd"))
  "{figures[0]} sways, par {figures[1]}, {figures[2]} tangles"
}

table key_for(letter: u8) -> Str {
  'B'  => "up"
  'R'  => "right"
  'F'  => "down"
  'L'  => "left"
  else => panic("that isn't a sway")
}

// Makes sways such as "BLF" with the arrow keys.
pub fn sway(tab: BrowserTab, letters: Str) {
  for letter in letters.bytes { tab.press(key_for(letter)) }
}

// Drags this many pixels with the mouse, and lets go.
pub fn drag_on_stage(tab: BrowserTab, across: F64, down: F64) {
  tab.point_at(css("#ring"), 300.0, 300.0)
  tab.pointer_down()
  tab.point_at(css("#ring"), 300.0 + across, 300.0 + down)
  tab.pointer_up()
}

// The button for the plan's sway of this number, where 0 is Start.
pub fn row_button(number: Int) -> Text { css(".steps li:nth-child({number + 1}) button") }

// The letters of the row's sways that match this selector.
fn sways_in(tab: BrowserTab, selector: Str) -> Text {
  arrows = tab.texts(css(selector)).join("")
  arrows.replace("↑", "B").replace("→", "R").replace("↓", "F").replace("←", "L")
}

// The row's sways, with a bar between those that look made and those that look ahead, as in "BL|F".
pub fn plan(tab: BrowserTab) -> Text { "{sways_in(tab, ".made")}|{sways_in(tab, ".ahead")}" }

// Waits for the show to come to each of these sways in turn, and gives each one `patience`.
pub fn performs(tab: BrowserTab, letters: Str, patience: Duration) -> Bool {
  letters.bytes.all(letter => {
    becomes_true(patience, () => sways_in(tab, ".performing") == "{Char(letter)}")
  })
}

// Waits for the show to come to the sway of this number, which tells two like sways apart. The
// player's own row begins with Start, and a watcher's doesn't.
pub fn performs_sway(tab: BrowserTab, number: Int, patience: Duration) -> Bool {
  sway_now = css("li:nth-child({number + 1}) .performing, li:nth-child({number}).performing")
  becomes_true(patience, () => tab.count(sway_now) == 1)
}

// What's under each sway in the row: its tangles, "x" if it's marked, or "-" if it's dimmed.
pub fn tangles(tab: BrowserTab) -> Text {
  var marks = List<Text>()
  for i in 0..tab.count(css(".step")) {
    step = ".steps li:nth-child({i + 2})"
    marks.push(
      tab.texts(css("{step} .tangles")).join("")
        + "x".repeat(tab.count(css("{step} .blocked svg")))
        + "-".repeat(tab.count(css("{step} .dimmed")))
    )
  }

  marks.join(" ")
}

// Every key in the browser's storage, with its text.
pub fn everything_saved(tab: BrowserTab) -> List<(Text, Text?)> {
  tab.stored_keys(:local).map(key => (copy key, tab.stored(:local, key)))
}

pub fn copied_link(tab: BrowserTab) -> Text {
  tab.click("Copy link")
  tab.copied() else panic("nothing was copied")
}

// What the playbill, which has to be open, shows for an act.
pub fn stars_shown(tab: BrowserTab, number: Int) -> Text {
  tab.name_of(css(".ticket:nth-child({number}) .stars"))
}

// Where Watch my best leads, if it's offered.
pub fn best(tab: BrowserTab) -> Text? {
  if tab.is_visible("Watch my best") { tab.attribute("Watch my best", "href") } else { none }
}
