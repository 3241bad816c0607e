// Steps that the page tests share.
import test_tabs { BrowserTab, css, open_tab }

// Every frame has to be painted, so a low frame rate keeps the tests quick.
pub fn open(address: Str) -> BrowserTab {
  tab = open_tab(address)
  tab.set_frame_rate(5)
  tab
}

pub fn score(tab: BrowserTab) -> Text {
  figures = tab.texts(css(".score dd"))
  "{figures[0]} sways, par {figures[1]}, {figures[2]} tangles"
}
