import test_tabs { css }
import ./playing { open }

with test_tabs

// `icon` is the outline of Lucide's arrow, and `side` is where the button is from the pad's middle.
data Look { label: Text, icon: Text, side: (Int, Int), step: Text }

const looks: List<Look> = [
  Look { label: "Back", icon: "M5 12l7-7 7 7M12 19V5", side: (0, -1), step: "↑" },
  Look { label: "Right", icon: "M5 12h14M12 5l7 7-7 7", side: (1, 0), step: "→" },
  Look { label: "Front", icon: "M12 5v14M19 12l-7 7-7-7", side: (0, 1), step: "↓" },
  Look { label: "Left", icon: "M12 19l-7-7 7-7M19 12H5", side: (-1, 0), step: "←" },
]

fn side_of(offset: F64) -> Int {
  if offset < -1.0 { -1 } else if offset > 1.0 { 1 } else { 0 }
}

test "each button's word, arrow and place agree with the sway that it makes" {
  tab = open("/?act=2")
  for look in looks {
    name = "Sway {look.label.lower_ascii()}"
    expect tab.texts(css("[aria-label='{name}'] .heading")) == [look.label]
    expect tab.attribute(css("[aria-label='{name}'] .arrow path"), "d") == look.icon

    (button, pad) = (tab.bounding_box(name), tab.bounding_box(css(".pad")))
    across = button.x + button.width / 2.0 - (pad.x + pad.width / 2.0)
    down = button.y + button.height / 2.0 - (pad.y + pad.height / 2.0)
    expect (side_of(across), side_of(down)) == look.side

    // `playing.plan` turns the row's arrows into letters, so this reads the arrow itself.
    tab.click(name)
    expect tab.texts(css(".made")) == [look.step]
    tab.click("Undo")
  }
}

test "a button's forecast points up for the hoops that climb, and has their colors" {
  tab = open("/?act=1")
  expect tab.texts(css("#forecast-left .climbing [aria-label='Lifts']")) == ["▲"]
  expect tab.texts(css("#forecast-left .sinking [aria-label='Drops']")) == ["▼"]
  expect tab.attribute(css("#forecast-left .climbing .dot"), "style")
    == "background-color: rgb(255, 71, 87);"
  expect tab.attribute(css("#forecast-left .sinking .dot"), "style")
    == "background-color: rgb(221, 107, 247);"
}

test "each button shows the hoops that it would lift and drop" {
  tab = open("/?act=4")
  expect tab.texts(css("#forecast-left .climbing .dot")) == ["1", "2"]
  expect tab.texts(css("#forecast-left .sinking .dot")) == ["3"]
  expect tab.texts(css("#forecast-back .sinking .dot")) == ["4", "5"]
  expect tab.count(css("#forecast-back .climbing")) == 0
  tab.visit("/?act=1")
  expect tab.texts(css("#forecast-back")) == ["Only turns"]
}
