// Whether the page fits its window.
import test_tabs { BrowserTab, css }
import ./playing { open, sway }

with test_tabs

test "the stage and all four sways fit on the screen together" {
  (width, height) = each((320, 640), (375, 667), (844, 390), (768, 1024), (1280, 620), (1920, 1000))
  tab = open("/?act=10")
  tab.resize(width, height)
  expect not tab.overflows_horizontally(css("html"))
  (stage, pad) = (tab.bounding_box(css("#ring")), tab.bounding_box(css(".pad")))
  expect stage.y >= 0.0 and stage.height >= 320.0 and not stage.overlaps(pad)
  expect pad.y + pad.height <= F64(height)
}

test "the stage still shows on a laptop that's zoomed to 300%" {
  tab = open("/?act=12")
  tab.resize(427, 267)
  expect tab.bounding_box(css("#ring")).width >= 200.0
}

test "a small phone has room for the buttons after an encore" {
  tab = open("/?encore=1234")
  tab.resize(320, 640)
  sway(tab, "BFLBFF")
  expect not tab.overflows_horizontally(css(".panel"))
}

test "a forecast has room for the numbers of ten hoops" {
  tab = open("/?act=10")
  sway(tab, "BB")
  expect tab.count(css("#forecast-back .climbing .dot")) == 10
  expect not tab.overflows_horizontally(css(".dot"))
}

// These run from a laptop at 400% zoom to a large screen, and lie on both sides of each breakpoint.
const widths = [320, 375, 480, 560, 561, 832, 833, 1600]
const heights = [256, 375, 576, 577, 900]

fn in_every_window(tab: BrowserTab, check: fn(F64)) {
  for width in widths {
    for height in heights {
      tab.resize(width, height)
      check(F64(height))
    }
  }
}

test "every screen has a whole stage, and nothing too wide, in every window" {
  set_time_limit(120s)
  (address, sways) = each(
    ("/", ""),
    ("/?act=9", ""),
    ("/?encore=1234", "BFLBFF"),
    ("/?encore=1&show=LFBLLF", ""),
    ("/?act=13", ""),
  )
  tab = open(address)
  sway(tab, sways)
  in_every_window(tab, height => {
    stage = tab.bounding_box(css("#ring"))
    expect stage.width >= 200.0 and 200.0 <= stage.height < height
    expect not tab.overflows_horizontally(css("html, header, .panel, .cue, button"))
  })
}

test "each dialog fits every window" {
  set_time_limit(120s)
  tab = open("/?act=1")
  tab.click(each("Acts", "How to play"))
  in_every_window(tab, _ => { expect not tab.overflows_horizontally(css("html, dialog")) })
}

// In these encores one sway moves all twelve hoops. They divide 6 and 6, then 7 and 5, and so on to
// 12 and none, and the larger group has all the numbers with two digits.
test "a forecast shows each number whole, however the hoops divide" {
  set_time_limit(120s)
  tab = open("/?encore={each(28363, 1685, 2184, 10603, 14210, 33426, 17190)}")
  expect tab.count(css(".dot")) >= 12
  for width in [320, 1280] {
    tab.resize(width, 800)
    expect not tab.overflows_horizontally(css(".dot, .forecast"))
    buttons = tab.bounding_boxes(css(".sway"))
    for i, forecast in tab.bounding_boxes(css(".forecast")) {
      expect forecast.y + forecast.height <= buttons[i].y + buttons[i].height
    }
  }
}

// Act 1 has the longest tip, act 9 the longest title, and the encore the longest label.
test "a phone shows the stage, the sways, Undo, Redo, Hint and a plan of eight without scrolling" {
  set_time_limit(120s)
  (puzzle, sways) = each(
    ("act=1", "BBBBBBBB"),
    ("act=9", "BBBBBBBB"),
    ("act=12", "BFRBLFRL"),
    ("encore=65535", "BLRBBBBB"),
  )
  tab = open("/?{puzzle}")
  tab.resize(375, 667)
  sway(tab, sways)
  tab.press("z")
  expect tab.count(css(".step")) == 8
  expect tab.bounding_box(css("h1")).y >= 0.0 and tab.bounding_box(css("#ring")).height >= 320.0
  for target in [css("#ring, .sway, .steps button"), "Undo", "Redo", "Hint"] {
    for box in tab.bounding_boxes(target) {
      expect box.x >= 0.0 and box.x + box.width <= 375.0 and box.y + box.height <= 667.0
    }
  }
}

test "the buttons under the row share a line, and waiting for a sway to remove moves nothing" {
  set_time_limit(120s)
  (width, height) = each((375, 667), (1280, 800))
  tab = open("/?act=1")
  tab.resize(width, height)
  sway(tab, "L")
  tab.press("r")
  sway(tab, "BBBBBBBB")
  expect tab.bounding_box("Restart").y == tab.bounding_box("Remove").y
  expect tab.bounding_box("Restart").y == tab.bounding_box("Watch my best").y
  boxes = tab.bounding_boxes(css("#ring, .panel :is(a, button)"))
  tab.press("d")
  expect tab.is_visible("Pick a sway to remove.")

  // Three lines of tip are 1/32 of a pixel taller than the room that's kept for them.
  for i, box in tab.bounding_boxes(css("#ring, .panel :is(a, button)")) {
    expect box.x == boxes[i].x and box.y.is_near(boxes[i].y, 0.05)
  }
}

test "no two of the controls overlap" {
  tab = open("/?act=10")
  tab.resize(each(320, 1280), 800)
  boxes = tab.bounding_boxes(css(".panel button"))
  for i, box in boxes { expect not boxes[..i].any(other => other.overlaps(box)) }
}
