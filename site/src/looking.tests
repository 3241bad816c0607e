// Reads the canvas back from its pixels, for the page tests.
import test_tabs { BrowserTab, css, wait }
import ./picture/layout { Layout, y_of }
import ./rainbow
import ./rules/hoop { Direction, HoopSize }
import ./rules/notation { pose_of }

pub fn layout_of(tab: BrowserTab) -> Layout {
  box = tab.bounding_box(css("#ring"))
  Layout(box.width, box.height)
}

// The color at a point that's given in the picture's units, such as "#ff4757".
pub fn color_at(tab: BrowserTab, layout: Layout, x: F64, y: F64) -> Text {
  pixel = tab.color_at(css("#ring"), x * layout.scale, (y - layout.top) * layout.scale)
  "#{pixel.r.hex(2)}{pixel.g.hex(2)}{pixel.b.hex(2)}"
}

// The color of the bead at this height on this wire, from a spot clear of its number and its arrow.
pub fn bead_color(tab: BrowserTab, layout: Layout, size: HoopSize, height: F64) -> Text {
  color_at(tab, layout, layout.wire_x(size) - 3.0, y_of(height) - 11.0)
}

// The two barbs of an arrow, from its middle. No other direction has both.
table barbs(lean: Direction) -> [(F64, F64); 2] {
  :back  => [(-4.0, -4.0), (4.0, -4.0)]
  :right => [(4.0, -4.0), (4.0, 4.0)]
  :front => [(4.0, 4.0), (-4.0, 4.0)]
  :left  => [(-4.0, 4.0), (-4.0, -4.0)]
}

// Whether this frame has each hoop's bead at about its height. It leaves out the leans, which in
// the show never hold still.
pub fn has_beads_at(tab: BrowserTab, notation: Str) -> Bool {
  layout = layout_of(tab)
  hoops = pose_of(notation).hoops
  for place, hoop in hoops {
    color = bead_color(tab, layout, hoop.size, F64(hoop.height))
    if color != rainbow.hue(place, hoops.size).color { return false }
  }

  true
}

// Expects a bead of the right color on the right wire for each hoop, with its arrow the right way.
pub fn expect_beads(tab: BrowserTab, notation: Str) {
  // The arrows are thin, so they need a sharp screen, and time to come to rest.
  tab.resize(1280, 800, pixel_ratio: 2.0)
  wait(1.4s)
  layout = layout_of(tab)
  hoops = pose_of(notation).hoops
  for place, hoop in hoops {
    color = bead_color(tab, layout, hoop.size, F64(hoop.height))
    expect color == rainbow.hue(place, hoops.size).color
    (x, y) = (layout.wire_x(hoop.size), y_of(F64(hoop.height)))
    for barb in barbs(hoop.lean) {
      expect color_at(tab, layout, x + 14.0 + barb.0, y + barb.1) == "#ffffff"
    }
  }
}
