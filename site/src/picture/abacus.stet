// The chart beside the performer. Each hoop is a bead at the same height, and each size has a wire,
// so it's plain which hoops can pass each other.
import browser
import math { tau }
import ../rainbow
import ../rules/hoop { HoopSize, top_height }
import ../scene { Cue, Ring, Scene }
import ./layout { Layout, y_of }
import ./paint { cream, gold, ink }

const typeface = "system-ui, sans-serif"

pub fn draw(pen: CanvasRenderingContext2D, layout: Layout, scene: Scene) {
  pen.text_align = :center
  pen.text_baseline = :middle
  draw_board(pen, layout)
  for size in HoopSize.all { draw_wire(pen, layout.wire_x(size), size) }
  for place, ring in scene.rings {
    pen.save()
    pen.translate(layout.wire_x(ring.size), y_of(ring.height))
    color = rainbow.hue(place, scene.rings.size).color
    if ring.cue is some(cue) { draw_cue(pen, cue, color) }
    draw_bead(pen, ring, place + 1, color)
    pen.restore()
  }
}

fn draw_board(pen: CanvasRenderingContext2D, layout: Layout) {
  width = 3.0 * layout.wire_gap
  pen.begin_path()
  pen.round_rect(layout.abacus_x, 56, width, 648, 16)
  pen.fill_style = "#140a1fe0"
  pen.fill()
  paint.stroke(pen, 1.5, "{gold}50")
  pen.fill_style = "#ffffff09"
  for height in 0..=top_height by 2 {
    pen.fill_rect(layout.abacus_x, y_of(F64(height) + 0.5), width, y_of(0.0) - y_of(1.0))
  }
}

fn draw_wire(pen: CanvasRenderingContext2D, x: F64, size: HoopSize) {
  (top, bottom) = (y_of(F64(top_height) + 0.5), y_of(-0.5))
  pen.fill_style = "#8a6b45"
  pen.fill_rect(x - 1.0, top, 2, bottom - top)
  for y in [top, bottom] { pen.fill_rect(x - 12.0, y - 1.5, 24, 3) }

  pen.fill_style = cream
  pen.font = "600 16px {typeface}"
  pen.fill_text(size.label, x, 77, 68)
  pen.font = "16px {typeface}"
  pen.fill_text("{size.quarters}/4 turn", x, 688, 68)

  // A dial shows how far this size turns on each move.
  paint.disc(pen, x, 660.0, 12.0, "#ffffff24")
  pen.begin_path()
  pen.move_to(x, 660)
  pen.arc(x, 660, 12, -tau / 4.0, F64(size.quarters - 1) * tau / 4.0)
  pen.fill_style = gold
  pen.fill()
}

fn draw_cue(pen: CanvasRenderingContext2D, cue: Cue, color: Str) {
  match cue {
    :climbs => draw_pointer(pen, -1.0, color)
    :sinks => draw_pointer(pen, 1.0, color)
    :is_at_risk => {
      pen.begin_path()
      pen.round_rect(-31, -17, 62, 34, 17)
      paint.stroke(pen, 12.0, "#ff2040")
      paint.stroke(pen, 4.0, "#ffffff")
    }
  }
}

// A triangle beside a bead. `way` is -1 to point up the screen, and 1 to point down.
fn draw_pointer(pen: CanvasRenderingContext2D, way: F64, color: Str) {
  pen.begin_path()
  pen.move_to(-36, 16.0 * way)
  pen.line_to(-44, 3.0 * way)
  pen.line_to(-28, 3.0 * way)
  pen.fill_style = color
  pen.fill()
}

// The number is the hoop's place in the rainbow, so that nobody has to tell the colors apart.
fn draw_bead(pen: CanvasRenderingContext2D, ring: Ring, number: Int, color: Str) {
  pen.begin_path()
  pen.round_rect(-29, -15, 58, 30, 15)
  pen.fill_style = color
  pen.fill()
  pen.fill_style = ink
  pen.font = "700 18px {typeface}"
  pen.fill_text("{number}", -13, 1, 22)

  paint.disc(pen, 14.0, 0.0, 13.0, ink)
  pen.translate(14, 0)
  pen.rotate(ring.turn * tau / 4.0)
  pen.begin_path()
  pen.move_to(0, 8)
  pen.line_to(0, -8)
  pen.move_to(-6, -2)
  pen.line_to(0, -8)
  pen.line_to(6, -2)
  paint.stroke(pen, 3.0, "#ffffff")
}
