// The big top. None of it moves, so it has a canvas of its own, behind the performer's.
import browser
import math { pi, tau }
import ./layout { Layout, floor_y }
import ./paint { gold, scatter }

const roof_y = 34.0
const ground_y = 585.0

pub fn draw(pen: CanvasRenderingContext2D, layout: Layout) {
  draw_canvas_walls(pen, layout)
  draw_crowd(pen, layout)
  draw_ring(pen, layout)
  draw_spotlight(pen, layout)
  draw_podium(pen, layout.performer_x)
  draw_valance(pen, layout)
}

fn draw_canvas_walls(pen: CanvasRenderingContext2D, layout: Layout) {
  pen.fill_style = "#2a1033"
  pen.fill_rect(0, layout.top, layout.width, layout.height())
  pen.fill_style = "#451539"
  for stripe in -14..=14 {
    foot = layout.performer_x + F64(stripe) * 190.0
    pen.begin_path()
    pen.move_to(layout.performer_x, layout.top - 420.0)
    pen.line_to(foot - 47.0, ground_y)
    pen.line_to(foot + 47.0, ground_y)
    pen.fill()
  }

  dusk = pen.create_radial_gradient(layout.performer_x, 260, 120, layout.performer_x, 300, 640)
  dusk.add_color_stop(0, "#12081c00")
  dusk.add_color_stop(1, "#12081ce0")
  pen.fill_style = dusk
  pen.fill_rect(0, layout.top, layout.width, layout.height())
}

fn draw_crowd(pen: CanvasRenderingContext2D, layout: Layout) {
  for row, color in ["#21102e", "#190c25", "#11081b"] {
    head = 9.0 + 2.0 * F64(row)
    seat_width = head * 3.7
    for seat in 0..=(layout.width / seat_width).to_int_clamped() {
      x = (F64(seat) + 0.5 * scatter(seat, row)) * seat_width
      y = 488.0 + 30.0 * F64(row) + 12.0 * scatter(seat, row + 7)
      paint.disc(pen, x, y, head, color)
      paint.oval(pen, x, y + head * 3.8, head * 1.9, head * 3.0, color)
    }
  }
}

fn draw_ring(pen: CanvasRenderingContext2D, layout: Layout) {
  pen.fill_style = "#11081b"
  pen.fill_rect(0, ground_y, layout.width, 200)
  paint.oval(pen, layout.performer_x, 712.0, 620.0, 118.0, "#38203a")
  pen.begin_path()
  pen.ellipse(layout.performer_x, 712, 620, 118, 0, pi, tau)
  paint.stroke(pen, 18.0, "#561a37")
  pen.set_line_dash([44, 44])
  paint.stroke(pen, 18.0, "#5f4553")
  pen.set_line_dash(List<F64>())
}

fn draw_spotlight(pen: CanvasRenderingContext2D, layout: Layout) {
  x = layout.performer_x

  // Several faint beams of different widths give the light a soft edge.
  for beam in 0..8 {
    spread = 170.0 + 10.0 * F64(beam)
    pen.fill_style = "#ffdfae03"
    pen.begin_path()
    pen.move_to(x, layout.top - 180.0)
    pen.ellipse(x, floor_y + 18.0, spread, spread * 0.17, 0, 0, pi)
    pen.fill()
    paint.oval(pen, x, floor_y + 18.0, spread, spread * 0.17, "#ffc98a0a")
  }
}

fn draw_podium(pen: CanvasRenderingContext2D, x: F64) {
  paint.oval(pen, x, floor_y + 30.0, 92.0, 15.0, gold)
  paint.oval(pen, x, floor_y + 26.0, 90.0, 15.0, "#9c1f3f")
  pen.fill_rect(x - 90.0, floor_y, 180, 26)
  for place in -2..=2 {
    angle = F64(place) * 0.5
    paint.star(pen, x + 88.0 * angle.sin(), floor_y + 15.0 + 15.0 * angle.cos(), 7.0, gold)
  }

  paint.oval(pen, x, floor_y + 2.0, 92.0, 16.0, gold)
  paint.oval(pen, x, floor_y - 1.0, 88.0, 13.0, "#fbe6bd")
  paint.oval(pen, x, floor_y, 48.0, 6.0, "#6b3a2a50")
}

// The scalloped edge of the roof, with a lamp between each pair of scallops.
fn draw_valance(pen: CanvasRenderingContext2D, layout: Layout) {
  for scallop in 0..=(layout.width / 60.0).to_int_clamped() + 1 {
    x = F64(scallop) * 60.0
    paint.oval(pen, x, layout.top, 31.0, roof_y + 3.0, "#b98a45")
    paint.oval(
      pen,
      x,
      layout.top,
      30.0,
      roof_y,
      if scallop % 2 == 0 { "#8c1c3b" } else { "#5c1433" },
    )
    paint.disc(pen, x + 30.0, layout.top + roof_y - 4.0, 10.0, "#ffd98a24")
    paint.disc(pen, x + 30.0, layout.top + roof_y - 4.0, 4.0, "#ffe9b5")
  }
}
