// The lights and the confetti of a performance.
import browser
import ../rainbow { Hue }
import ../scene { Scene }
import ./layout { Layout, floor_y }
import ./paint { scatter }

const confetti_count = 140
const confetti_seconds = 9.0

// Darkens the tent, and sweeps two searchlights across her.
pub fn draw_lights(pen: CanvasRenderingContext2D, layout: Layout, scene: Scene) {
  if scene.darkness == 0.0 { return }
  pen.global_alpha = scene.darkness
  pen.fill_style = "#08030e70"
  pen.fill_rect(0, layout.top, layout.width, layout.height())

  beam = pen.create_linear_gradient(0, layout.top, 0, floor_y)
  beam.add_color_stop(0, "#ffe9c050")
  beam.add_color_stop(1, "#ffe9c000")
  pen.fill_style = beam
  for side in [-1.0, 1.0] {
    target = layout.performer_x + side * 130.0 * (1.1 * scene.seconds).sin()
    pen.begin_path()
    pen.move_to(layout.performer_x + side * 300.0, layout.top - 30.0)
    pen.line_to(target - 170.0, floor_y)
    pen.line_to(target + 170.0, floor_y)
    pen.fill()
  }

  pen.global_alpha = 1
}

// Each piece is shot up from the podium, is slowed by the air, and flutters down.
pub fn draw_confetti(pen: CanvasRenderingContext2D, layout: Layout, seconds: F64) {
  if not (0.0 < seconds < confetti_seconds) { return }
  flight = 1.0 - (-3.5 * seconds).exp()
  for piece in 0..confetti_count {
    flutter = seconds * (3.0 + 5.0 * scatter(piece, 1)) + F64(piece)
    across = (scatter(piece, 2) - 0.5) * 900.0 * flight + 10.0 * flutter.sin()
    up = (250.0 + 520.0 * scatter(piece, 3)) * flight - (95.0 + 60.0 * scatter(piece, 4)) * seconds
    pen.save()
    pen.translate(layout.performer_x + across, floor_y - up)
    pen.rotate(flutter * 0.6)
    pen.fill_style = Hue.all[piece % Hue.all.size].color
    pen.fill_rect(-5, 0, 10, 7.0 * flutter.cos())
    pen.restore()
  }
}
