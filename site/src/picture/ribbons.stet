// Each hoop leaves a ribbon behind it, so a routine weaves a braid. In the finale, the ribbons
// stream out on her other side as a rainbow.
import browser
import ../rainbow
import ../scene { Scene, ease }
import ./layout { Layout, y_of }

const banner_points = 48

pub fn draw(pen: CanvasRenderingContext2D, layout: Layout, scene: Scene) {
  for place, ring in scene.rings {
    color = rainbow.hue(place, scene.rings.size).color
    pen.global_alpha = 0.4 + 0.6 * scene.darkness
    pen.line_width = 3.0 + 3.0 * scene.darkness
    draw_trail(pen, layout, ring.trail, color)
    pen.global_alpha = 1
    if scene.finale_seconds > 0.0 { draw_banner(pen, layout, scene, ring.height, color) }
  }
}

fn draw_trail(pen: CanvasRenderingContext2D, layout: Layout, trail: [F64], color: Str) {
  head_x = layout.performer_x - 50.0
  pen.begin_path()
  for age, height in trail {
    pen.line_to(head_x * (1.0 - F64(age) / F64(trail.size)), y_of(height))
  }

  fade = pen.create_linear_gradient(0, 0, head_x, 0)
  fade.add_color_stop(0, "{color}00")
  fade.add_color_stop(0.15, color)
  fade.add_color_stop(0.65, color)
  fade.add_color_stop(1, "{color}30")
  pen.stroke_style = fade
  pen.stroke()
}

fn draw_banner(
  pen: CanvasRenderingContext2D,
  layout: Layout,
  scene: Scene,
  height: F64,
  color: Str,
) {
  length = (layout.width - layout.performer_x + 30.0) * ease(scene.finale_seconds / 1.2)
  pen.begin_path()
  for point in 0..=banner_points {
    out = length * F64(point) / F64(banner_points)
    wave = 26.0 * ease(out / 400.0) * (out / 75.0 - 3.0 * scene.seconds).sin()
    pen.line_to(layout.performer_x + out, y_of(height) + wave)
  }

  fade = pen.create_linear_gradient(layout.performer_x + 40.0, 0, layout.performer_x + 340.0, 0)
  fade.add_color_stop(0, "{color}00")
  fade.add_color_stop(0.45, "{color}38")
  fade.add_color_stop(1, color)
  pen.stroke_style = fade
  pen.line_width = 30
  pen.stroke()
}
