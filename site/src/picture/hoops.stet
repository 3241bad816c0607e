// The hoops around the performer, who stands at x = 0.
import browser
import math { pi, tau }
import ../rainbow
import ../rules/hoop { HoopSize }
import ../scene { Ring, Scene }
import ./layout { y_of }
import ./paint
import ./performer

// The audience looks down a little, so a hoop is this much less deep than it's wide.
const foreshortening = 0.16

// The far half of each hoop is drawn before the performer, and the near half after her.
pub type Half = far | near

table radius_of(size: HoopSize) -> F64 {
  :small  => 68.0
  :medium => 89.0
  :large  => 110.0
}

pub fn draw(pen: CanvasRenderingContext2D, scene: Scene, half: Half) {
  // A small hoop is inside a large one, so it's in front at the back, and behind at the front.
  sizes = if half == :near {
    [HoopSize.small, :medium, :large]
  } else {
    [HoopSize.large, :medium, :small]
  }

  for size in sizes {
    for place, ring in scene.rings {
      if ring.size != size { continue }
      pen.save()
      move_to_ring(pen, scene, ring)
      draw_half(pen, ring, half, rainbow.hue(place, scene.rings.size).color, scene.seconds)
      pen.restore()
    }
  }
}

// A hoop touches her on one side, and swings out and dips toward the side that it leans to.
fn move_to_ring(pen: CanvasRenderingContext2D, scene: Scene, ring: Ring) {
  angle = ring.turn * tau / 4.0
  swing = radius_of(ring.size) - performer.girth(y_of(ring.height)) - 4.0
  anchor = performer.bend(scene.hips, 0.0, y_of(ring.height))
  wobble = 0.012 * (2.2 * scene.seconds + ring.height).sin()
  pen.translate(
    anchor.x + swing * angle.sin(),
    anchor.y - swing * angle.cos() * foreshortening * 0.6,
  )
  pen.rotate(0.05 * angle.sin() + wobble)
}

fn draw_half(pen: CanvasRenderingContext2D, ring: Ring, half: Half, color: Str, seconds: F64) {
  radius = radius_of(ring.size)
  from = if half == :near { 0.0 } else { pi }
  pen.line_cap = :butt
  pen.begin_path()
  pen.ellipse(0, 0, radius, radius * foreshortening, 0, from, from + pi)
  paint.stroke(pen, 16.0, "{color}20")
  paint.stroke(pen, 7.5, color)
  if half == :far { paint.stroke(pen, 7.5, "{paint.ink}50") }

  // The tape slides round, so that a hoop looks as if it's spinning while it holds its lean.
  pen.set_line_dash([6.0, radius * 0.69 - 6.0])
  pen.line_dash_offset = -seconds * 26.0 * F64(ring.size.quarters)
  paint.stroke(pen, 7.5, if half == :near { "#ffffff90" } else { "#ffffff40" })
  draw_jewel(pen, ring, half, color)
}

// The jewel marks the point of the hoop that leans furthest out.
fn draw_jewel(pen: CanvasRenderingContext2D, ring: Ring, half: Half, color: Str) {
  angle = ring.turn * tau / 4.0
  is_far = angle.cos() > 0.3
  if is_far != (half == :far) { return }
  x = radius_of(ring.size) * angle.sin()
  y = -radius_of(ring.size) * foreshortening * angle.cos()
  paint.disc(pen, x, y, 9.0, color)
  paint.disc(pen, x, y, 4.5, "#ffffff")
}
