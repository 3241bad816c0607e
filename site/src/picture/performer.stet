// The performer. She's drawn around x = 0, as a stack of slices that slide with her hips.
import browser
import math { pi }
import ../scene { Hips }
import ./paint { Point, cream, gold }

const skin = "#c98a62"
const shaded_skin = "#b0714d"
const hair = "#4a2418"
const tights = "#9a6450"

// A level cut through a limb or her body: how far down the stage it is, how far its middle is from
// her center line, and half its width.
data Slice { y: F64, x: F64, half: F64 }

fn at(y: F64, x: F64, half: F64) -> Slice { Slice { y, x, half } }

const arm = [
  at(72, 2, 1), at(88, 6, 7), at(104, 10, 6), at(113, 14, 5), at(150, 38, 10), at(180, 51, 9),
  at(222, 45, 11), at(262, 34, 13), at(284, 22, 10),
]

const leg = [
  at(378, 17, 20), at(410, 21, 23), at(470, 21, 18), at(526, 19, 11), at(566, 21, 15),
  at(626, 17, 6), at(654, 17, 7),
]

const slipper = [at(640, 17, 7), at(652, 19, 9), at(664, 30, 20), at(671, 30, 20)]
const neck = [at(220, 0, 9), at(250, 0, 8), at(258, 0, 34), at(292, 0, 34)]

const leotard = [
  at(284, 0, 3), at(266, 0, 32), at(296, 0, 38), at(345, 0, 21), at(392, 0, 43), at(404, 0, 30),
  at(432, 0, 6),
]

// How much of a sway reaches this level. Her hips take it all, and her arms go the other way.
fn give(y: F64) -> F64 { bell(y, 390.0, 135.0) - 0.4 * bell(y, 110.0, 110.0) }

fn bell(y: F64, middle: F64, width: F64) -> F64 { (-((y - middle) / width).powi(2)).exp() }

// About half her width at this level, which is most at her elbows and her hips.
pub fn girth(y: F64) -> F64 {
  24.0 + 32.0 * bell(y, 195.0, 70.0) + 20.0 * bell(y, 430.0, 140.0)
}

// Where a point of her body goes. What comes toward the audience looks wider and lower.
pub fn bend(hips: Hips, x: F64, y: F64) -> Point {
  nearness = hips.front * give(y)
  Point { x: x * (1.0 + 0.22 * nearness) + 34.0 * hips.right * give(y), y: y + 14.0 * nearness }
}

pub fn draw(pen: CanvasRenderingContext2D, hips: Hips) {
  for side in [-1.0, 1.0] {
    draw_part(pen, hips, leg, side, tights)
    draw_part(pen, hips, slipper, side, "#b3264a")
    draw_part(pen, hips, arm, side, skin)
  }

  draw_part(pen, hips, neck, 1.0, skin)
  draw_costume(pen, hips)
  head = bend(hips, 0.0, 207.0)
  pen.save()
  pen.translate(head.x, head.y)
  pen.rotate(-0.16 * hips.right)
  draw_head(pen)
  pen.restore()
}

// Fills a smooth outline around the slices. `side` is -1 for their mirror image.
fn draw_part(pen: CanvasRenderingContext2D, hips: Hips, slices: [Slice], side: F64, color: Str) {
  down = slices.map(slice => bend(hips, side * (slice.x + slice.half), slice.y))
  up = slices.reversed().map(slice => bend(hips, side * (slice.x - slice.half), slice.y))
  corners = down + up
  pen.begin_path()
  for i in 0..=corners.size {
    corner = corners[i % corners.size]
    next = corners[(i + 1) % corners.size]
    (x, y) = ((corner.x + next.x) / 2.0, (corner.y + next.y) / 2.0)
    if i == 0 { pen.move_to(x, y) } else { pen.quadratic_curve_to(corner.x, corner.y, x, y) }
  }

  pen.fill_style = color
  pen.fill()
}

fn draw_costume(pen: CanvasRenderingContext2D, hips: Hips) {
  draw_part(pen, hips, leotard, 1.0, cream)

  // The fringe of her skirt swings further than she does.
  pen.begin_path()
  for strand in -7..=7 {
    across = F64(strand) / 7.0
    sag = 9.0 * (1.0 - across * across)
    root = bend(hips, 29.0 * across, 364.0 + sag)
    tip = bend(hips, 52.0 * across + 12.0 * hips.right, 420.0 + sag * 1.6)
    pen.move_to(root.x, root.y)
    pen.quadratic_curve_to(root.x + 16.0 * across, root.y + 22.0, tip.x, tip.y)
  }

  paint.stroke(pen, 4.0, "#dfa63f")
  for sequin in -4..=4 {
    across = F64(sequin) / 4.0
    spot = bend(hips, 28.0 * across, 371.0 - 9.0 * across * across)
    paint.disc(pen, spot.x, spot.y, 4.4, "#b3264a")
  }

  badge = bend(hips, 0.0, 312.0)
  paint.star(pen, badge.x, badge.y, 14.0, "#dfa63f")
}

fn draw_head(pen: CanvasRenderingContext2D) {
  paint.disc(pen, 0.0, -41.0, 15.0, hair)
  paint.oval(pen, 0.0, -5.0, 29.0, 30.0, hair)
  paint.oval(pen, 0.0, 27.0, 9.0, 8.0, shaded_skin)
  paint.oval(pen, 0.0, 2.0, 23.0, 27.0, skin)
  for side in [-1.0, 1.0] {
    pen.begin_path()
    pen.ellipse(13.0 * side, -19, 19, 9, 0.7 * side, 0, 2.0 * pi)
    pen.fill_style = hair
    pen.fill()
    paint.disc(pen, 14.0 * side, 10.0, 5.0, "#e2605a60")
    paint.disc(pen, 24.0 * side, 13.0, 3.2, gold)
  }

  paint.star(pen, 0.0, -33.0, 9.0, gold)
  draw_face(pen)
}

fn draw_face(pen: CanvasRenderingContext2D) {
  for side in [-1.0, 1.0] {
    pen.begin_path()
    pen.arc(9.5 * side, -1, 5, 0.15 * pi, 0.85 * pi)
    paint.stroke(pen, 2.0, paint.ink)
  }

  pen.begin_path()
  pen.arc(0, 10, 8, 0.2 * pi, 0.8 * pi)
  paint.stroke(pen, 2.8, "#9c1f3f")
}
