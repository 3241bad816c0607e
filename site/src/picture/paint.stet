// Small shapes that the rest of the picture is made from.
import browser
import math { tau }

pub const ink = "#1b0d26"
pub const cream = "#fff4de"
pub const gold = "#f3c565"

pub data Point { x: F64, y: F64 }

pub fn disc(pen: CanvasRenderingContext2D, x: F64, y: F64, radius: F64, color: Str) {
  oval(pen, x, y, radius, radius, color)
}

pub fn oval(pen: CanvasRenderingContext2D, x: F64, y: F64, across: F64, down: F64, color: Str) {
  pen.fill_style = color
  pen.begin_path()
  pen.ellipse(x, y, across, down, 0, 0, tau)
  pen.fill()
}

// Strokes the pen's current path.
pub fn stroke(pen: CanvasRenderingContext2D, width: F64, color: Str) {
  pen.line_width = width
  pen.stroke_style = color
  pen.stroke()
}

pub fn star(pen: CanvasRenderingContext2D, x: F64, y: F64, radius: F64, color: Str) {
  pen.begin_path()
  for corner in 0..10 {
    reach = if corner % 2 == 0 { radius } else { radius * 0.45 }
    angle = F64(corner) * tau / 10.0
    pen.line_to(x + reach * angle.sin(), y - reach * angle.cos())
  }

  pen.fill_style = color
  pen.fill()
}

// A number from 0 to 1 that looks random, but is the same in every frame.
pub fn scatter(index: Int, salt: Int) -> F64 {
  ((F64(index) * 12.9898 + F64(salt) * 78.233).sin() * 43758.5453).floor_mod(1.0)
}
