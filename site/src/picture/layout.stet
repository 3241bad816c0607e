// Where things are on the stage. The picture has its own units, in which it's 720 high and as wide
// as the canvas allows.
import ../rules/hoop { HoopSize }

pub const floor_y = 668.0

const stage_height = 720.0
const least_width = 610.0
const ankle_y = 618.0
const rung_gap = 36.0

// `scale` is the pixels in a unit. A canvas that's too tall shows more of the tent's roof, so `top`
// may be negative.
pub data Layout { scale: F64, width: F64, top: F64, performer_x: F64, abacus_x: F64, wire_gap: F64 }

pub fn Layout.new(pixels_wide: F64, pixels_high: F64) -> Layout {
  scale = min(pixels_high / stage_height, pixels_wide / least_width)
  width = pixels_wide / scale
  wire_gap = (width * 0.115).clamp(72.0, 92.0)
  abacus_x = min(width - 3.0 * wire_gap - width * 0.015, width / 2.0 + 300.0)
  Layout {
    scale,
    width,
    top: stage_height - pixels_high / scale,
    performer_x: max(abacus_x / 2.0, abacus_x - 250.0),
    abacus_x,
    wire_gap,
  }
}

pub fn Layout.height(self) -> F64 { stage_height - @top }

pub fn Layout.wire_x(self, size: HoopSize) -> F64 { @abacus_x + (F64(Int(size)) + 0.5) * @wire_gap }

pub fn y_of(height: F64) -> F64 { ankle_y - height * rung_gap }
