// What the photograph and the plate share: the sheet, its backdrop, the scale and the lettering.
import browser
import ../rules/catalog { Entry }
import ../rules/design { Design }
import ../workshop { Picture }
import ./pose { Lamp }

pub const width = 2400
pub const height = 1600
pub const middle = 1200.0

// A lamp that's overhead makes the backdrop brightest at this level.
const glow_y = 630.0

pub const serif =
  `"Iowan Old Style", "Palatino Linotype", Palatino, Georgia, "Liberation Serif", serif`

// `lit` is the color under the lamp, and `unlit` is the color farthest from it.
pub table Backdrop | title: Str | lit: Str  | unlit: Str | ink: Str {
  velvet           | "Velvet"   | "#5a2228" | "#160a0d"  | "#ecd9bd"
  slate            | "Slate"    | "#3b424a" | "#0d0f12"  | "#e2e0d8"
  paper            | "Paper"    | "#fbf6ea" | "#ddd2ba"  | "#33281a"
}

// All that's needed to print one coin.
pub data Negative { obverse: Picture, reverse: Picture, design: Design, lamp: Lamp, entry: Entry }

pub fn paint_backdrop(pen: CanvasRenderingContext2D, lamp: Lamp, backdrop: Backdrop) {
  (x, y) = (middle * (1.0 + F64(lamp.x)), glow_y * (1.0 + F64(lamp.y)))
  glow = pen.create_radial_gradient(x, y, 0, x, y, 2100)
  glow.add_color_stop(0, backdrop.lit)
  glow.add_color_stop(1, backdrop.unlit)
  pen.fill_style = glow
  pen.fill_rect(0, 0, width, height)
}

// A bar of ten millimeters, with every other one filled. `millimeter` is in pixels.
pub fn paint_scale(pen: CanvasRenderingContext2D, millimeter: F64, top: F64) {
  left = middle - 5.0 * millimeter
  pen.fill_rect(left, top + 10.0, 10.0 * millimeter, 3)
  for step in 0..10 by 2 {
    pen.fill_rect(left + F64(step) * millimeter, top, millimeter, 10)
  }

  pen.fill_rect(left + 10.0 * millimeter - 3.0, top, 3, 10)
  write(pen, "10 mm", "28px", middle, top + 48.0, 400.0)
}

// A line that's wider than `room` is narrowed to fit.
pub fn write(pen: CanvasRenderingContext2D, text: Str, style: Str, x: F64, y: F64, room: F64) {
  pen.font = "{style} {serif}"
  pen.fill_text(text, x, y, room)
}
