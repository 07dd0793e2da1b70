// Lays out the collector's photograph: both sides, a scale and the catalog entry.
import browser
import ../rules/catalog { Entry, FaceEntry }
import ../rules/design { Design }
import ../rules/label { isolated }
import ../rules/sizing { millimeters_per_unit }
import ../workshop { Picture }
import ./paint { Spotlight, paint_coin }
import ./pose { Lamp }

pub const width = 2400
pub const height = 1600

// The coin's grid is as fine as the photograph's pixels.
pub const grid_size = 1120

const pixels_per_unit = 560.0
pub const middle = 1200.0
const coin_y = 630.0

pub const serif =
  `"Iowan Old Style", "Palatino Linotype", Palatino, Georgia, "Liberation Serif", serif`

// `lit` is the color under the lamp, and `unlit` is the color farthest from it.
pub table Backdrop | title: Str | lit: Str  | unlit: Str | ink: Str {
  velvet           | "Velvet"   | "#5a2228" | "#160a0d"  | "#ecd9bd"
  slate            | "Slate"    | "#3b424a" | "#0d0f12"  | "#e2e0d8"
  paper            | "Paper"    | "#fbf6ea" | "#ddd2ba"  | "#33281a"
}

pub data Negative { obverse: Picture, reverse: Picture, design: Design, lamp: Lamp, entry: Entry }

pub fn print(pen: CanvasRenderingContext2D, negative: Negative, backdrop: Backdrop) {
  paint_backdrop(pen, negative.lamp, backdrop)
  pen.fill_style = backdrop.ink
  pen.text_align = :center
  entry = negative.entry
  paint_side(pen, negative.obverse, negative.lamp, entry.obverse, middle - 580.0)
  paint_side(pen, negative.reverse, negative.lamp, entry.reverse, middle + 580.0)
  paint_scale(pen, pixels_per_unit / millimeters_per_unit(negative.design.size), 1160.0)
  heading = "{isolated(entry.title)}  ·  {entry.particulars()}  ·  {entry.grade}"
  y = if entry.rate is none { 1455.0 } else { 1430.0 }
  write(pen, heading, "52px", middle, y, 2200.0)
  write(pen, entry.history, "italic 36px", middle, y + 65.0, 2200.0)
  if entry.rate?.halves() is some((these, those)) {
    write(pen, "{these} {those}", "36px", middle, y + 120.0, 2200.0)
  }
}

pub fn paint_backdrop(pen: CanvasRenderingContext2D, lamp: Lamp, backdrop: Backdrop) {
  (x, y) = (middle * (1.0 + F64(lamp.x)), coin_y * (1.0 + F64(lamp.y)))
  glow = pen.create_radial_gradient(x, y, 0, x, y, 2100)
  glow.add_color_stop(0, backdrop.lit)
  glow.add_color_stop(1, backdrop.unlit)
  pen.fill_style = glow
  pen.fill_rect(0, 0, width, height)
}

fn paint_side(
  pen: CanvasRenderingContext2D,
  picture: Picture,
  lamp: Lamp,
  face: FaceEntry,
  x: F64,
) {
  paint_coin(pen, picture, lamp, Spotlight { x, y: coin_y, scale: pixels_per_unit })
  write(pen, face.legend, "40px", x, 1285.0, 1080.0)
  write(pen, face.picture, "italic 34px", x, 1340.0, 1080.0)
}

// A bar of ten millimeters, with every other one filled. `millimeter` is in pixels.
pub fn paint_scale(pen: CanvasRenderingContext2D, millimeter: F64, top: F64) {
  left = middle - 5.0 * millimeter
  pen.fill_rect(left, top + 10.0, 10.0 * millimeter, 3)
  for step in 0..10 by 2 {
    pen.fill_rect(left + F64(step) * millimeter, top, millimeter, 10)
  }

  pen.fill_rect(left + 10.0 * millimeter - 3.0, top, 3, 10)
  write(pen, "10 mm", "28px", middle, top + 48.0, 400.0)
}

// A line that's wider than `room` is narrowed to fit.
pub fn write(pen: CanvasRenderingContext2D, text: Str, style: Str, x: F64, y: F64, room: F64) {
  pen.font = "{style} {serif}"
  pen.fill_text(text, x, y, room)
}
