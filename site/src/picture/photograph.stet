// Prints the collector's photograph of one coin: both sides, a scale and the catalog entry.
import browser
import ../rules/catalog { FaceEntry }
import ../rules/label { isolated }
import ../rules/sizing { millimeters_per_unit }
import ../workshop { Picture }
import ./paint { CanvasPlace, paint_coin }
import ./pose { Lamp }
import ./print { Backdrop, Negative, middle, paint_backdrop, paint_scale, write }

// The coin's grid is as fine as the photograph's pixels.
pub const grid_size = 1120

const pixels_per_unit = 560.0
const coin_y = 630.0

pub fn print_photograph(pen: CanvasRenderingContext2D, negative: Negative, backdrop: Backdrop) {
  paint_backdrop(pen, negative.lamp, backdrop)
  pen.fill_style = backdrop.ink
  pen.text_align = :center
  entry = negative.entry
  paint_side(pen, negative.obverse, negative.lamp, entry.obverse, middle - 580.0)
  paint_side(pen, negative.reverse, negative.lamp, entry.reverse, middle + 580.0)
  paint_scale(pen, pixels_per_unit / millimeters_per_unit(negative.design.size), 1160.0)
  heading = "{isolated(entry.title)}  ·  {entry.particulars()}  ·  {entry.grade}"
  y = if entry.rate is none { 1455.0 } else { 1430.0 }
  write(pen, heading, "52px", middle, y, 2200.0)
  write(pen, entry.history, "italic 36px", middle, y + 65.0, 2200.0)
  if entry.rate?.halves() is some((these, those)) {
    write(pen, "{these} {those}", "36px", middle, y + 120.0, 2200.0)
  }
}

fn paint_side(
  pen: CanvasRenderingContext2D,
  picture: Picture,
  lamp: Lamp,
  face: FaceEntry,
  x: F64,
) {
  paint_coin(pen, picture, lamp, CanvasPlace { x, y: coin_y, scale: pixels_per_unit })
  write(pen, face.legend, "40px", x, 1285.0, 1080.0)
  write(pen, face.picture, "italic 34px", x, 1340.0, 1080.0)
}
