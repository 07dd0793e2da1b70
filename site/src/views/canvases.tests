// Reads what's painted on the stage and the photograph. The measures are in a canvas's own pixels.
// They're written out here, and not imported, so that they check the code's.
import test_tabs { BrowserTab, TestColor, TestFile, css, wait }
import ../workshop { Picture }

// Each of the stage's canvases is a square, with a coin in its middle.
const stage_width = 800.0
pub const stage_pixels_per_unit = 370.0

const photo_width = 2400.0
const photo_height = 1600.0
pub const photo_middle = 1200.0
pub const photo_pixels_per_unit = 560.0

// The middles of the two sides in the photograph, and the level of its scale's filled millimeters.
pub const obverse_x = 620.0
pub const reverse_x = 1780.0
const sides_y = 630.0
pub const scale_y = 1165.0

// Where a face is painted, once it's sharp. Lying flat, it has a pixel for each cell of its grid.
pub data Square { canvas: Text, grid_size: Int, left: Int, top: Int }

pub const stage_left = Square { canvas: "#left", grid_size: 740, left: 30, top: 30 }
pub const stage_right = Square { ..stage_left, canvas: "#right" }
pub const photo_left = Square { canvas: "#photograph", grid_size: 1120, left: 60, top: 70 }
pub const photo_right = Square { ..photo_left, left: 1220 }

// The color on a canvas at a point that's given in coin units.
pub fn color_on(tab: BrowserTab, canvas: Str, x: F64, y: F64) -> TestColor {
  width = tab.bounding_box(css(canvas)).width
  unit = stage_pixels_per_unit / stage_width
  tab.color_at(css(canvas), width * (0.5 + x * unit), width * (0.5 + y * unit))
}

// The colors along a line through the middle of a canvas, to tell whether its picture has changed.
pub fn sample(tab: BrowserTab, canvas: Str) -> List<TestColor> {
  List.filled_by(9, step => color_on(tab, canvas, 0.03 * F64(step - 4), 0.13 * F64(step - 4)))
}

// Points on a face, each as a distance in widths of the picture, and an angle.
pub type Points = List<(F64, F64)>

pub fn spiral(count: Int, reach: F64) -> Points {
  List.filled_by(count, step => (reach * (F64(step) / F64(count - 1)).sqrt(), 2.4 * F64(step)))
}

// These run through a date of four figures.
pub const across_date: Points = List.filled_by(60, step => (0.385, 1.28 + 0.01 * F64(step)))

const whole_face = spiral(60, 0.43)

// Compares a square with the picture of a coin that's lying flat. The points that are on the coin
// have to match to within the canvas's rounding.
pub fn expect_painted(
  tab: BrowserTab,
  square: Square,
  picture: Picture,
  points: Points = whole_face,
) {
  (canvas, left, top) = (square.canvas, square.left, square.top)
  pixels_across = (tab.attribute(css(canvas), "width") else "").to_float() else panic("no width")
  scale = tab.bounding_box(css(canvas)).width / pixels_across
  var compared = 0
  for (reach, angle) in points {
    x = (F64(picture.grid_size) * (0.5 + reach * angle.cos())).to_int_clamped()
    y = (F64(picture.grid_size) * (0.5 + reach * angle.sin())).to_int_clamped()
    wanted = picture.pixels[4 * (y * picture.grid_size + x)..][..4]
    if wanted[3] < 255 { continue }
    seen = tab.color_at(css(canvas), (F64(left + x) + 0.5) * scale, (F64(top + y) + 0.5) * scale)
    for channel, level in [seen.r, seen.g, seen.b, seen.a] {
      expect (level - wanted[channel]).abs() <= 1
    }

    compared += 1
  }

  expect compared >= 50
}

// The color at a point that's given in the photograph's own pixels.
pub fn printed(tab: BrowserTab, x: F64, y: F64) -> TestColor {
  scale = tab.bounding_box(css("#photograph")).width / photo_width
  tab.color_at(css("#photograph"), x * scale, y * scale)
}

// The same, at a point that's given in coin units, on the side whose middle is at `side_x`.
pub fn printed_on(tab: BrowserTab, side_x: F64, x: F64, y: F64) -> TestColor {
  printed(tab, side_x + x * photo_pixels_per_unit, sides_y + y * photo_pixels_per_unit)
}

// Gold has more green than blue, even in shade, and the velvet has less.
pub fn is_metal(color: TestColor) -> Bool { color.g > color.b + 20 }

// Waits for the one file that's being saved, which has to be a PNG of the photograph's full size.
pub fn saved_png(tab: BrowserTab) -> TestFile {
  // The browser encodes in real time, which a test's clock would race past in one long wait.
  while tab.downloads().is_empty() { wait(20ms) }
  [file] = tab.downloads() else panic("more than one file was saved")
  expect file.body[1..4] == "PNG".bytes
  expect [16, 20].filter_map(at => file.body.be32(at)).map(pixels => F64(pixels))
    == [photo_width, photo_height]
  file
}
