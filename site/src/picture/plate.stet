// Prints the plate: every coin of a coinage at one scale, under the words round the head.
import browser
import ../rules/label { isolated }
import ./layout { Area, Needs, field, lay_out, widest_caption }
import ./paint { CanvasPlace, paint_coin }
import ./pose { Lamp }
import ./print {
  Backdrop, Negative, height, middle, paint_backdrop, paint_scale, serif, width, write,
}
import ../workshop { Picture }

// This is about as wide as a face can be, when there are two coins.
pub const grid_size = 900

pub data Plate { heading: Text, lamp: Lamp, coins: List<Negative> }

// A line of a caption. `font_size` is in pixels.
data Line { text: Text, style: Text, font_size: F64 }

// A line that's too long is set smaller, down to this size, and after that it's narrowed.
const smallest_font_size = 26.0
const line_spacing = 1.35

// The room inside a caption's edges, for the letters that lean or stand out of their lines.
const padding = 6.0

pub fn print_plate(pen: CanvasRenderingContext2D, plate: Plate, backdrop: Backdrop) {
  captions = plate.coins.map(coin => caption_of(coin, line => width_of(pen, line)))
  layout = lay_out(
    List.filled_by(plate.coins.size, place => needs_of(pen, plate.coins[place], captions[place]))
  )

  pen.save()
  paint_backdrop(pen, plate.lamp, backdrop)
  pen.image_smoothing_quality = :high
  for place, berth in layout.berths {
    coin = plate.coins[place]
    paint_coin_in(pen, coin.obverse, coin.lamp, berth.obverse)
    paint_coin_in(pen, coin.reverse, coin.lamp, berth.reverse)
  }

  // The ink comes last, so that no shadow dims it.
  pen.fill_style = backdrop.ink
  pen.stroke_style = backdrop.ink
  pen.text_align = :center
  for place, berth in layout.berths { paint_caption(pen, captions[place], berth.caption) }
  paint_scale(pen, F64(layout.bar) / 10.0, 1500.0)
  paint_heading(pen, plate.heading)
  pen.restore()
}

fn paint_coin_in(pen: CanvasRenderingContext2D, picture: Picture, lamp: Lamp, area: Area) {
  half = F64(area.width) / 2.0
  paint_coin(pen, picture, lamp, CanvasPlace {
    x: F64(area.left) + half,
    y: F64(area.top) + half,
    scale: half,
  })
}

fn paint_heading(pen: CanvasRenderingContext2D, heading: Str) {
  pen.letter_spacing = "5px"
  write(pen, heading.trim(), "68px", middle, 128.0, F64(field.width))
  pen.global_alpha = 0.5
  if not heading.is_blank() { pen.fill_rect(middle - 300.0, 160, 600, 2) }
  for (inset, thickness) in [(18, 4), (28, 1)] {
    pen.line_width = F64(thickness)
    pen.stroke_rect(inset, inset, width - 2 * inset, height - 2 * inset)
  }
}

// A rate that's too long for one line is broken before its equals sign.
fn caption_of(coin: Negative, measure: fn(Line) -> F64) -> List<Line> {
  lines = [
    Line { text: isolated(coin.entry.title), style: "bold", font_size: 40.0 },
    Line {
      text: "{coin.design.metal.title}  ·  {coin.entry.measures}",
      style: "",
      font_size: 31.0,
    },
  ]

  (these, those) = coin.entry.rate?.halves() else return lines
  rate = Line { text: "{these} {those}", style: "italic", font_size: 31.0 }
  if measure(rate) <= F64(widest_caption) - 2.0 * padding { return lines + [rate] }
  lines + [Line { ..rate, text: these }, Line { ..rate, text: those }]
}

fn needs_of(pen: CanvasRenderingContext2D, coin: Negative, caption: [Line]) -> Needs {
  var widest = 0.0
  for line in caption { widest = max(widest, width_of(pen, line)) }
  Needs {
    size: coin.design.size,
    caption_width: min((widest + 2.0 * padding).ceil().to_int_clamped(), widest_caption),
    caption_height: (caption.sum(line => line.font_size) * line_spacing + padding).ceil()
      .to_int_clamped(),
  }
}

fn width_of(pen: CanvasRenderingContext2D, line: Line) -> F64 {
  pen.font = "{line.style} {line.font_size}px {serif}"
  pen.measure_text(line.text).width
}

// A name can pile any number of marks on a letter, so each line's ink is kept to its own band.
fn paint_caption(pen: CanvasRenderingContext2D, caption: [Line], area: Area) {
  (x, room) = (F64(area.left) + F64(area.width) / 2.0, F64(area.width) - 2.0 * padding)
  var top = F64(area.top)
  for line in caption {
    pen.save()
    pen.begin_path()
    pen.rect(F64(area.left), top, F64(area.width), padding + line.font_size * line_spacing)
    pen.clip()
    font_size =
      (line.font_size * room / width_of(pen, line)).clamp(smallest_font_size, line.font_size)
    write(pen, line.text, "{line.style} {font_size}px", x, top + padding + line.font_size, room)
    pen.restore()
    top += line.font_size * line_spacing
  }
}
