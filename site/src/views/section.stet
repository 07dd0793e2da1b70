// A cut through the obverse, which shows how much of the relief has been worn away.
import ../rules/assay { Section }
import ../rules/sizing { magnification }
import ../rules/wear { Height }

const width = 360.0
const height = 120.0

// The drawing starts this far above the middle of the coin, and has this many Heights to a pixel.
const floor = 5000.0
const scale = 160.0

pub view SectionDrawing(section: Section) {
  <figure>
    <svg viewBox="0 0 {width} {height}" role="img" aria-label="A cut through the portrait">
      <path class="lost" d={skyline(section.fresh)}/>
      <path class="left" d={skyline(section.worn)}/>
    </svg>
    <figcaption>
      "A cut through the portrait, with its height stretched. "
      <span>{loss_in_words(section)}</span>
    </figcaption>
  </figure>
}

fn skyline(heights: [Height]) -> Text {
  var path = "M0 {height}"
  for column, level in heights {
    x = width * (F64(column) + 0.5) / F64(heights.size)
    y = height - max(F64(level) - floor, 0.0) / scale
    path.add(" L{x.to_fixed(1)} {y.to_fixed(1)}")
  }

  path + " L{width} {height}"
}

fn loss_in_words(section: Section) -> Text {
  var deepest = 0
  for column, level in section.fresh { deepest = max(deepest, Int(level) - section.worn[column]) }
  millimeters = F64(deepest) / 10_000.0 * magnification(section.size)
  if millimeters < 0.005 { return "Nothing to speak of has worn away here." }
  "The red has worn away, up to {millimeters.to_fixed(2)} mm deep."
}
