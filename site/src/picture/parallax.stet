// A lit face is painted as a flat picture. So that its relief still stands up when it's tilted,
// this shifts each point by its height, and lets high ground hide what's behind it.
import shading { Vec2, Vec3, vec2 }
import ./edge { half_thickness }

// A color, packed with red in its low byte and alpha in its high one, and a height in coin units.
pub data Dot { color: u32, height: F32 }

inline fn is_opaque(color: u32) -> Bool { color >> 24 == 255 }

// Alpha is the high byte, so the greater number is the more opaque color.
inline fn more_opaque(one: u32, other: u32) -> u32 { max(one, other) }

// The height of the foot of the coin's rounded edge.
const lowest: F32 = 0.036

// What's outside the outline has no height, so it's shifted as the foot beside it is.
inline fn Dot.standing_height(self) -> F32 {
  if @height > lowest { @height } else { lowest }
}

// The shift would grow without limit as a face turns edge on. So it stops growing at about 70
// degrees, whose cosine this is, and beyond that the relief is drawn lower than it is.
const steepest_view: F32 = 0.35

// A row's walk starts this far before its first cell. That's further than any dot can lean, so the
// cells up to the first dot are blended almost wholly from that dot.
const far_before_row: F32 = -1e6

// `to_eye` is in the face's own frame.
pub fn seen_from(to_eye: Vec3, dots: [Dot], grid_size: Int) -> List<Dot> {
  // This is how many cells a point leans away from the eye for each unit of its height.
  lean = to_eye.xy() * (-F32(grid_size) / 2.0 / max(to_eye.z, steepest_view))
  var seen = leaned_rows(leaned_rows(dots, grid_size, lean.x), grid_size, lean.y)

  // Leaning stretches the outline's soft border up any wall that stands there, as where the shears
  // have cut the portrait. So a dot stays soft only if that border is all that's behind it.
  for cell, edit dot in seen {
    if dot.color == 0 or is_opaque(dot.color) { continue }
    behind = color_behind(cell, dot.height, lean, dots, grid_size)
    if behind == 0 or is_opaque(behind) { dot.color = behind }
  }

  seen
}

// Follows the line of sight through a cell down from `top`, and gives the first opaque color that
// it meets, or else the most nearly opaque.
fn color_behind(cell: Int, top: F32, lean: Vec2, dots: [Dot], grid_size: Int) -> u32 {
  middle = vec2(F32(cell % grid_size) + 0.5, F32(cell / grid_size) + 0.5)
  steps = (lean.length() * (top - lowest)).to_int_clamped() + 1
  var color: u32 = 0
  for step in reverse 0..=steps {
    level = lowest + (top - lowest) * F32(step) / F32(steps)
    place = middle - lean * (level - half_thickness)
    (x, y) = (place.x.floor().to_int_clamped(), place.y.floor().to_int_clamped())
    if not (0 <= x < grid_size and 0 <= y < grid_size) { continue }
    dot = dots[y * grid_size + x]
    if dot.standing_height() >= level { color = more_opaque(color, dot.color) }
    if is_opaque(color) { break }
  }

  color
}

// Each row of `dots` becomes a column of the result, so doing this twice shifts both ways.
fn leaned_rows(dots: [Dot], grid_size: Int, lean: F32) -> List<Dot> {
  var leaned = List.filled(dots.size, Dot { color: 0, height: 0 })

  // A row is walked away from the eye, so that whatever is already in the picture hides the rest.
  (first, step) = if lean >= 0.0 { (0, 1) } else { (grid_size - 1, -1) }
  for y in 0..grid_size {
    row = dots[y * grid_size..(y + 1) * grid_size]
    var walked = 0, before = row[first], dot = row[first]
    var place_before = far_before_row, place = far_before_row
    for filling in 0..grid_size {
      // This finds the two neighbors that land on either side of the cell that's being filled.
      while place < F32(filling) and walked < grid_size {
        before = dot
        place_before = place
        dot = row[first + step * walked]
        dot.height = dot.standing_height()
        place = F32(walked) + lean.abs() * (dot.height - half_thickness)
        walked += 1
      }

      if before.color == 0 and dot.color == 0 { continue }
      fraction = (F32(filling) - place_before) / (place - place_before)
      leaned[(first + step * filling) * grid_size + y] = between(before, dot, fraction)
    }
  }

  leaned
}

// This blends two of a color's bytes at a time.
inline fn between(from: Dot, to: Dot, fraction: F32) -> Dot {
  weight = u32((fraction * 256.0 + 0.5).to_int_clamped(0, 256))
  even = (from.color & 0xff00ff) *% (256 - weight) +% (to.color & 0xff00ff) *% weight
  odd = ((from.color >> 8) & 0xff00ff) *% (256 - weight) +% ((to.color >> 8) & 0xff00ff) *% weight
  Dot {
    color: ((even >> 8) & 0xff00ff) | (odd & 0xff00ff00),
    height: from.height + (to.height - from.height) * fraction,
  }
}
