// A lit face is painted as a flat picture. So that its relief still stands up when it's tilted,
// this shifts each point by its height, and lets high ground hide what's behind it.
import shading { Vec2, Vec3, vec2 }
import ./edge { half_thickness }

// A color, packed with red in its low byte and alpha in its high one, and a height in coin units.
pub data Dot { color: u32, height: F32 }

inline fn is_opaque(color: u32) -> Bool { color >> 24 == 255 }

// What's outside the outline is shifted as the foot of the coin's rounded edge is.
const lowest: F32 = 0.036

// `to_eye` is in the face's own frame.
pub fn seen_from(to_eye: Vec3, dots: [Dot], size: Int) -> List<Dot> {
  // This is how many cells a point leans away from the eye for each unit of its height.
  lean = to_eye.xy() * (-F32(size) / 2.0 / max(to_eye.z, 0.35))
  var seen = leaned_rows(leaned_rows(dots, size, lean.x), size, lean.y)

  // Leaning stretches the outline's soft border up any wall that stands there, as where the shears
  // have cut the portrait. So a dot stays soft only if that border is all that's behind it.
  for cell, edit dot in seen {
    if dot.color == 0 or is_opaque(dot.color) { continue }
    behind = color_behind(cell, dot.height, lean, dots, size)
    if behind == 0 or is_opaque(behind) { dot.color = behind }
  }

  seen
}

// Follows the line of sight through a cell down from `top`, and gives the first opaque color that
// it meets, or else the most nearly opaque.
fn color_behind(cell: Int, top: F32, lean: Vec2, dots: [Dot], size: Int) -> u32 {
  middle = vec2(F32(cell % size) + 0.5, F32(cell / size) + 0.5)
  steps = (lean.length() * (top - lowest)).to_int_clamped() + 1
  var color: u32 = 0
  for step in reverse 0..=steps {
    level = lowest + (top - lowest) * F32(step) / F32(steps)
    place = middle - lean * (level - half_thickness)
    (x, y) = (place.x.floor().to_int_clamped(), place.y.floor().to_int_clamped())
    if not (0 <= x < size and 0 <= y < size) { continue }
    dot = dots[y * size + x]
    if max(dot.height, lowest) >= level { color = max(color, dot.color) }
    if is_opaque(color) { break }
  }

  color
}

// Each row of `dots` becomes a column of the result, so doing this twice shifts both ways.
fn leaned_rows(dots: [Dot], size: Int, lean: F32) -> List<Dot> {
  var leaned = List.filled(dots.size, Dot { color: 0, height: 0 })

  // A row is walked away from the eye, so that whatever is already in the picture hides the rest.
  (first, step) = if lean >= 0.0 { (0, 1) } else { (size - 1, -1) }
  for y in 0..size {
    row = dots[y * size..(y + 1) * size]
    var walked = 0, before = row[first], dot = row[first]
    var place_before: F32 = -2e6, place: F32 = -1e6
    for filling in 0..size {
      while place < F32(filling) and walked < size {
        before = dot
        place_before = place
        dot = row[first + step * walked]
        dot.height = if dot.height > lowest { dot.height } else { lowest }
        place = F32(walked) + lean.abs() * (dot.height - half_thickness)
        walked += 1
      }

      if before.color == 0 and dot.color == 0 { continue }
      fraction = (F32(filling) - place_before) / (place - place_before)
      leaned[(first + step * filling) * size + y] = between(before, dot, fraction)
    }
  }

  leaned
}

// This blends two of a color's bytes at a time.
inline fn between(from: Dot, to: Dot, fraction: F32) -> Dot {
  weight = u32((fraction * 256.0 + 0.5).to_int_clamped(0, 256))
  even = (from.color & 0xff00ff) *% (256 - weight) +% (to.color & 0xff00ff) *% weight
  odd = ((from.color >> 8) & 0xff00ff) *% (256 - weight) +% ((to.color >> 8) & 0xff00ff) *% weight
  Dot {
    color: ((even >> 8) & 0xff00ff) | (odd & 0xff00ff00),
    height: from.height + (to.height - from.height) * fraction,
  }
}
