// A lit face is painted as a flat picture. So that its relief still stands up when it's tilted,
// this shifts each point by its height, and lets high ground hide what's behind it.
import shading { Vec3 }
import ./edge { half_thickness }

// A color, packed with red in its low byte and alpha in its high one, and a height in coin units.
pub data Dot { color: u32, height: F32 }

// What's outside the outline is shifted as the foot of the coin's rounded edge is.
const lowest: F32 = 0.036

// `to_eye` is in the face's own frame.
pub fn seen_from(to_eye: Vec3, dots: [Dot], size: Int) -> List<Dot> {
  // This is how many cells a point leans away from the eye for each unit of its height.
  lean = to_eye.xy() * (-F32(size) / 2.0 / max(to_eye.z, 0.35))
  leaned_rows(leaned_rows(dots, size, lean.x), size, lean.y)
}

// Each row of `dots` becomes a column of the result, so doing this twice shifts both ways.
fn leaned_rows(dots: [Dot], size: Int, lean: F32) -> List<Dot> {
  var leaned = List.filled(dots.size, Dot { color: 0, height: 0 })

  // A row is walked away from the eye, so that whatever is already in the picture hides the rest.
  (first, step) = if lean >= 0.0 { (0, 1) } else { (size - 1, -1) }
  for y in 0..size {
    row = dots[y * size..(y + 1) * size]
    var walked = 0, before = row[first], dot = row[first]
    var place_before: F32 = -2e6, place: F32 = -1e6
    for filling in 0..size {
      while place < F32(filling) and walked < size {
        before = dot
        place_before = place
        dot = row[first + step * walked]
        height = if dot.height > lowest { dot.height } else { lowest }
        place = F32(walked) + lean.abs() * (height - half_thickness)
        walked += 1
      }

      if before.color == 0 and dot.color == 0 { continue }
      fraction = (F32(filling) - place_before) / (place - place_before)
      leaned[(first + step * filling) * size + y] = between(before, dot, fraction)
    }
  }

  leaned
}

// This blends two of a color's bytes at a time.
inline fn between(from: Dot, to: Dot, fraction: F32) -> Dot {
  weight = u32((fraction * 256.0 + 0.5).to_int_clamped(0, 256))
  even = (from.color & 0xff00ff) *% (256 - weight) +% (to.color & 0xff00ff) *% weight
  odd = ((from.color >> 8) & 0xff00ff) *% (256 - weight) +% ((to.color >> 8) & 0xff00ff) *% weight
  Dot {
    color: ((even >> 8) & 0xff00ff) | (odd & 0xff00ff00),
    height: from.height + (to.height - from.height) * fraction,
  }
}
