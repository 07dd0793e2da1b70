// The way that hair lies, given by a few guide lines that run from its roots to its tips.
import math { tau }
import shading { Vec2, direction, vec2 }
import ./curves { lines_of, stations }
import ./die { Die }
import ./patch { Node }

const stations_per_guide = 33

pub type Flow { guides: List<List<Vec2>> } where guides.size >= 2

pub fn Flow.new(drawing: Str) -> Flow {
  Flow {
    guides: lines_of(drawing)
      .map(line => stations(line, stations_per_guide).map(station => station.at)),
  }
}

// `across` runs from 0 at the first guide to 1 at the last, and `along` from the roots to the tips.
pub fn Flow.point(self, across: F32, along: F32) -> Vec2 {
  (guide, between) = step_and_fraction(across, @guides.size)
  (station, past) = step_and_fraction(along, stations_per_guide)
  (near, far) = (@guides[guide], @guides[guide + 1])
  near[station].mix(near[station + 1], past).mix(far[station].mix(far[station + 1], past), between)
}

fn step_and_fraction(progress: F32, count: Int) -> (Int, F32) {
  place = progress * F32(count - 1)
  step = place.to_int_clamped(0, count - 2)
  (step, place - F32(step))
}

// A number from -0.5 to 0.5 that looks random, so that no two locks are quite alike.
fn jitter(row: Int, column: Int) -> F32 { shading.random(row * 101 + column) - 0.5 }

// Long strands from the roots to the tips, which wave together by `wave`.
pub fn Flow.comb(self, edit die: Die, count: Int, radius: F32, wave: F32, waves: F32 = 2.5) {
  for strand in 0..count {
    across = F32(strand) / F32(count - 1)
    length = 0.96 + 0.1 * jitter(0, strand)
    nodes = List.filled_by(40, step => {
      along = F32(step) / 39.0
      sway = wave * min(1.0, 3.0 * along) * (F32(tau) * waves * along + 2.0 * across).sin()
      taper = min(1.0, min(0.55 + 3.0 * along, 0.3 + 5.0 * (1.0 - along)))
      Node { at: @point(across + sway, along * length), radius: radius * taper }
    })

    die.stroke(nodes, 0.5, :over(0.45 + 0.5 * jitter(1, strand)))
  }
}

// Rows of short, pointed locks. The tips go down first, so that each row overlaps the next.
pub fn Flow.tousle(self, edit die: Die, rows: [Int], radius: F32) {
  length = 1.55 / F32(rows.size)
  for row, count in reverse rows {
    start = (1.0 - length) * F32(row) / F32(rows.size - 1)
    for lock in 0..count {
      across = (F32(lock) + 0.5 + 0.4 * jitter(row, lock)) / F32(count)
      lean: F32 = if row % 2 == 0 { 0.7 } else { -0.5 }
      curl = (lean + jitter(lock, row)) / F32(count)
      nodes = List.filled_by(13, step => {
        t = F32(step) / 12.0
        Node {
          at: @point(
            across + curl * (t * t - 0.4),
            start + length * (t + 0.2 * jitter(row + 7, lock)),
          ),
          radius: radius * (0.2 + 3.2 * t * (1.0 - t)),
        }
      })

      die.stroke(nodes, 0.5, :over(0.45))
      die.stroke(nodes.map(node => Node { ..node, radius: node.radius * 0.3 }), 0.55, :cut)
    }
  }
}

// Rows of tight curls.
pub fn Flow.curl(self, edit die: Die, rows: [Int], radius: F32) {
  for row, count in reverse rows {
    for lock in 0..count {
      across = (F32(lock) + 0.5 + 0.25 * jitter(row, lock)) / F32(count)
      along = (F32(row) + 0.65 + 0.25 * jitter(lock, row)) / F32(rows.size)
      add_curl(edit die, @point(across, along), radius, F32(tau) * jitter(row + 7, lock))
    }
  }
}

fn add_curl(edit die: Die, middle: Vec2, radius: F32, turn: F32) {
  die.bead(middle, radius, fullness: 0.34, blend: :over(0.3))
  spiral = List.filled_by(20, step => {
    t = F32(step) / 19.0
    Node {
      at: middle + direction(turn + 7.5 * t) * (radius * (0.1 + 0.75 * t)),
      radius: radius * (0.2 - 0.08 * t),
    }
  })

  die.stroke(spiral, 0.8, :cut)
}
