// Strikes a blank between two dies, and clips it.
import json { Json }
import shading { noise, saturate, smoothstep, vec2 }
import ../engraving/die { Die }
import ./coin { Coin, Side }
import ./grid { mirrored, position_of }
import ./outline { Outline, Percent, Seed, Shape }
import ./wear { field_height }

// How far the dies miss the middle, in hundredths of a coin unit.
pub type Shift = Int where -30 <= it <= 30

// The shift is as it's seen on the obverse.
pub data Striking {
  shape: Shape = :hammered,
  seed: Seed = 7,
  right: Shift = 0,
  down: Shift = 0,
  clipping: Percent = 0,
}

pub Striking is Json

// A die's unit of height, as a coin's Height.
pub const relief_scale: F32 = 1650.0

// Beyond this, the die doesn't touch the blank, which stays thick and rough.
const die_radius: F32 = 0.895

pub fn Striking.outline(self) -> Outline { Outline(@shape, @seed).clipped(@clipping, @seed) }

// A light cut can miss a blank that's narrow there.
pub fn Striking.is_clipped(self) -> Bool { @outline() != Outline(@shape, @seed) }

pub fn strike(obverse: Die, reverse: Die, striking: Striking) -> Coin {
  require obverse.grid_size == reverse.grid_size

  grid_size = obverse.grid_size
  Edge { cover, thickness } = edge_of(striking, grid_size)
  Coin(
    grid_size,
    cover,
    impression(obverse, thickness, striking, :obverse),
    impression(reverse, mirrored(thickness, grid_size), striking, :reverse),
  )
}

// For each cell, how much of it the blank covers, and how much of its full thickness it has there.
data Edge { cover: List<u8>, thickness: List<F32> }

// The edge is well rounded where it was cast, and nearly sharp where it was cut.
fn edge_of(striking: Striking, grid_size: Int) -> Edge {
  (cast, cut) = (Outline(striking.shape, striking.seed), striking.outline())
  var edge = Edge {
    cover: List.filled(grid_size * grid_size, 255),
    thickness: List.filled(grid_size * grid_size, 1.0),
  }

  for y in 0..grid_size {
    for x in 0..grid_size {
      point = vec2(position_of(x, grid_size), position_of(y, grid_size))
      distance = point.length()
      if distance < 0.62 { continue }
      angle = F64(point.y.atan2(point.x))
      margin = F32(cut.radius_at(angle)) - distance
      cast_margin = F32(cast.radius_at(angle)) - distance
      cover = saturate(0.5 + margin * F32(grid_size) / 2.0)
      edge.cover[y * grid_size + x] = u8((cover * 255.0).to_int_clamped(0, 255))
      edge.thickness[y * grid_size + x] =
        shoulder(cast_margin / 0.035, 0.3) * shoulder(margin / 0.012, 0.1)
    }
  }

  edge
}

// Rises to 1 as `inward` does, from `drop` below that.
inline fn shoulder(inward: F32, drop: F32) -> F32 {
  outward = 1.0 - saturate(inward)
  1.0 - drop * outward * outward
}

// What's to the right on the obverse is to the left on the reverse. That goes for where the dies
// land, and for the blank's slight buckle, which is a hump on one side and a dip on the other.
fn impression(die: Die, thickness: [F32], striking: Striking, side: Side) -> List<F32> {
  grid_size = die.grid_size
  facing = if side == :obverse { 1 } else { -1 }
  (right, down) = (cells(facing * striking.right, grid_size), cells(striking.down, grid_size))
  luck = vec2(F32(striking.seed % 100) * 3.1, F32(striking.seed / 100) * 3.7)
  var surface = List.filled(grid_size * grid_size, F32(0))
  for y in 0..grid_size {
    for x in 0..grid_size {
      on_blank = vec2(F32(facing) * position_of(x, grid_size), position_of(y, grid_size))
      buckle = F32(facing) * 700.0 * (noise(on_blank * 2.2 + luck) - 0.5)
      level = F32(field_height) + buckle + relief_at(die, x - right, y - down)
      surface[y * grid_size + x] = level * thickness[y * grid_size + x]
    }
  }

  surface
}

// How far the die leaves the metal above the field, at a cell that may be off the die.
inline fn relief_at(die: Die, x: Int, y: Int) -> F32 {
  point = vec2(position_of(x, die.grid_size), position_of(y, die.grid_size))
  unstruck = smoothstep(die_radius - 0.012, die_radius + 0.02, point.length())
  if unstruck > 0.0 { return unstruck * (1500.0 + 900.0 * noise(point * 14.0)) }
  die.heights[y * die.grid_size + x] * relief_scale
}

fn cells(shift: Int, grid_size: Int) -> Int {
  (F64(shift * grid_size) / 200.0).round().to_int_clamped()
}
