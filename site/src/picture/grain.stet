// The small, random marks that keep a surface from looking like plastic. They only tint and
// glint, and are no part of a coin's heights.
import math { tau }
import random
import shading { direction, noise, saturate, vec2 }
import ../engraving/patch { Node, stroked }
import ../rules/grid { position_of }

// Each of these runs from about -0.5 to 0.5, except `scratch`, which is 0 away from any scratch.
pub data Grain { blotch: F32, speckle: F32, scratch: F32 }

const scratch_count = 260

pub fn grain_of(grid_size: Int, seed: Int) -> List<Grain> {
  var grain = List.filled_by(grid_size * grid_size, cell => {
    point = vec2(
      position_of(cell % grid_size, grid_size) + F32(seed) * 5.0,
      position_of(cell / grid_size, grid_size),
    )
    Grain {
      blotch: 0.5 * noise(point * 4.3)
        + 0.3 * noise(point * 11.7)
        + 0.2 * noise(point * 31.0)
        - 0.5,
      speckle: 0.5 * noise(point * 67.0) + 0.5 * noise(point * 151.0) - 0.5,
      scratch: 0.0,
    }
  })

  var dice = random.new(seed)
  for _ in 0..scratch_count { add_scratch(edit grain, grid_size, edit dice) }
  grain
}

fn add_scratch(edit grain: [Grain], grid_size: Int, edit dice: random.Rng) {
  middle = vec2(F32(dice.float()) * 2.0 - 1.0, F32(dice.float()) * 2.0 - 1.0)
  half = direction(F32(dice.float() * tau)) * F32(0.006 + 0.16 * dice.float().powi(4))
  strength = F32(0.25 + 0.75 * dice.float().powi(2))
  nodes = [
    Node { at: middle - half, radius: 0.0005 },
    Node { at: middle, radius: 0.0025 },
    Node { at: middle + half, radius: 0.0005 },
  ]
  mark = stroked(nodes, grid_size)
  for y in mark.top..mark.bottom {
    for x in mark.left..mark.right {
      cover = saturate(0.3 + mark.depths[mark.cell(x, y)] * F32(grid_size) / 2.0)
      grain[y * grid_size + x].scratch += strength * cover
    }
  }
}
