// Works out what each point of a face is like: which way it slopes, and how polished, tarnished or
// crusted it is.
import shading { Vec3, saturate, smoothstep, vec3 }
import ../rules/age { Age }
import ../rules/blur { blurred }
import ../rules/coin { Face }
import ../rules/metal { Metal }
import ../rules/strike { relief_scale }
import ./grain { Grain }

// `height` is in coin units, and those after it run from 0 to 1.
pub data Spot {
  normal: Vec3 = vec3(0, 0, 1),
  height: F32 = 0.0,
  cover: F32 = 0.0,
  hollowness: F32 = 0.0,
  polish: F32 = 0.0,
  tarnish: F32 = 0.0,
  crust: F32 = 0.0,
}

// A Height in coin units.
pub const height_unit: F32 = 0.01 / relief_scale

// How far each kind of aging has gone, on the whole coin.
pub data Aging { staining: F32, crusting: F32, scuffing: F32 }

pub fn aging_of(metal: Metal, age: Age) -> Aging {
  (handled, buried) = (F32(age.handled), F32(age.buried))
  Aging {
    staining: metal.tarnishing
      * (1.15 * handled / (handled + 110.0) + 0.8 * buried / (buried + 250.0)),
    crusting: metal.tarnishing * (buried / 500.0).sqrt(),
    scuffing: handled / (handled + 60.0),
  }
}

// `fresh` is the face as it was struck, and `worn` is the same one now.
pub fn finish(fresh: Face, worn: Face, grid_size: Int, grain: [Grain], aging: Aging) -> List<Spot> {
  // What's lit is the worn surface and its outline. No tarnish, crust or scratch adds to either.
  claim result.size == grid_size * grid_size
  claim every cell, spot in result {
    if worn.cover[cell] == 0 {
      identical(spot.cover, 0.0)
    } else {
      identical(spot.height, F32(worn.heights[cell]) * height_unit)
        and identical(spot.cover, F32(worn.cover[cell]) / 255.0)
    }
  }

  heights = worn.heights.map(height => F32(height))
  nearby = blurred(heights, grid_size, 0.011 * F32(grid_size) / 2.0)
  var spots = List.filled_by(grid_size * grid_size, cell => {
    if worn.cover[cell] == 0 { return Spot {} }
    struck = F32(fresh.heights[cell])
    hollowness = hollowness_of(nearby[cell] - heights[cell], F32(worn.surroundings[cell]) - struck)
    polish = smoothstep(0.0, 260.0, struck - heights[cell])
    Spot {
      height: heights[cell] * height_unit,
      cover: F32(worn.cover[cell]) / 255.0,
      hollowness,
      polish,
      tarnish: aging.tarnish(hollowness, polish, grain[cell]),
      crust: aging.crust(hollowness, polish, grain[cell]),
    }
  })

  add_normals(edit spots, grid_size, grain, aging)
  spots
}

// A point is in a hollow if it's below what's right beside it, or below the wider ground around it.
inline fn hollowness_of(below_near: F32, below_far: F32) -> F32 {
  depth = max(below_near, 0.0) / 450.0 + max(below_far, 0.0) / 1500.0
  depth / (1.0 + depth)
}

// Tarnish spreads a thin film everywhere, gathers in hollows, and is rubbed from whatever wears.
pub inline fn Aging.tarnish(self, hollowness: F32, polish: F32, marks: Grain) -> F32 {
  film = 0.4 + 0.6 * marks.blotch + 0.22 * marks.speckle
  saturate(@staining * ((film + 1.5 * hollowness) * (1.0 - 0.85 * polish) + 0.3 * marks.scratch))
}

// A crust starts in hollows and in patches, and spreads from those.
pub inline fn Aging.crust(self, hollowness: F32, polish: F32, marks: Grain) -> F32 {
  foothold = 0.7 * hollowness + 0.9 * marks.blotch + 0.4 * marks.speckle - 0.25 * polish
  saturate(@crusting * 4.0) * smoothstep(0.0, 0.6, foothold + 0.6 * @crusting - 0.42)
    * (0.9 + 0.2 * marks.speckle)
}

// The light catches the grain as well as the relief, and less so where the metal is polished.
fn add_normals(edit spots: [Spot], grid_size: Int, grain: [Grain], aging: Aging) {
  claim spots.size == old spots.size
  claim every cell, spot in spots {
    identical(spot, Spot { ..(old spots)[cell], normal: spot.normal })
  }

  skin = List.filled_by(spots.size, cell => {
    roughness = 0.22 - 0.14 * spots[cell].polish + 0.6 * spots[cell].crust + 0.5 * aging.crusting
    bumps = roughness * grain[cell].speckle - aging.scuffing * grain[cell].scratch
    spots[cell].height + 0.0009 * bumps
  })

  per_width = 0.8 * F32(grid_size) / 4.0
  for cell in grid_size..spots.size - grid_size {
    if spots[cell].cover == 0.0 { continue }
    across = (skin[cell + 1] - skin[cell - 1]) * per_width
    down = (skin[cell + grid_size] - skin[cell - grid_size]) * per_width
    spots[cell].normal =
      vec3(-across.clamp(-2.0, 2.0), -down.clamp(-2.0, 2.0), 1.0).normalize_or_zero()
  }
}
