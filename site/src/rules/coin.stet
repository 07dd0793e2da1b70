// A coin is two raised surfaces, back to back. Only this file can make or change one, so whatever
// the page draws has kept the claims that are here.
import ./blur { blurred }
import ./grid { GridSize, mirrored }
import ./wear { Handling, Height, exposure, worn_height }

pub table Side | title: Str {
  obverse      | "Obverse"
  reverse      | "Reverse"
}

// A point is sheltered by what's within about this distance, in coin units.
const shelter_radius: F32 = 0.05

// One side, as it's seen by someone who's looking at that side.
pub type Face {
  // How much of each cell is inside the outline, from 0 to 255.
  pub readonly cover: List<u8>,
  pub readonly heights: List<Height>,

  // The average height around each cell, when it was struck.
  pub readonly surroundings: List<Height>,
}
  claim @heights.size == @cover.size and @surroundings.size == @cover.size
  // There's metal everywhere inside the outline, and nowhere outside it.
  claim every cell in 0..@cover.size { (@heights[cell] > 0) == (@cover[cell] > 0) }

pub type Coin {
  pub readonly grid_size: GridSize,
  pub readonly obverse: Face,
  pub readonly reverse: Face,
}
  claim @obverse.cover.size == @grid_size * @grid_size
    and @reverse.cover.size == @grid_size * @grid_size
  // Both faces share one outline, mirrored.
  claim every y in 0..@grid_size {
    every x in 0..@grid_size {
      @reverse.cover[y * @grid_size + x] == @obverse.cover[y * @grid_size + @grid_size - 1 - x]
    }
  }

// Cuts two surfaces to one outline, which is given as it's seen from the obverse.
pub fn Coin.new(grid_size: GridSize, cover: [u8], obverse: [F32], reverse: [F32]) -> Coin {
  require cover.size == grid_size * grid_size,
    obverse.size == cover.size,
    reverse.size == cover.size
  claim result.grid_size == grid_size and result.obverse.cover == cover

  Coin {
    grid_size,
    obverse: cut_face(grid_size, cover, obverse),
    reverse: cut_face(grid_size, mirrored(cover, grid_size), reverse),
  }
}

fn cut_face(grid_size: GridSize, cover: [u8], surface: [F32]) -> Face {
  require surface.size == cover.size
  claim result.cover == cover

  heights = List.filled_by(cover.size, cell => if cover[cell] > 0 {
    max(to_height(surface[cell]), 1)
  } else {
    0
  })

  averages =
    blurred(heights.map(height => F32(height)), grid_size, shelter_radius * F32(grid_size) / 2.0)
  Face { cover, heights, surroundings: averages.map(to_height) }
}

inline fn to_height(level: F32) -> Height { u16(level.to_int_clamped(0, 65535)) }

pub fn Coin.face(self, side: Side) -> read Face {
  if side == :obverse { @obverse } else { @reverse }
}

// The coin after it has been handled.
pub fn Coin.worn(self, handling: Handling) -> Coin {
  claim result.grid_size == @grid_size
  claim is_worn_from(result.obverse, @obverse, handling)
  claim is_worn_from(result.reverse, @reverse, handling)

  // Nothing on either side has risen.
  claim every cell, height in result.obverse.heights { height <= @obverse.heights[cell] }
  claim every cell, height in result.reverse.heights { height <= @reverse.heights[cell] }

  Coin { grid_size: @grid_size, obverse: @obverse.worn(handling), reverse: @reverse.worn(handling) }
}

// More handling brings no metal back, at any point of either side.
pub proof fn handling_only_lowers(
  coin: Coin,
  side: Side,
  cell: Int,
  sooner: Handling,
  later: Handling,
) {
  require 0 <= cell < coin.grid_size * coin.grid_size, sooner <= later
  claim coin.worn(later).face(side).heights[cell] <= coin.worn(sooner).face(side).heights[cell]

  spec face = coin.face(side)
  wear.wear_only_deepens(face.heights[cell], face.surroundings[cell], sooner, later)
}

// Of any two points of a side, the more exposed has lost at least as much.
pub proof fn exposed_points_go_first(
  coin: Coin,
  side: Side,
  one: Int,
  other: Int,
  handling: Handling,
) {
  require 0 <= one < coin.grid_size * coin.grid_size, 0 <= other < coin.grid_size * coin.grid_size

  spec (fresh, around) = (coin.face(side).heights, coin.face(side).surroundings)
  spec worn = coin.worn(handling).face(side).heights
  claim if exposure(fresh[one], around[one]) >= exposure(fresh[other], around[other]) {
    fresh[one] - worn[one] >= fresh[other] - worn[other]
  }

  wear.high_points_go_first(fresh[one], around[one], fresh[other], around[other], handling)
}

// The outline is the same, and every point has followed the rule in wear.stet.
spec fn is_worn_from(worn: Face, fresh: Face, handling: Handling) -> Bool {
  worn.cover == fresh.cover and every cell, height in worn.heights {
    height == worn_height(fresh.heights[cell], fresh.surroundings[cell], handling)
  }
}

fn Face.worn(self, handling: Handling) -> Face {
  claim is_worn_from(result, self, handling)

  heights = List.filled_by(
    @heights.size,
    cell => worn_height(@heights[cell], @surroundings[cell], handling),
  )
  Face { cover: @cover, heights, surroundings: @surroundings }
}

// In cubic millimeters, at the standard size.
pub fn Coin.volume(self) -> F64 {
  cell_width = 2.0 * grid.standard_millimeters_per_unit / F64(@grid_size)
  total = @obverse.heights.sum(height => Int(height)) + @reverse.heights.sum(height => Int(height))
  F64(total) / 10_000.0 * cell_width * cell_width
}
