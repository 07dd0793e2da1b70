// Weighs and measures a coin.
import ./coin { Coin }
import ./metal { Metal }
import ./outline { Outline, angle_of, direction_count }
import ./sizing { CoinSize, magnification, millimeters_per_unit }
import ./strike { Striking }
import ./wear { Height }

// `full_grams` is what it weighed before anyone had clipped or handled it.
pub data Assay { grams: F64, full_grams: F64, millimeters: F64 }

// The heights along one row of the obverse, as it was struck and as it is now. They're those of
// the standard coin, which `size` scales.
pub data Section { fresh: List<Height>, worn: List<Height>, size: CoinSize }

// `whole` is the coin as it left the mint, and `worn` is what's left of it.
pub fn assay(whole: Coin, worn: Coin, metal: Metal, striking: Striking, size: CoinSize) -> Assay {
  times = magnification(size)
  grams_per_volume = metal.density / 1000.0 * (times * times * times)
  Assay {
    grams: worn.volume() * grams_per_volume,
    full_grams: whole.volume() * grams_per_volume,
    millimeters: widest(striking.outline()) * millimeters_per_unit(size),
  }
}

// On a clipped coin, the two farthest points needn't be opposite each other.
fn widest(outline: Outline) -> F64 {
  points = List.filled_by(direction_count, direction => {
    (radius, angle) = (outline.radii[direction], angle_of(direction))
    (radius * angle.cos(), radius * angle.sin())
  })

  var squared = 0.0
  for index, (x, y) in points {
    for (other_x, other_y) in points[..index] {
      squared = max(squared, (x - other_x) * (x - other_x) + (y - other_y) * (y - other_y))
    }
  }

  squared.sqrt()
}

pub fn Assay.percent_short(self) -> F64 { 100.0 * (1.0 - @grams / @full_grams) }

// The cut is at the level of the portrait's ear, wherever the dies have put that.
pub fn section(fresh: Coin, worn: Coin, striking: Striking, size: CoinSize) -> Section {
  start = fresh.grid_size * (100 + striking.down) / 200 * fresh.grid_size
  Section {
    fresh: fresh.obverse.heights[start..start + fresh.grid_size],
    worn: worn.obverse.heights[start..start + fresh.grid_size],
    size,
  }
}
