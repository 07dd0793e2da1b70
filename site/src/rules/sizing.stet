// A coin is engraved, struck, worn and lit as if it were of the standard size. Its own size scales
// that coin in every direction, so it only comes in where something is measured.
import ./grid { standard_millimeters_per_unit }

// Roughly how many millimeters it is across.
pub type CoinSize = Int where 12 <= it <= 45

pub const standard_size = 30
pub const largest_size = 45

// How many times as long, wide and thick it is as the standard coin.
pub fn magnification(size: CoinSize) -> F64 { F64(size) / F64(standard_size) }

pub fn millimeters_per_unit(size: CoinSize) -> F64 {
  standard_millimeters_per_unit * magnification(size)
}

expect millimeters_per_unit(30) == 16.5 and millimeters_per_unit(45) == 24.75
