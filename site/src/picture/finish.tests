import ../engraving/die { Die }
import ../rules/strike { Striking, strike }

const grid_size = 200

// A block with a furrow down its middle, where x is 100.
fn finished(metal: Metal, age: Age) -> List<Spot> {
  var die = Die(grid_size)
  die.plate("-20,-20! 20,-20! 20,20! -20,20! z", 4)
  die.groove("0.5,-30 0.5,30", [2], fullness: 1.8)
  fresh = strike(die, die, Striking {})
  plain = List.filled(grid_size * grid_size, Grain { blotch: 0, speckle: 0, scratch: 0 })
  finish(fresh.obverse, fresh.worn(age.handled).obverse, grid_size, plain, aging_of(metal, age))
}

const top = 100 * grid_size + 105
const furrow = 100 * grid_size + 100
const open_field = 100 * grid_size + 160

test "a new coin is clean all over" (metal: Metal) {
  expect finished(metal, Age {})
    .all(spot => spot.polish == 0.0 and spot.tarnish == 0.0 and spot.crust == 0.0)
}

test "handling polishes the high points while tarnish gathers in the hollows" (metal: Metal) {
  spots = finished(metal, Age { handled: 300 })
  expect spots[top].polish == 1.0
    and spots[furrow].polish == 0.0
    and spots[open_field].polish == 0.0
  expect spots[top].tarnish < spots[open_field].tarnish < spots[furrow].tarnish
}

test "the ground grows a crust in the hollows first, and polishes nothing" {
  spots = finished(:bronze, Age { buried: 150 })
  expect spots[furrow].crust > 0.5 and spots[top].crust == 0.0
  expect spots.all(spot => spot.polish == 0.0)
}

test "the block's sides face outward" {
  spots = finished(:gold, Age {})
  expect spots[100 * grid_size + 80].normal.x < -0.5 and spots[119 * grid_size + 110].normal.y > 0.5
}
