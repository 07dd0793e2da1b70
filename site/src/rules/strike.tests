const grid_size = 100

// Both dies have only a bead in the middle.
fn struck(striking: Striking) -> Coin {
  var die = Die(grid_size)
  die.bead(vec2(1, 1), 5, fullness: 1)
  strike(die, die, striking)
}

fn peak(coin: Coin, side: Side) -> (Int, Int) {
  heights = coin.face(side).heights
  cell = heights.find(heights.max() else 0) else 0
  (cell % grid_size, cell / grid_size)
}

test "a true strike puts the design in the middle of both faces" {
  coin = struck(Striking {})
  expect peak(coin, :obverse) == (50, 50) and peak(coin, :reverse) == (50, 50)
}

test "a strike that's off to the right of the obverse is off to the left of the reverse" {
  coin = struck(Striking { right: 20, down: -10 })
  expect peak(coin, :obverse) == (60, 45) and peak(coin, :reverse) == (40, 45)
}

test "shifting the dies doesn't move the outline" (right: Shift, down: Shift) {
  expect struck(Striking { right, down }).obverse.cover == struck(Striking {}).obverse.cover
}

test "the obverse has metal just where its outline says" (striking: Striking) {
  (coin, edge) = (struck(striking), striking.outline())
  for cell, height in coin.obverse.heights {
    (x, y) = (F64(cell % grid_size) / 50.0 - 0.99, F64(cell / grid_size) / 50.0 - 0.99)
    margin = edge.radius_at(y.atan2(x)) - x.hypot(y)
    if margin.abs() > 0.011 { expect (height > 0) == (margin > 0.0) }
  }
}

test "a round blank is about 30 mm across and 1.8 mm thick" {
  expect struck(Striking { shape: :round }).volume().is_near(3.1416 * 15.1 * 15.1 * 1.8, 25.0)
}

fn behind(cell: Int) -> Int {
  cell / grid_size * grid_size + grid_size - 1 - cell % grid_size
}

test "the shears thin both faces alike, at the same part of the blank" (striking: Striking) {
  (clipped, whole) = (struck(striking), struck(Striking { ..striking, clipping: 0 }))
  for cell, height in clipped.obverse.heights {
    if height == 0 { continue }
    front = F64(height) / F64(whole.obverse.heights[cell])
    back = F64(clipped.reverse.heights[behind(cell)]) / F64(whole.reverse.heights[behind(cell)])
    expect front.is_near(back, 0.001)
  }
}

test "a hump in one face is a dip in the other, so the blank is evenly thick" (seed: Seed) {
  coin = strike(Die(grid_size), Die(grid_size), Striking { seed })
  for y in 25..75 {
    for cell in y * grid_size + 25..y * grid_size + 75 {
      expect 17_998
        <= Int(coin.obverse.heights[cell]) + coin.reverse.heights[behind(cell)]
        <= 18_000
    }
  }
}
