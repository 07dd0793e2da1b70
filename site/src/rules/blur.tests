fn spike(grid_size: Int) -> List<F32> {
  List.filled_by(grid_size * grid_size, cell => if cell == grid_size * grid_size / 2 {
    F32(81)
  } else {
    0.0
  })
}

test "a spike spreads into a tent, which holds as much as it did" {
  spread = blurred(spike(5), 5, 1.0)
  weights = [1.0, 2.0, 3.0, 2.0, 1.0]
  for cell, value in spread {
    expect F64(value).is_near(weights[cell / 5] * weights[cell % 5], 0.001)
  }
}

test "a radius that isn't whole loses nothing either" {
  expect F64(blurred(spike(15), 15, 2.4).sum()).is_near(81.0, 0.001)
}

test "a radius of 0 changes nothing" { expect blurred(spike(3), 3, 0.0) == spike(3) }

// One box filter, summed the slow way. A cell counts by how much of it is within the radius.
fn boxed(cells: [F64], grid_size: Int, radius: F64) -> List<F64> {
  List.filled_by(cells.size, cell => {
    var total = 0.0
    for other, value in cells {
      across = (radius + 1.0 - F64((other % grid_size - cell % grid_size).abs())).clamp(0.0, 1.0)
      down = (radius + 1.0 - F64((other / grid_size - cell / grid_size).abs())).clamp(0.0, 1.0)
      total += value * across * down
    }

    total / (2.0 * radius + 1.0).powi(2)
  })
}

type Tenths = Int where 0 <= it <= 80

test "it agrees with plain sums, at the edges too" (levels: [u8; 36], tenths: Tenths) {
  radius = F64(tenths) / 10.0
  plain = boxed(boxed(levels.map(level => F64(level)), 6, radius), 6, radius)
  for cell, value in blurred(levels.map(level => F32(level)), 6, F32(radius)) {
    expect F64(value).is_near(plain[cell], 0.001)
  }
}
