fn spike(size: Int) -> List<F32> {
  List.filled_by(size * size, cell => if cell == size * size / 2 { F32(81) } else { 0.0 })
}

test "a spike spreads into a tent, which holds as much as it did" {
  spread = blurred(spike(5), 5, 1.0)
  weights = [1.0, 2.0, 3.0, 2.0, 1.0]
  for cell, value in spread {
    expect F64(value).is_near(weights[cell / 5] * weights[cell % 5], 0.001)
  }
}

test "a radius that isn't whole loses nothing either" {
  expect F64(blurred(spike(15), 15, 2.4).sum()).is_near(81.0, 0.001)
}

test "a radius of 0 changes nothing" { expect blurred(spike(3), 3, 0.0) == spike(3) }
