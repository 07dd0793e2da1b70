test "every blank fits on the grid, and has room for the whole design" (shape: Shape, seed: Seed) {
  expect Outline(shape, seed).radii.all(radius => 0.87 < radius < 0.98)
}

test "a coin that isn't clipped is whole" (shape: Shape, seed: Seed) {
  expect Outline(shape, seed).clipped(0, seed) == Outline(shape, seed)
}

test "more clipping takes more, and puts nothing back" (
  shape: Shape,
  seed: Seed,
  a: Percent,
  b: Percent,
) {
  lighter = Outline(shape, seed).clipped(min(a, b), seed).radii
  heavier = Outline(shape, seed).clipped(max(a, b), seed).radii
  for direction in 0..direction_count { expect heavier[direction] <= lighter[direction] }
  if (a - b).abs() >= 20 { expect heavier.sum() < lighter.sum() }
}

test "the shears never reach the portrait" (shape: Shape, seed: Seed) {
  expect Outline(shape, seed).clipped(100, seed).radii.all(radius => radius > 0.68)
}

test "the radius is read between directions, and at angles below zero" {
  outline = Outline { radii: List.filled_by(direction_count, direction => F64(direction)) }
  expect outline.radius_at(angle_of(10) + angle_of(1) / 4.0).is_near(10.25, 1e-6)
  expect outline.radius_at(-pi / 2.0).is_near(540.0, 1e-6)
}
