const size = 100

// A square slab 1.8 mm thick, with a stud on the obverse, and its top left quarter cut away.
fn notched_slab() -> Coin {
  cover = List.filled_by(size * size, cell => if cell / size < 50 and cell % size < 50 {
    u8(0)
  } else {
    255
  })

  field = List.filled(size * size, F32(9000))
  var studded = copy field
  studded[at(75, 75)] = 19_000.0
  Coin(size, cover, studded, field)
}

fn at(x: Int, y: Int) -> Int { y * size + x }

test "a notch at the top left of the obverse is at the top right of the reverse" {
  coin = notched_slab()
  corners = [at(0, 0), at(99, 0), at(0, 99), at(99, 99)]
  expect corners.map(cell => coin.face(:obverse).heights[cell]) == [0, 9000, 9000, 9000]
  expect corners.map(cell => coin.face(:reverse).heights[cell]) == [9000, 0, 9000, 9000]
}

test "the volume is that of three quarters of a slab, and the stud" {
  expect notched_slab().volume().is_near(33.0 * 33.0 * 1.8 * 0.75 + 0.33 * 0.33, 0.001)
}

test "a stud wears first, then the edge, and the field beside the stud is spared" {
  lightly = notched_slab().worn(1).obverse.heights
  expect lightly[at(75, 75)] < 19_000 and lightly[at(75, 99)] == 9000
  heavily = notched_slab().worn(500).obverse.heights
  expect heavily[at(75, 99)] < 9000 and heavily[at(76, 75)] == 9000
}
