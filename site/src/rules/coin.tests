import random

const grid_size = 100

// A square slab 1.8 mm thick, with a stud on the obverse, and its top left quarter cut away.
fn notched_slab() -> Coin {
  cover = List.filled_by(
    grid_size * grid_size,
    cell => if cell / grid_size < 50 and cell % grid_size < 50 { u8(0) } else { 255 },
  )

  field = List.filled(grid_size * grid_size, F32(9000))
  var studded = copy field
  studded[at(75, 75)] = 19_000.0
  Coin(grid_size, cover, studded, field)
}

fn at(x: Int, y: Int) -> Int { y * grid_size + x }

test "a notch at the top left of the obverse is at the top right of the reverse" {
  coin = notched_slab()
  corners = [at(0, 0), at(99, 0), at(0, 99), at(99, 99)]
  expect corners.map(cell => coin.face(:obverse).heights[cell]) == [0, 9000, 9000, 9000]
  expect corners.map(cell => coin.face(:reverse).heights[cell]) == [9000, 0, 9000, 9000]
}

test "the volume is that of three quarters of a slab, and the stud" {
  expect notched_slab().volume().is_near(33.0 * 33.0 * 1.8 * 0.75 + 0.33 * 0.33, 0.001)
}

test "a stud wears first, then the edge, and the field beside the stud is spared" {
  lightly = notched_slab().worn(1).obverse.heights
  expect lightly[at(75, 75)] < 19_000 and lightly[at(75, 99)] == 9000
  heavily = notched_slab().worn(500).obverse.heights
  expect heavily[at(75, 99)] < 9000 and heavily[at(76, 75)] == 9000
}

// The shelter reaches a tenth of a unit, which is 10 cells here, and counts for less farther out.
test "a point's surroundings are the average of its own side's heights around it" (seed: u32) {
  set_time_limit(120s)
  var dice = random.new(seed)
  rough = Side.all.map(_ => List.filled_by(200 * 200, _ => F32(5000 + dice.below(15_000))))
  coin = Coin(200, List.filled(200 * 200, 255), rough[0], rough[1])
  for side in Side.all {
    (x, y) = (10 + dice.below(180), 10 + dice.below(180))
    var total = 0
    for down in -10..=10 {
      for across in -10..=10 {
        height = coin.face(side).heights[(y + down) * 200 + x + across]
        total += Int(height) * (11 - down.abs()) * (11 - across.abs())
      }
    }

    expect (total / (121 * 121) - coin.face(side).surroundings[y * 200 + x]).abs() <= 1
  }
}
