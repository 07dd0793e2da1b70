import shading { vec3 }

const grid_size = 200

// A white block, 0.05 high, stands on a black field, from cell 90 to cell 109 each way.
fn block_seen_from(to_eye: Vec3) -> List<Dot> {
  dots = List.filled_by(grid_size * grid_size, cell => {
    if 90 <= cell % grid_size < 110 and 90 <= cell / grid_size < 110 {
      Dot { color: 0xffffffff, height: half_thickness + 0.05 }
    } else {
      Dot { color: 0xff000000, height: half_thickness }
    }
  })

  seen_from(to_eye, dots, grid_size)
}

// The first and the last of the columns and rows in which the block's top is seen.
fn top_seen_from(to_eye: Vec3) -> (Int, Int, Int, Int) {
  seen = block_seen_from(to_eye)
  white = List
    .filled_by(grid_size * grid_size, cell => cell)
    .filter(cell => seen[cell].color >= 0xfff00000)
  (first, last) = (white[0], white[white.size - 1])
  (first % grid_size, last % grid_size, first / grid_size, last / grid_size)
}

test "from straight above, nothing moves" {
  expect top_seen_from(vec3(0, 0, 1)) == (90, 109, 90, 109)
}

test "at 45 degrees, the top of a block leans away from the eye by its height" {
  expect top_seen_from(vec3(0.707, 0, 0.707)) == (85, 104, 90, 109)
  expect top_seen_from(vec3(0, -0.707, 0.707)) == (90, 109, 95, 114)
}

test "the near side of the block leaves no gap" {
  seen = block_seen_from(vec3(0.707, 0, 0.707))
  expect seen[100 * grid_size + 1..101 * grid_size - 1].all(dot => dot.color >> 24 == 255)
}

// A flat reverse is seen from very nearly straight above, since its half turn is rounded.
test "from straight above, a soft border stays as it is, however high it stands" {
  row = [u32(0), 0x40ffffff, 0xffffffff, 0xc0ffffff]
  dots = List.filled_by(16, cell => Dot { color: row[cell % 4], height: 0.1 })
  seen = seen_from(vec3(each(0.0, 2e-7, -2e-7), 0, 1), dots, 4)
  expect seen.map(dot => dot.color) == dots.map(dot => dot.color)
}

// A block stands alone, and its top is seen 16 cells further along the diagonal than its foot.
test "seen from a corner, a block has solid sides, and leaves no smear beside them" {
  dots = List.filled_by(grid_size * grid_size, cell => {
    is_block = 90 <= cell % grid_size < 110 and 90 <= cell / grid_size < 110
    if is_block {
      Dot { color: 0xffffffff, height: lowest + 0.16 }
    } else {
      Dot { color: 0, height: 0 }
    }
  })

  for cell, dot in seen_from(vec3(-0.577, -0.577, 0.577), dots, grid_size) {
    (x, y) = (cell % grid_size, cell / grid_size)
    if (x - y).abs() > 21 { expect dot.color == 0 }
    if (x - y).abs() < 19 and 90 <= min(x, y) and max(x, y) < 123 { expect is_opaque(dot.color) }
  }
}
