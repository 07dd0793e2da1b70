// Smooths a square grid of numbers, which is stored row by row.

// Two box filters in each direction come close to a bell curve. `radius` is in cells, and needn't
// be whole, so a coin looks the same on a grid of any size. All that's outside the grid counts
// as 0.
pub fn blurred(cells: [F32], grid_size: Int, radius: F32) -> List<F32> {
  claim result.size == cells.size

  var smooth = cells.list(), scratch = List.filled(cells.size, F32(0))
  for _ in 0..2 {
    blur_rows(smooth, edit scratch, grid_size, radius)
    blur_columns(scratch, edit smooth, grid_size, radius)
  }

  smooth
}

// A box covers `reach` whole cells on each side of its middle, and `fringe` of the next one.
data BoxFilter { reach: Int, fringe: F32, weight: F32 }

fn box_of(radius: F32) -> BoxFilter {
  BoxFilter {
    reach: radius.to_int_clamped(0, 10_000),
    fringe: radius - radius.floor(),
    weight: 1.0 / (2.0 * radius + 1.0),
  }
}

fn blur_rows(from: [F32], edit to: [F32], grid_size: Int, radius: F32) {
  BoxFilter { reach, fringe, weight } = box_of(radius)

  // With zeros at both ends of the row, the loop needs no special cases.
  var padded = List.filled(grid_size + 2 * reach + 2, F32(0))
  for row in 0..grid_size {
    for x in 0..grid_size { padded[reach + 1 + x] = from[row * grid_size + x] }
    var sum: F32 = 0.0
    for at in 1..=2 * reach + 1 { sum += padded[at] }
    for x in 0..grid_size {
      entering = padded[x + 2 * reach + 2]
      to[row * grid_size + x] = (sum + fringe * (padded[x] + entering)) * weight
      sum += entering - padded[x + 1]
    }
  }
}

// This keeps a running sum for each column, so that it can still go through memory in order.
fn blur_columns(from: [F32], edit to: [F32], grid_size: Int, radius: F32) {
  BoxFilter { reach, fringe, weight } = box_of(radius)
  zeros = List.filled(grid_size, F32(0))
  var sums = List.filled(grid_size, F32(0))
  for y in -reach - 1..grid_size {
    above = row_or(from, grid_size, y - reach - 1, zeros)
    leaving = row_or(from, grid_size, y - reach, zeros)
    entering = row_or(from, grid_size, y + reach + 1, zeros)
    if y >= 0 {
      edit row = to[y * grid_size..(y + 1) * grid_size]
      for x in 0..grid_size {
        row[x] = (sums[x] + fringe * (above[x] + entering[x])) * weight
      }
    }

    for x in 0..grid_size { sums[x] += entering[x] - leaving[x] }
  }
}

fn row_or(cells: [F32], grid_size: Int, y: Int, outside: [F32]) -> [F32] {
  if 0 <= y < grid_size { cells[y * grid_size..(y + 1) * grid_size] } else { outside }
}
