// Everything about a face is kept on a square grid, row by row from the top. Whatever its size, the
// grid covers -1 to 1 each way in "coin units", with y pointing down.

// The number of cells along a side. One is always called a `grid_size`, since a coin's `size` is in
// millimeters.
pub type GridSize = Int where 2 <= it <= 2048

// A coin is about 1.8 units across, which makes one of the standard size 30 mm (sizing.stet).
pub const standard_millimeters_per_unit = 16.5

// Where the middle of a row or a column is.
pub inline fn position_of(index: Int, grid_size: Int) -> F32 {
  F32(2 * index + 1 - grid_size) / F32(grid_size)
}

// The row or column at a position, with a fraction.
pub inline fn index_at(position: F32, grid_size: Int) -> F32 {
  (position + 1.0) * F32(grid_size) / 2.0 - 0.5
}

// The rows or columns whose middles lie between two positions, as a start and an end.
pub fn span(from: F32, to: F32, grid_size: Int) -> (Int, Int) {
  start = index_at(from, grid_size).ceil().to_int_clamped(0, grid_size)
  (start, (index_at(to, grid_size).floor() + 1.0).to_int_clamped(start, grid_size))
}

// The grid as it's seen from behind, with left and right swapped.
pub fn mirrored<T: Copy>(cells: [T], grid_size: GridSize) -> List<T> {
  require cells.size == grid_size * grid_size
  claim result.size == cells.size
  claim every y in 0..grid_size {
    every x in 0..grid_size {
      identical(result[y * grid_size + x], cells[y * grid_size + grid_size - 1 - x])
    }
  }

  List.filled_by(
    grid_size * grid_size,
    cell => cells[cell / grid_size * grid_size + grid_size - 1 - cell % grid_size],
  )
}

expect mirrored([1, 2, 3, 4, 5, 6, 7, 8, 9], 3) == [3, 2, 1, 6, 5, 4, 9, 8, 7]
expect span(-0.5, 0.8, 4) == (1, 4)
expect span(-9.0, -8.0, 4) == (0, 0)
