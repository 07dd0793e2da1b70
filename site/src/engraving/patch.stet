// Turns one shape into the cells that it covers. Everything here is in coin units.
import shading { Vec2, saturate, vec2 }
import ../rules/grid { index_at, position_of, span }

// The rectangle of a grid that a shape touches, with each cell's depth inside the shape. That's
// negative outside it.
pub data Patch { grid_size: Int, left: Int, top: Int, right: Int, bottom: Int, depths: List<F32> }

// A place on a stroke, and half of the stroke's width there.
pub data Node { at: Vec2, radius: F32 }

const far: F32 = 9.0

fn Patch.around(points: [Vec2], border: F32, grid_size: Int, depth: F32) -> Patch {
  var low = vec2(far, far), high = vec2(-far, -far)
  for point in points {
    low = low.min(point)
    high = high.max(point)
  }

  (left, right) = span(low.x - border, high.x + border, grid_size)
  (top, bottom) = span(low.y - border, high.y + border, grid_size)
  Patch {
    grid_size,
    left,
    top,
    right,
    bottom,
    depths: List.filled((right - left) * (bottom - top), depth),
  }
}

pub inline fn Patch.cell(self, x: Int, y: Int) -> Int { (y - @top) * (@right - @left) + x - @left }

// Calls `visit` with each cell within `reach` of a straight piece, and with the cell's distance
// from the piece and how far along the piece it is.
inline fn Patch.near(edit self, from: Vec2, to: Vec2, reach: F32, visit: fn(F32, F32, F32) -> F32) {
  (left, right) = span(min(from.x, to.x) - reach, max(from.x, to.x) + reach, @grid_size)
  (top, bottom) = span(min(from.y, to.y) - reach, max(from.y, to.y) + reach, @grid_size)
  step = to - from
  per_length = 1.0 / max(step.length_squared(), 1e-12)
  for y in max(top, @top)..min(bottom, @bottom) {
    for x in max(left, @left)..min(right, @right) {
      offset = vec2(position_of(x, @grid_size), position_of(y, @grid_size)) - from
      along = saturate(offset.dot(step) * per_length)
      cell = @cell(x, y)
      @depths[cell] = visit(@depths[cell], (offset - step * along).length(), along)
    }
  }
}

// The inside of some closed lines, where one inside another makes a hole. Depths stop at `bevel`.
pub fn filled(lines: [List<Vec2>], bevel: F32, grid_size: Int) -> Patch {
  reach = max(bevel, 2.0 / F32(grid_size))
  var patch = Patch.around(lines.flat_map(line => line), 2.0 / F32(grid_size), grid_size, reach)
  for line in lines {
    for index in 1..line.size {
      patch.near(line[index - 1], line[index], reach, (depth, distance, _) => min(depth, distance))
    }
  }

  for y in patch.top..patch.bottom {
    crossings = crossings_at(lines, position_of(y, grid_size)).map(x => index_at(x, grid_size))
    var passed = 0
    for x in patch.left..patch.right {
      while passed < crossings.size and crossings[passed] <= F32(x) { passed += 1 }
      if passed % 2 == 0 { patch.depths[patch.cell(x, y)] *= -1.0 }
    }
  }

  patch
}

// Where the lines cross a level, from left to right.
fn crossings_at(lines: [List<Vec2>], level: F32) -> List<F32> {
  var crossings = List<F32>()
  for line in lines {
    for index in 1..line.size {
      (from, to) = (line[index - 1], line[index])
      if (from.y <= level) != (to.y <= level) {
        crossings.push(from.x + (to.x - from.x) * (level - from.y) / (to.y - from.y))
      }
    }
  }

  crossings.sort_with((a, b) => a < b)
  crossings
}

// A stroke through some nodes. Its depths follow an arch from one side to the other, which is half
// as high as the stroke's radius. At the edge that rises just as a distance would.
pub fn stroked(nodes: [Node], grid_size: Int) -> Patch {
  require nodes.size >= 1

  border = 2.0 / F32(grid_size)
  var widest: F32 = 0.0
  for node in nodes { widest = max(widest, node.radius) }
  var patch = Patch.around(nodes.map(node => node.at), widest + border, grid_size, -far)
  for index in 0..max(nodes.size - 1, 1) {
    (from, to) = (nodes[index], nodes[min(index + 1, nodes.size - 1)])
    patch.near(from.at, to.at, max(from.radius, to.radius) + border, (depth, distance, along) => {
      radius = max(from.radius + (to.radius - from.radius) * along, 1e-4)
      arch = if distance < radius {
        (radius - distance * distance / radius) / 2.0
      } else {
        radius - distance
      }

      max(depth, arch)
    })
  }

  patch
}
