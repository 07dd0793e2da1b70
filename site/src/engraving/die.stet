// The engraver's tools. A Die holds the relief that it will raise on a coin.
//
// Drawings and heights are in hundredths of a coin unit, so the beaded border is at about 86, and a
// portrait stands about 6 high.
import shading { Vec2, saturate, vec2 }
import ../rules/blur { blurred }
import ../rules/grid { GridSize, position_of, span }
import ./curves { lines_of, stations }
import ./patch { Node, Patch, filled, stroked }
import ./placement { Placement }

// How a new shape meets what's there already.
pub type Blend =
  | merge            // It stands on the ground, and shows wherever it's the higher.
  | over(lift: F32)  // It's lifted from the ground, and hides whatever it covers.
  | add
  | cut

pub type Die {
  pub readonly grid_size: GridSize,
  pub readonly heights: List<F32>,

  // The smooth form that details are laid on, as hair is on a skull.
  ground: List<F32>,
  place: Placement,
}

pub fn Die.new(grid_size: GridSize) -> Die {
  flat = List.filled(grid_size * grid_size, F32(0))
  Die { grid_size, heights: flat, ground: flat, place: placement.at(0, 0, scale: 0.01) }
}

// Engraves a part in its own coordinates.
pub fn Die.within(edit self, part: Placement, engrave: fn(edit Die)) {
  whole = @place
  @place = whole.holding(part)
  engrave(edit self)
  @place = whole
}

// Engraves a part, and then its mirror image.
pub fn Die.on_both_sides(edit self, engrave: fn(edit Die)) {
  engrave(edit self)
  @within(placement.flipped, engrave)
}

// Engraves a part a number of times, turned evenly round the origin.
pub fn Die.around(edit self, count: Int, engrave: fn(edit Die)) {
  for step in 0..count {
    @within(placement.at(0, 0, turn: 360.0 * F32(step) / F32(count)), engrave)
  }
}

// Makes what has been engraved so far the ground for what follows.
pub fn Die.settle(edit self, smoothing: F32) { @ground = @softened(@heights, smoothing) }

// Rounds off everything that has been engraved so far.
pub fn Die.soften(edit self, radius: F32) { @heights = @softened(@heights, radius) }

fn Die.softened(self, cells: [F32], radius: F32) -> List<F32> {
  blurred(cells, @grid_size, radius * @place.scale() * F32(@grid_size) / 2.0)
}

// A flat shape, with its edge rounded over the width `bevel`.
pub fn Die.plate(edit self, drawing: Str, height: F32, bevel: F32 = 1.5, blend: Blend = :merge) {
  width = bevel * @place.scale()
  @apply(@patch_of(drawing, width), blend, (depth, _) => height * rounded(depth / width))
}

// A shape that swells toward its middle, by `dome` over a distance of about `spread`.
pub fn Die.mound(edit self, drawing: Str, height: F32, dome: F32, spread: F32, bevel: F32 = 2.5) {
  width = bevel * @place.scale()
  shape = @patch_of(drawing, width)
  var mask = Die(@grid_size)
  mask.apply(shape, :over(1.0), (_, _) => 0.0)
  fullness = @softened(mask.heights, spread)
  @apply(
    shape,
    :merge,
    (depth, cell) => rounded(depth / width) * (height + dome * fullness[cell] * fullness[cell]),
  )
}

// Lowers a part of what's in relief by up to `depth`, easing in over `bevel`. Low relief is lowered
// less, so that none of it sinks into the field.
pub fn Die.hollow(edit self, drawing: Str, depth: F32, bevel: F32) {
  width = bevel * @place.scale()
  tallest: F32 = 5.0
  shape = @patch_of(drawing, width)
  for y in shape.top..shape.bottom {
    for x in shape.left..shape.right {
      easing = shading.smoothstep(0.0, width, shape.depths[shape.cell(x, y)])
      @heights[y * @grid_size + x] *= 1.0 - easing * depth / tallest
    }
  }
}

fn Die.patch_of(self, drawing: Str, bevel: F32) -> Patch {
  filled(lines_of(drawing).map(line => line.map(point => @place.of(point))), bevel, @grid_size)
}

inline fn rounded(fraction: F32) -> F32 { saturate(fraction) * (2.0 - saturate(fraction)) }

// A rounded line, whose radius passes through each of `radii` along its length. Its height is
// `fullness` times its radius.
pub fn Die.ridge(
  edit self,
  drawing: Str,
  radii: [F32],
  fullness: F32 = 0.8,
  blend: Blend = :merge,
) {
  for line in lines_of(drawing) {
    nodes = stations(line, 2 * max(line.size, 12) + 1)
      .map(station => Node { at: station.at, radius: graded(radii, station.progress) })
    @stroke(nodes, fullness, blend)
  }
}

pub fn Die.groove(edit self, drawing: Str, radii: [F32], fullness: F32 = 0.8) {
  @ridge(drawing, radii, fullness, :cut)
}

pub fn Die.bead(edit self, at: Vec2, radius: F32, fullness: F32 = 0.8, blend: Blend = :merge) {
  @stroke([Node { at, radius }], fullness, blend)
}

pub fn Die.stroke(edit self, nodes: [Node], fullness: F32, blend: Blend) {
  @apply(@patch_along(nodes), blend, (depth, _) => 200.0 * fullness * max(depth, 0.0))
}

// A stroke with a flat top, as a letter's punch leaves.
pub fn Die.bar(edit self, nodes: [Node], height: F32) {
  width = 0.5 * @place.scale()
  @apply(@patch_along(nodes), :merge, (depth, _) => height * rounded(depth / width))
}

fn Die.patch_along(self, nodes: [Node]) -> Patch {
  stroked(
    nodes.map(node => Node { at: @place.of(node.at), radius: node.radius * @place.scale() }),
    @grid_size,
  )
}

// The value that's a fraction of the way through a list of evenly spaced ones.
fn graded(values: [F32], fraction: F32) -> F32 {
  place = fraction * F32(values.size - 1)
  index = place.to_int_clamped(0, values.size - 1)
  shading.mix(values[index], values[min(index + 1, values.size - 1)], place - F32(index))
}

// Gently raises an oval of what's already in relief, as for a cheek, or with a negative height,
// sinks it. The field is left flat.
pub fn Die.swell(edit self, oval: Placement, radii: Vec2, height: F32) {
  Placement { origin, across, down } = @place.holding(oval)
  (wide, tall) =
    (across / (across.length_squared() * radii.x), down / (down.length_squared() * radii.y))
  reach = max(radii.x, radii.y) * across.length()
  (left, right) = span(origin.x - reach, origin.x + reach, @grid_size)
  (top, bottom) = span(origin.y - reach, origin.y + reach, @grid_size)
  for y in top..bottom {
    for x in left..right {
      offset = vec2(position_of(x, @grid_size), position_of(y, @grid_size)) - origin
      inside = saturate(1.0 - vec2(offset.dot(wide), offset.dot(tall)).length_squared())
      edit level = @heights[y * @grid_size + x]
      level = max(level + height * inside * inside * saturate(level / 2.0), 0.0)
    }
  }
}

inline fn Die.apply(edit self, shape: Patch, blend: Blend, rise_at: fn(F32, Int) -> F32) {
  for y in shape.top..shape.bottom {
    for x in shape.left..shape.right {
      depth = shape.depths[shape.cell(x, y)]
      cover = saturate(0.5 + depth * F32(@grid_size) / 2.0)
      if cover == 0.0 { continue }
      cell = y * @grid_size + x
      (level, rise) = (@heights[cell], rise_at(depth, cell))
      @heights[cell] = match blend {
        :merge => shading.mix(level, max(level, @ground[cell] + rise), cover)
        :over(lift) => shading.mix(level, @ground[cell] + lift + rise, cover)
        :add => level + rise
        :cut => max(level - rise, 0.0)
      }
    }
  }
}
