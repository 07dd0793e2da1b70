// The edge of the coin, which shows when it's tilted, as a ring of small, flat facets.
import shading { Rgb, Vec2, Vec3, direction, noise, vec2 }
import ../rules/metal { Colors }
import ../rules/outline { Outline, angle_of, direction_count }
import ./finish { Aging, Spot }
import ./grain { Grain }
import ./light { room_for, shade }
import ./pose { Frame, Lamp }

// Each face is drawn this far from the middle of the coin, in coin units.
pub const half_thickness: F32 = 0.052

// The corners are as they're seen on the screen, in coin units.
pub data Facet { corners: List<Vec2>, color: Rgb }

const directions_per_facet = 2
const band_count = 3

// The facets that can be seen when the obverse has this frame.
pub fn facets(
  outline: Outline,
  frame: Frame,
  lamp: Lamp,
  colors: Colors,
  aging: Aging,
) -> List<Facet> {
  room = room_for(frame, lamp)
  var found = List<Facet>()
  for index in 0..direction_count by directions_per_facet {
    (from, to) = (corner(outline, index), corner(outline, index + directions_per_facet))
    outward = vec2(to.y - from.y, from.x - to.x).normalize_or_zero()
    if frame.to_room(Vec3.of(outward, 0)).z <= 0.0 { continue }
    for band in 0..band_count {
      (back, front) = (level(band), level(band + 1))
      corners = [Vec3.of(from, back), Vec3.of(to, back), Vec3.of(to, front), Vec3.of(from, front)]
      spot = spot_at(corners[0], outward, (back + front) / (2.0 * half_thickness), aging)
      found.push(Facet {
        corners: corners.map(point => frame.to_room(point).xy()),
        color: shade(spot, corners[0], 1.0, colors, room),
      })
    }
  }

  found
}

// This is a hair inside the outline, so that the face always hides the facets' ends.
fn corner(outline: Outline, index: Int) -> Vec2 {
  direction(F32(angle_of(index))) * F32(outline.radii[index % direction_count] - 0.003)
}

fn level(band: Int) -> F32 { half_thickness * (2.0 * F32(band) / F32(band_count) - 1.0) }

// The edge bulges a little, so `bulge` tips it toward whichever face is nearer.
fn spot_at(point: Vec3, outward: Vec2, bulge: F32, aging: Aging) -> Spot {
  marks = Grain {
    blotch: 0.6 * noise(point.xy() * 7.0 + vec2(point.z * 9.0, 0)) - 0.3,
    speckle: noise(point.xy() * 45.0) - 0.5,
    scratch: 0.0,
  }

  Spot {
    normal: Vec3.of(outward, 0.45 * bulge + 0.2 * marks.speckle).normalize_or_zero(),
    tarnish: aging.tarnish(0.05, 0.0, marks),
    crust: aging.crust(0.05, 0.0, marks),
  }
}

// The outline halfway through the coin, as it's seen on the screen. That's what casts its shadow.
pub fn silhouette(outline: Outline, frame: Frame) -> List<Vec2> {
  List.filled_by(
    direction_count / 4,
    index => frame.to_room(Vec3.of(corner(outline, 4 * index), 0)).xy(),
  )
}
