// Lights a face under the lamp, a point at a time.
import shading { Rgb, Vec3, gray, rgb, saturate, smoothstep, vec3 }
import ../rules/grid { position_of }
import ../rules/metal { Colors }
import ./finish { Spot }
import ./parallax { Dot }
import ./pose { Frame, Lamp }

// The lamp and the eye are near enough that a sheen moves across a flat field. These are in the
// face's own frame.
pub data Room { lamp: Vec3, eye: Vec3, window: Vec3 }

const lamp_distance: F32 = 4.0
const eye_distance: F32 = 4.5
const lamp_color = rgb(1.0, 0.93, 0.82)
const window_color = rgb(0.86, 0.8, 0.84)

pub fn room_for(frame: Frame, lamp: Lamp) -> Room {
  toward = lamp.direction()
  Room {
    lamp: frame.from_room(toward * lamp_distance),
    eye: frame.from_room(vec3(0, 0, eye_distance)),

    // A dim window opposite the lamp picks out the edges that face away from it.
    window: frame.from_room(vec3(-toward.x, -toward.y, 0.05).normalize_or_zero()),
  }
}

// Four bytes for each cell, which are red, green, blue and alpha.
pub fn lit_face(spots: [Spot], grid_size: Int, colors: Colors, room: Room) -> List<u8> {
  heights = spots.map(spot => spot.height)
  shadows = Shadows(heights, grid_size, room)
  var dots = List.filled(grid_size * grid_size, Dot { color: 0, height: 0 })
  for y in 0..grid_size {
    for x in 0..grid_size {
      cell = y * grid_size + x
      spot = spots[cell]
      if spot.cover == 0.0 { continue }
      point = vec3(position_of(x, grid_size), position_of(y, grid_size), 0)
      color = shade(spot, point, shadows.light_at(cell), colors, room)
      dots[cell] = Dot { color: packed(color, spot.cover), height: spot.height }
    }
  }

  var pixels = List<u8>()
  for dot in parallax.seen_from(unit(room.eye), dots, grid_size) { pixels.put_le32(dot.color) }
  pixels
}

inline fn packed(color: Rgb, alpha: F32) -> u32 {
  (red, green, blue) = (u32(to_byte(color.r)), u32(to_byte(color.g)), u32(to_byte(color.b)))
  red | (green << 8) | (blue << 16) | (u32(to_byte(alpha)) << 24)
}

pub inline fn to_byte(level: F32) -> u8 { u8((level * 255.0 + 0.5).to_int_clamped(0, 255)) }

// A point is in shadow if the relief a little way toward the lamp stands above the lamp's ray.
type Shadows { heights: [F32], probes: [Probe; 4] }

// `step` is from one cell to another, and `rise` is how far the ray has climbed by then.
data Probe { step: Int, rise: F32, sharpness: F32 }

fn Shadows.new(heights: [F32], grid_size: Int, room: Room) -> Shadows {
  toward = room.lamp.xy().normalize_or_zero() * (F32(grid_size) / 2.0)
  climb = room.lamp.z / max(room.lamp.xy().length(), 0.01)
  distances: [F32; 4] = [0.008, 0.018, 0.034, 0.06]
  var probes = [Probe { step: 0, rise: 0, sharpness: 0 }; 4]
  for index, distance in distances {
    offset = (toward * distance).map(F32.round)
    probes[index] = Probe {
      step: offset.y.to_int_clamped(-grid_size, grid_size) * grid_size
        + offset.x.to_int_clamped(-grid_size, grid_size),
      rise: distance * (0.8 * climb - 0.15),
      sharpness: 1.0 / (0.5 * distance + 0.002),
    }
  }

  Shadows { heights, probes }
}

inline fn Shadows.light_at(self, cell: Int) -> F32 {
  var darkest: F32 = 0.0
  for probe in @probes {
    blocker = @heights.get(cell + probe.step) else 0.0
    darkness = (blocker - @heights[cell] - probe.rise) * probe.sharpness
    if darkness > darkest { darkest = darkness }
  }

  1.0 - saturate(darkest)
}

// The color that a spot shows on the screen. `light` is how much of the lamp it can see.
pub inline fn shade(spot: Spot, point: Vec3, light: F32, colors: Colors, room: Room) -> Rgb {
  to_lamp = unit(room.lamp - point)
  to_eye = unit(room.eye - point)
  mirror = spot.normal * (2.0 * spot.normal.dot(to_eye)) - to_eye
  facing = saturate(spot.normal.dot(to_lamp))
  openness = 1.0 - 0.6 * spot.hollowness

  // Bare metal shows only what it mirrors: the bulb, the glow round it, the window and the room.
  blur = 0.03 + 0.12 * spot.tarnish - 0.016 * spot.polish
  off_lamp = 1.0 - mirror.dot(to_lamp)
  bulb = falloff(off_lamp, blur) * 0.1 / (blur + 0.01)
  glow = 0.55 * falloff(off_lamp, 0.2) + 0.3 * smoothstep(0.42, 0.12, off_lamp)
  from_lamp =
    ((bulb + glow) * saturate(facing * 5.0) + 0.16 * facing * facing) * (0.2 + 0.8 * light)
  from_window = 0.6 * falloff(1.0 - mirror.dot(room.window), 0.3)
  from_room = 0.02 + 0.1 * falloff(1.0 - mirror.dot(to_eye), 1.2) * (1.0 - facing)
  mirrored = (lamp_color * (from_lamp + from_room) + window_color * from_window) * openness

  // Tarnish and crust are dull, and scatter the light.
  scattered = lamp_color * (facing * light * 1.25) + gray(0.22 * openness)
  clean = (1.0 - 0.93 * spot.tarnish) * (1.0 - 0.93 * spot.tarnish)
  metal = colors.bright * mirrored * clean + colors.tarnish * (scattered + mirrored) * (1.0 - clean)
  metal.mix(colors.crust * scattered, spot.crust).map(exposed)
}

inline fn unit(direction: Vec3) -> Vec3 { direction * (1.0 / direction.length()) }

// This is 1 when `off` is 0, and a quarter when it's `width`.
inline fn falloff(off: F32, width: F32) -> F32 {
  nearness = width / (width + off)
  nearness * nearness
}

// Like film, this rolls bright light off toward white, and it allows for the screen's gamma.
inline fn exposed(light: F32) -> F32 {
  level = light * (0.9 + 2.6 * light)
  (level / (1.0 + level)).sqrt()
}
