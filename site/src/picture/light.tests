import ../rules/metal { Metal, colors_of }
import ./pose { Pose }

fn seen(spot: Spot, lamp: Lamp = Lamp {}, pose: Pose = Pose {}, metal: Metal = :silver) -> Rgb {
  shade(spot, vec3(0, 0, 0), 1.0, colors_of(metal), room_for(pose.frame(:obverse), lamp))
}

// This is 49 degrees above the cloth.
const from_the_right = Lamp { x: 0.9, y: 0 }

test "a slope that faces the lamp is brighter than one that faces away" {
  toward = seen(Spot { normal: vec3(0.375, 0, 0.927) }, lamp: from_the_right)
  away = seen(Spot { normal: vec3(-0.375, 0, 0.927) }, lamp: from_the_right)
  expect toward.g > 0.95 and away.g < 0.7
}

test "the field flashes when it's tilted halfway to the lamp" {
  expect seen(Spot {}, lamp: from_the_right, pose: Pose { turn: 20 }).g > 0.95
  expect seen(Spot {}, lamp: from_the_right).g < 0.7
}

test "gold is yellow, and tarnish is dark" {
  gold = seen(Spot {}, metal: :gold)
  expect gold.r > gold.g > gold.b + 0.15
  expect seen(Spot { tarnish: 1.0 }).g < seen(Spot {}).g / 1.5
}

test "a low lamp throws a wall's shadow to the far side only" {
  heights = List.filled_by(200 * 200, cell => if cell % 200 == 100 { F32(0.1) } else { 0.05 })
  shadows = Shadows(heights, 200, room_for(Pose {}.frame(:obverse), from_the_right))
  expect [90, 98, 100, 102].map(x => shadows.light_at(100 * 200 + x)) == [1.0, 0.0, 1.0, 1.0]
}
