import ../rules/age { Age }
import ../rules/metal { colors_of }
import ./finish { aging_of }
import ./pose { Pose }

fn corners_seen(pose: Pose) -> List<Vec2> {
  facets(
    Outline(:round, 1),
    pose.frame(:obverse),
    Lamp {},
    colors_of(:gold),
    aging_of(:gold, Age {}),
  ).flat_map(facet => facet.corners)
}

test "a coin that lies flat shows no edge" { expect corners_seen(Pose {}).is_empty() }

test "a coin that's swung to the right shows its left edge" {
  corners = corners_seen(Pose { turn: 40 })
  expect corners.any(corner => corner.x < -0.7) and corners.all(corner => corner.x < 0.1)
}
