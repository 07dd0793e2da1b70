// Takes the pictures of a scene, for the stage, the photograph and the plate.
import ./picture/plate { Plate }
import ./picture/pose { Lamp, Pose }
import ./picture/print { Negative }
import ./recipe
import ./rules/catalog { entry_for }
import ./rules/coinage { Coinage }
import ./rules/design { Design }
import ./rules/grid { GridSize }
import ./rules/label { Label, label_for }
import ./workshop { Picture, Workshop }

pub data Scene { design: Design, pose: Pose, lamp: Lamp }

// The grids that the stage is painted from.
pub const rough_grid_size = 360
pub const sharp_grid_size = 740

pub fn both_sides(edit workshop: Workshop, scene: Scene) -> (Picture, Picture) {
  claim workshop.grid_size == old workshop.grid_size and workshop.design == scene.design
  claim shows(result.0, scene.design, workshop.grid_size, scene.pose, scene.lamp)
  claim shows(result.1, scene.design, workshop.grid_size, scene.pose.turned_over(), scene.lamp)

  workshop.make(scene.design)
  (workshop.picture(scene.pose, scene.lamp), workshop.picture(scene.pose.turned_over(), scene.lamp))
}

// The coin is weighed on the same grid as it is for the page, so that the two entries agree.
pub fn expose(scene: Scene, label: Label, grid_size: GridSize) -> Negative {
  // The coin in the photograph is her coin, under her lamp.
  claim is_negative_of(result, scene, label, grid_size)

  entry = entry_for(scene.design, label, Workshop(rough_grid_size, scene.design).assay())
  var workshop = Workshop(grid_size, scene.design)
  (obverse, reverse) =
    both_sides(edit workshop, Scene { ..scene, pose: scene.pose.for_photograph() })
  Negative { obverse, reverse, design: scene.design, lamp: scene.lamp, entry }
}

pub fn expose_plate(coinage: Coinage, lamp: Lamp) -> Plate {
  claim result.heading == coinage.ruler.obverse_words and result.coins.size == coinage.coins.size

  // Each coin is hers, in its place, with its own name, weight and rate.
  claim every place, index in coinage.order() {
    is_negative_of(
      result.coins[place],
      Scene { design: coinage.design(index), pose: Pose {}, lamp },
      label_for(coinage, index),
      plate.grid_size,
    )
  }

  var coins = List<Negative>()
  for index in coinage.order() {
    scene = Scene { design: coinage.design(index), pose: Pose {}, lamp }
    coins.push(expose(scene, label_for(coinage, index), plate.grid_size))
  }

  Plate { heading: coinage.ruler.obverse_words, lamp, coins }
}

spec fn is_negative_of(
  negative: Negative,
  scene: Scene,
  label: Label,
  grid_size: GridSize,
) -> Bool {
  pose = scene.pose.for_photograph()
  shows(negative.obverse, scene.design, grid_size, pose, scene.lamp)
    and shows(negative.reverse, scene.design, grid_size, pose.turned_over(), scene.lamp)
    and negative.design == scene.design
    and identical(negative.lamp, scene.lamp)
    and if recipe.entry(scene.design, label, rough_grid_size) returns plain {
      negative.entry == plain
    }
}

spec fn shows(
  picture: Picture,
  design: Design,
  grid_size: GridSize,
  pose: Pose,
  lamp: Lamp,
) -> Bool {
  if recipe.picture(design, grid_size, pose, lamp) returns plain { identical(picture, plain) }
}
