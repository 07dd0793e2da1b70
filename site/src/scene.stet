// Takes the pictures of a scene, for the stage and for the photograph.
import ./picture/pose { Lamp, Pose }
import ./picture/print { Negative }
import ./recipe
import ./rules/catalog { entry_for }
import ./rules/design { Design }
import ./rules/grid { GridSize }
import ./rules/label { Label }
import ./workshop { Picture, Workshop }

pub data Scene { design: Design, pose: Pose, lamp: Lamp }

// The grids that the stage is painted from.
pub const rough_size = 360
pub const sharp_size = 740

pub fn both_sides(edit workshop: Workshop, scene: Scene) -> (Picture, Picture) {
  claim workshop.size == old workshop.size and workshop.design == scene.design
  claim shows(result.0, scene.design, workshop.size, scene.pose, scene.lamp)
  claim shows(result.1, scene.design, workshop.size, scene.pose.turned_over(), scene.lamp)

  workshop.make(scene.design)
  (workshop.picture(scene.pose, scene.lamp), workshop.picture(scene.pose.turned_over(), scene.lamp))
}

// The coin is weighed on the same grid as it is for the page, so that the two entries agree.
pub fn expose(scene: Scene, label: Label) -> Negative {
  // The coin in the photograph is her coin, under her lamp.
  spec pose = scene.pose.for_photograph()
  claim shows(result.obverse, scene.design, print.grid_size, pose, scene.lamp)
  claim shows(result.reverse, scene.design, print.grid_size, pose.turned_over(), scene.lamp)
  claim result.size == scene.design.size and identical(result.lamp, scene.lamp)
  claim if recipe.entry(scene.design, label, rough_size) returns plain { result.entry == plain }

  entry = entry_for(scene.design, label, Workshop(rough_size, scene.design).assay())
  var workshop = Workshop(print.grid_size, scene.design)
  (obverse, reverse) =
    both_sides(edit workshop, Scene { ..scene, pose: scene.pose.for_photograph() })
  Negative { obverse, reverse, size: scene.design.size, lamp: scene.lamp, entry }
}

spec fn shows(picture: Picture, design: Design, size: GridSize, pose: Pose, lamp: Lamp) -> Bool {
  if recipe.picture(design, size, pose, lamp) returns plain { identical(picture, plain) }
}
