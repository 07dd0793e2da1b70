import ../rules/grid { mirrored }
import ../rules/portrait { Beard, Chin, Collar, Hair, Headwear, Kin, Look, Nose }
import ./rim { field_edge, raised_distances }

const grid_size = 120

fn engraved(portrait: Portrait) -> List<F32> {
  var die = Die(grid_size)
  engrave_bust(edit die, portrait)
  die.heights
}

// The grid is fine, since an edge may spill over into the next cell.
pub fn expect_to_fill_the_field(engrave: fn(edit Die)) {
  var die = Die(500)
  engrave(edit die)
  expect 55.0 < (raised_distances(die).max_by(distance => distance) else 0.0) < field_edge
}

// Each feature at least once, facing each way. Only the hair changes how another part is drawn, so
// it's tried with every headwear.
pub fn each_feature() -> List<Portrait> {
  facing_right = Kin.all.map(kin => Portrait { kin })
    + Nose.all.map(nose => Portrait { nose })
    + Chin.all.map(chin => Portrait { chin })
    + Look.all.map(look => Portrait { look })
    + Beard.all.map(beard => Portrait { beard })
    + Collar.all.map(collar => Portrait { collar })
    + Hair.all.flat_map(hair => Headwear.all.map(headwear => Portrait { hair, headwear }))
  facing_right + facing_right.map(portrait => Portrait { ..portrait, facing: :left })
}

fn are_all_different(portraits: [Portrait]) -> Bool {
  reliefs = portraits.map(engraved)
  reliefs.all(relief => reliefs.count(other => other == relief) == 1)
}

test "a portrait fills the field, and stays clear of the inscription" (portrait: Portrait) {
  set_time_limit(120s)
  expect_to_fill_the_field((edit die) => engrave_bust(edit die, portrait))
}

test "no feature reaches the inscription" {
  set_time_limit(120s)
  for portrait in each_feature() {
    expect_to_fill_the_field((edit die) => engrave_bust(edit die, portrait))
  }
}

test "every choice of a feature shows" {
  expect are_all_different(Kin.all.map(kin => Portrait { kin }))
  expect are_all_different(Nose.all.map(nose => Portrait { nose }))
  expect are_all_different(Chin.all.map(chin => Portrait { chin }))
  expect are_all_different(Hair.all.map(hair => Portrait { hair }))
  expect are_all_different(Beard.all.map(beard => Portrait { beard }))
  expect are_all_different(Headwear.all.map(headwear => Portrait { headwear }))
  expect are_all_different(Collar.all.map(collar => Portrait { collar }))
  expect are_all_different(Look.all.map(look => Portrait { look }))
}

test "the nose points the way that the portrait faces" {
  (nose_on_right, nose_on_left) = (60 * grid_size + 81, 60 * grid_size + 38)
  facing_right = engraved(Portrait { facing: :right, nose: :hooked })
  facing_left = engraved(Portrait { facing: :left, nose: :hooked })
  expect facing_right[nose_on_right] > 1.0 and facing_left[nose_on_left] > 1.0
  for cell, height in mirrored(facing_right, grid_size) {
    expect height.is_near(facing_left[cell], 0.05)
  }
}
