import shading { vec2 }
import ../rules/grid { mirrored, position_of }
import ../rules/portrait { Beard, Chin, Collar, Hair, Headwear, Kin, Look, Nose }

const size = 120

fn engraved(portrait: Portrait) -> List<F32> {
  var die = Die(size)
  engrave_bust(edit die, portrait)
  die.heights
}

// How far from the middle of the die anything has been raised.
pub fn reach_of(heights: [F32], side: Int) -> F32 {
  var farthest: F32 = 0.0
  for cell, height in heights {
    if height > 0.05 {
      farthest =
        max(farthest, vec2(position_of(cell % side, side), position_of(cell / side, side)).length())
    }
  }

  farthest
}

fn are_all_different(portraits: [Portrait]) -> Bool {
  reliefs = portraits.map(engraved)
  reliefs.all(relief => reliefs.count(other => other == relief) == 1)
}

test "a portrait fills the field, and stays clear of the inscription" (portrait: Portrait) {
  expect 0.55 < reach_of(engraved(portrait), size) < 0.655
}

test "every choice of a feature shows" {
  expect are_all_different(Kin.all.map(kin => Portrait { kin }))
  expect are_all_different(Nose.all.map(nose => Portrait { nose }))
  expect are_all_different(Chin.all.map(chin => Portrait { chin }))
  expect are_all_different(Hair.all.map(hair => Portrait { hair }))
  expect are_all_different(Beard.all.map(beard => Portrait { beard }))
  expect are_all_different(Headwear.all.map(headwear => Portrait { headwear }))
  expect are_all_different(Collar.all.map(collar => Portrait { collar }))
  expect are_all_different(Look.all.map(look => Portrait { look }))
}

test "the nose points the way that the portrait faces" {
  (nose_on_right, nose_on_left) = (60 * size + 81, 60 * size + 38)
  facing_right = engraved(Portrait { facing: :right, nose: :hooked })
  facing_left = engraved(Portrait { facing: :left, nose: :hooked })
  expect facing_right[nose_on_right] > 1.0 and facing_left[nose_on_left] > 1.0
  for cell, height in mirrored(facing_right, size) {
    expect height.is_near(facing_left[cell], 0.05)
  }
}
