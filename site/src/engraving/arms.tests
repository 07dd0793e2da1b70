import ./bust { expect_to_fill_the_field }

const grid_size = 120

fn engraved(emblem: Emblem, surround: Surround) -> List<F32> {
  var die = Die(grid_size)
  engrave_arms(edit die, emblem, surround)
  die.heights
}

test "every emblem fills the field, and stays clear of the inscription" {
  (emblem, surround) = (each(Emblem.all), each(Surround.all))
  expect_to_fill_the_field((edit die) => engrave_arms(edit die, emblem, surround))
}

test "no two emblems or surrounds are the same" {
  reliefs = Emblem.all.map(emblem => engraved(emblem, :open))
    + Surround.all[1..].map(surround => engraved(:rose, surround))
  expect reliefs.all(relief => reliefs.count(other => other == relief) == 1)
}
