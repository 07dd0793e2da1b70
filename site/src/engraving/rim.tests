import ../rules/grid { position_of }
import ./punch { stocked_characters }

// Portraits and emblems stay inside this circle, and letters stay outside it, tails and all.
pub const field_edge = 63.2

// How far from the middle of the die each raised cell is, in hundredths of a coin unit.
pub fn raised_distances(die: Die) -> List<F64> {
  var distances = List<F64>()
  for cell, height in die.heights {
    if height == 0.0 { continue }
    (x, y) = (
      position_of(cell % die.grid_size, die.grid_size),
      position_of(cell / die.grid_size, die.grid_size),
    )
    distances.push(100.0 * F64(x).hypot(F64(y)))
  }

  distances
}

// The place on the ring of each cell that has been raised, worked out afresh from its direction.
fn inked_places(die: Die) -> List<F64> {
  var places = List<F64>()
  for cell, height in die.heights {
    if height == 0.0 { continue }
    (x, y) = (
      position_of(cell % die.grid_size, die.grid_size),
      position_of(cell / die.grid_size, die.grid_size),
    )
    places.push((F64(-x).atan2(F64(y)).to_degrees() * 10.0).floor_mod(3600.0))
  }

  places
}

// A date's places are negative on the right of the foot.
fn is_in(slot: Slot, place: F64) -> Bool {
  [place, place - 3600.0].any(turned => F64(slot.start) - 0.5 <= turned <= F64(slot.end) + 0.5)
}

fn expect_ink_in_slots(text: Str, date: Str = "") {
  fitted = legend.fit(text, date)
  var die = Die(800)
  engrave_legend(edit die, fitted)
  places = inked_places(die)
  letters = (fitted.slots + fitted.date).filter(slot => slot.letter != ' ')
  counts = letters.map(slot => places.count(place => is_in(slot, place)))

  // Every letter has left a mark, and there's no mark that isn't in some letter's slot.
  expect counts.all(count => count > 0)
  expect counts.sum() == places.size

  // No tail or accent reaches the field, or the beads of the border.
  expect raised_distances(die).all(distance => field_edge + 0.3 < distance < 84.3)
}

test "every punch is stamped inside its own slot, whether it's loose or narrowed" {
  set_time_limit(120s)
  for batch in stocked_characters().chunks(each(20, 45)) {
    expect_ink_in_slots(batch.map(character => "{character}").join(""))
  }
}

test "the longest inscription keeps its letters apart" { expect_ink_in_slots("I".repeat(105)) }

test "in a date too, every punch keeps to its own slot, and off the emblem and the beads" {
  set_time_limit(120s)
  words = each("", "I".repeat(35))
  for batch in stocked_characters().chunks(20) {
    expect_ink_in_slots(words, batch.map(character => "{character}").join(""))
  }
}

// On a die of 400 cells.
fn is_raised_at(die: Die, x: F64, y: F64) -> Bool {
  die.heights[((y + 100.0) * 2.0).to_int_clamped() * 400 + ((x + 100.0) * 2.0).to_int_clamped()]
    > 0.0
}

test "a date stands upright at the foot, and isn't mirrored" {
  var die = Die(400)
  engrave_legend(edit die, legend.fit("", "L"))

  // The L's stem is left of the middle, and its foot runs right, along the beads.
  points = [(-2.7, 74.5), (2.0, 81.0), (2.0, 68.4), (2.7, 74.5)]
  expect points.map(((x, y)) => is_raised_at(die, x, y)) == [true, true, false, false]
}

test "a date is as tall as the words" {
  heights = [legend.fit("H"), legend.fit("", "H")].map(fitted => {
    var die = Die(800)
    engrave_legend(edit die, fitted)
    distances = raised_distances(die).sorted_by(distance => distance)
    distances[distances.size - 1] - distances[0]
  })

  expect heights[1].is_near(heights[0], 0.2)
}

test "letters read clockwise with their heads outward, and aren't mirrored" {
  var die = Die(400)
  engrave_legend(edit die, legend.fit("L"))

  // The L is at the top of the coin, so its stem is left of the middle and its foot runs right.
  points = [(-2.7, -73.0), (2.0, -66.5), (2.0, -79.0), (2.7, -73.0)]
  expect points.map(((x, y)) => is_raised_at(die, x, y)) == [true, true, false, false]
}

test "no accent reaches the border" {
  for character in stocked_characters() {
    for dash in punch_for(character)?.dashes else [] {
      top = min(dash.from.y, dash.to.y) - dash.radius
      expect foot_radius + letter_height * (100.0 - top) / 100.0 < border_radius - bead_radius
    }
  }
}
