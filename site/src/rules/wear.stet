// How handling wears a coin down, one point of its surface at a time.
//
// Thumbs and purses act like a stiff pad that's lowered onto the coin a little further each year.
// It rides over the broad shapes, and takes whatever sticks up through it.

// A height above the plane through the middle of the coin, in tenths of a micrometer at the
// standard size. Where there's no metal, it's 0.
pub type Height = u16

// Years of handling, counted as they would be for a coin of silver.
pub type Handling = Int where 0 <= it <= 1000

// The height of the flat field, on which the design stands.
pub const field_height = 9000

// The pad bites gently over this depth, so that a worn patch has a soft border.
const soft_depth = 600

// How far a point sticks up. `surroundings` is the average height around it, which shelters it.
pub fn exposure(height: Height, surroundings: Height) -> Int {
  // It's the height less four fifths of the surroundings, to the nearest unit above.
  claim 0 <= 5 * result - (5 * height - 4 * surroundings) < 5

  Int(height) - Int(surroundings) * 4 / 5
}

// The least exposure that the pad has come down to. It sinks fast at first, while a few points bear
// all the rubbing, and then ever more slowly.
fn reach(handling: Handling) -> Int {
  if handling == 0 { return Int(u16.max_value()) }
  exposure(field_height, field_height) - 1600 + 1_400_000 / (handling + 250)
}

// How much is lost from a point that sticks through the pad by `depth`.
fn loss(depth: Int) -> Int {
  if depth <= 0 { return 0 }
  if depth < soft_depth { depth * depth / (2 * soft_depth) } else { depth - soft_depth / 2 }
}

// A point that sticks up further loses more, but never by more than the difference.
proof fn loss_grows_gently(less: Int, more: Int) {
  require -200_000 <= less <= more <= 200_000
  claim 0 <= loss(more) - loss(less) <= more - less
}

fn excess(height: Height, surroundings: Height, handling: Handling) -> Int {
  exposure(height, surroundings) - reach(handling)
}

pub fn worn_height(height: Height, surroundings: Height, handling: Handling) -> Height {
  // Wear only lowers the surface, and it never makes a hole.
  claim result <= height
  claim (result > 0) == (height > 0)
  claim if handling == 0 { result == height }

  // Wear does happen: a century takes something from any point 0.4 mm above a level field.
  claim if handling >= 100 and surroundings <= field_height and height >= field_height + 4000 {
    result < height
  }

  u16(Int(height) - loss(excess(height, surroundings, handling)))
}

// More handling never brings any metal back.
pub proof fn wear_only_deepens(height: Height, around: Height, sooner: Handling, later: Handling) {
  claim if sooner <= later {
    worn_height(height, around, later) <= worn_height(height, around, sooner)
  }

  if sooner <= later {
    loss_grows_gently(excess(height, around, sooner), excess(height, around, later))
  }
}

// A point that's at least as high as another, and no more sheltered, has always lost at least as
// much. So the other can't be touched before it is.
pub proof fn high_points_go_first(
  high: Height,
  around_high: Height,
  low: Height,
  around_low: Height,
  handling: Handling,
) {
  spec lost_high = high - worn_height(high, around_high, handling)
  spec lost_low = low - worn_height(low, around_low, handling)
  claim if high >= low and around_high <= around_low { lost_high >= lost_low }
  claim if exposure(high, around_high) >= exposure(low, around_low) { lost_high >= lost_low }

  if exposure(high, around_high) >= exposure(low, around_low) {
    loss_grows_gently(excess(low, around_low, handling), excess(high, around_high, handling))
  }
}

// In the same surroundings, a ridge may be worn level with the furrow beside it, but never below.
pub proof fn ridges_never_become_pits(
  high: Height,
  low: Height,
  around: Height,
  handling: Handling,
) {
  claim if high >= low {
    worn_height(high, around, handling) >= worn_height(low, around, handling)
  }

  // The ridge loses more, but never by more than it stood above the furrow.
  if high >= low {
    loss_grows_gently(excess(low, around, handling), excess(high, around, handling))
  }
}
