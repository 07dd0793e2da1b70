// The outline of the blank that a coin is struck on, and what a clipper's shears leave of it. It's
// always as seen from the obverse.
import math { pi, tau }
import random

pub type Percent = Int where 0 <= it <= 100

// This stands for the accidents of one coin's making, such as its lumps and where it's cut.
pub type Seed = Int where 0 <= it <= 9999

pub table Shape | title: Str {
  hammered      | "Hammered"
  round         | "Round"
  octagon       | "Eight-sided"
  scalloped     | "Scalloped"
}

// An outline has a radius in each of this many directions, clockwise from three o'clock.
pub const direction_count = 720

const most_cuts = 7

pub type Outline { pub readonly radii: List<F64> } where radii.size == direction_count

pub fn angle_of(direction: Int) -> F64 { tau * F64(direction) / F64(direction_count) }

pub fn Outline.new(shape: Shape, seed: Seed) -> Outline {
  var dice = random.stream(seed, 0)
  phases = List.filled_by(12, _ => dice.float() * tau)
  roughness = if shape == :hammered { 1.0 } else { 0.1 }
  radii = List.filled_by(direction_count, direction => {
    angle = angle_of(direction)
    true_radius(shape, angle) + roughness * lumps(phases, angle)
  })

  Outline { radii }
}

fn true_radius(shape: Shape, angle: F64) -> F64 {
  match shape {
    :hammered => 0.925
    :round => 0.915
    :octagon => min(0.9 / ((angle + pi / 8.0).floor_mod(pi / 4.0) - pi / 8.0).cos(), 0.965)
    :scalloped => 0.93 + 0.028 * (12.0 * angle).cos()
  }
}

// Ripples round the edge, of which the faster ones are fainter.
fn lumps(phases: [F64], angle: F64) -> F64 {
  var total = 0.0
  for index, phase in phases {
    waves = F64(index + 2)
    total += 0.036 / (waves * waves.sqrt()) * (waves * angle + phase).sin()
  }

  total
}

// The outline once it has been clipped. As the amount grows, the cuts deepen and new ones begin.
pub fn Outline.clipped(self, amount: Percent, seed: Seed) -> Outline {
  // Shears can't add metal.
  claim every direction in 0..direction_count { not (result.radii[direction] > @radii[direction]) }

  cuts = cuts_for(amount, seed)
  radii = List.filled_by(direction_count, direction => {
    nearest = nearest_cut(cuts, angle_of(direction))
    if nearest < @radii[direction] { nearest } else { @radii[direction] }
  })

  Outline { radii }
}

// A straight cut, which passes at `distance` from the middle, in the direction `angle`.
data Cut { angle: F64, distance: F64 }

fn cuts_for(amount: Percent, seed: Seed) -> List<Cut> {
  var dice = random.stream(seed, 1), cuts = List<Cut>()
  first_angle = dice.float() * tau
  for index in 0..most_cuts {
    // Turning by about the golden angle keeps each new cut away from the earlier ones.
    angle = first_angle + 2.4 * F64(index) + 0.3 * dice.float()
    deepest = 0.13 + 0.1 * dice.float()
    start = 11 * index
    if amount > start {
      progress = F64(amount - start) / F64(100 - start)
      cuts.push(Cut { angle, distance: 0.92 - deepest * progress.sqrt() })
    }
  }

  cuts
}

// How far it is from the middle to the first cut that lies in this direction.
fn nearest_cut(cuts: [Cut], angle: F64) -> F64 {
  var nearest = F64.infinity()
  for cut in cuts {
    facing = (angle - cut.angle).cos()
    if facing > 0.0 { nearest = min(nearest, cut.distance / facing) }
  }

  nearest
}

// The radius at any angle.
pub fn Outline.radius_at(self, angle: F64) -> F64 {
  place = angle / tau * F64(direction_count)
  direction = place.floor().to_int_clamped(-10_000, 10_000).floor_mod(direction_count)
  fraction = place - place.floor()
  @radii[direction] * (1.0 - fraction) + @radii[(direction + 1) % direction_count] * fraction
}
