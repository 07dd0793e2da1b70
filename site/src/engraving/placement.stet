import shading { Vec2, direction, vec2 }

// Where a drawing goes: the place of its origin, and the steps that stand for 1 in x and in y.
pub data Placement { origin: Vec2, across: Vec2, down: Vec2 }

// `turn` is in degrees, clockwise.
pub fn at(x: F32, y: F32, scale: F32 = 1.0, turn: F32 = 0.0) -> Placement {
  along(vec2(x, y), direction(turn.to_radians()), scale)
}

// A placement whose x runs in the direction `heading`.
pub fn along(origin: Vec2, heading: Vec2, scale: F32 = 1.0) -> Placement {
  Placement { origin, across: heading * scale, down: vec2(-heading.y, heading.x) * scale }
}

// This swaps left and right.
pub const flipped = Placement { origin: vec2(0, 0), across: vec2(-1, 0), down: vec2(0, 1) }

pub fn Placement.of(self, point: Vec2) -> Vec2 { @origin + @step(point) }
pub fn Placement.scale(self) -> F32 { @across.length() }

fn Placement.step(self, by: Vec2) -> Vec2 { @across * by.x + @down * by.y }

// The placement of a part that's placed within this one.
pub fn Placement.holding(self, part: Placement) -> Placement {
  Placement { origin: @of(part.origin), across: @step(part.across), down: @step(part.down) }
}

expect at(10, 0, scale: 2).holding(flipped).of(vec2(1, 3)) == vec2(8, 6)
expect (at(0, 0, turn: 90).of(vec2(1, 0)) - vec2(0, 1)).length() < 1e-6
