// How a coin is held, and where the lamp is. In the room, x runs right, y runs down, and z comes
// out of the screen. The coin is seen without perspective, so a face is drawn by a plain transform.
import shading { Vec2, Vec3, vec3 }
import ../rules/coin { Side }

// In degrees. `turn` swings the obverse toward the right, and `lean` then tips it downward.
pub data Pose { turn: F32 = 0.0, lean: F32 = 0.0 }

// The same coin, seen after it has been turned over from left to right.
pub fn Pose.turned_over(self) -> Pose { Pose { ..self, turn: @turn + 180.0 } }

// It can be spun all the way round, but only leaned so far.
pub fn Pose.tilted(self, turn: F32, lean: F32) -> Pose {
  Pose {
    turn: (@turn + turn + 180.0).floor_mod(360.0) - 180.0,
    lean: (@lean + lean).clamp(-70.0, 70.0),
  }
}

// The nearest pose in which it lies flat.
pub fn Pose.flat(self) -> Pose {
  Pose { turn: if @side_showing() == :obverse { 0.0 } else { -180.0 } }
}

// The same tilt with the obverse in front, and never so steep that a face is hard to read.
pub fn Pose.for_photograph(self) -> Pose {
  turn = (@turn + 90.0).floor_mod(180.0) - 90.0
  Pose { turn: turn.clamp(-30.0, 30.0), lean: @lean.clamp(-30.0, 30.0) }
}

// The directions, in the room, of a face's right, its bottom and its front.
pub data Frame { across: Vec3, down: Vec3, out: Vec3 }

pub fn Pose.frame(self, side: Side) -> Frame {
  turn = (if side == :obverse { self } else { @turned_over() }).turn.to_radians()
  lean = @lean.to_radians()
  out = vec3(0, lean.sin(), lean.cos())
  Frame {
    across: vec3(turn.cos(), 0, 0) - out * turn.sin(),
    down: vec3(0, lean.cos(), -lean.sin()),
    out: vec3(turn.sin(), 0, 0) + out * turn.cos(),
  }
}

// Each side has exactly half of the turn, even edge on, where a cosine could round either way.
pub fn Pose.side_showing(self) -> Side {
  if (F64(@turn) + 90.0).floor_mod(360.0) < 180.0 { :obverse } else { :reverse }
}

// `out` has length 1, so its z is 1 only when the face looks straight out of the screen.
pub fn Frame.is_tilted(self) -> Bool { @out.z < 1.0 }

pub fn Frame.to_room(self, point: Vec3) -> Vec3 {
  @across * point.x + @down * point.y + @out * point.z
}

pub fn Frame.from_room(self, point: Vec3) -> Vec3 {
  vec3(point.dot(@across), point.dot(@down), point.dot(@out))
}

// Where the lamp hangs over the cloth, from -1 to 1 each way. It hangs lower toward the sides.
pub data Lamp { x: F32 = -0.8, y: F32 = -0.76 }

pub fn Lamp.new(x: F32, y: F32) -> Lamp { Lamp { x: x.clamp(-1.0, 1.0), y: y.clamp(-1.0, 1.0) } }

pub fn Lamp.direction(self) -> Vec3 {
  height = 0.3 + 1.7 * (1.0 - max(@x * @x, @y * @y)).sqrt()
  vec3(@x, @y, height).normalize_or_zero()
}

expect Pose { turn: 80 }.side_showing() == :obverse
  and Pose { turn: 100 }.side_showing() == :reverse

expect Pose { turn: 20, lean: 30 }.frame(:obverse).out.x > 0.0
expect Pose { turn: 20, lean: 30 }.frame(:obverse).out.y > 0.0

expect not Pose {}.frame(:obverse).is_tilted()
  and not Pose { turn: 180 }.frame(:reverse).is_tilted()

expect Pose { turn: 1 }.frame(:obverse).is_tilted()
  and Pose { lean: -1 }.frame(:obverse).is_tilted()

expect Pose { turn: 170 }.tilted(20, 500) == Pose { turn: -170, lean: 70 }
expect Lamp(0, 0).direction() == vec3(0, 0, 1)
expect 0.2 < Lamp(9, -9).direction().z < 0.25
expect Pose { turn: 170, lean: 60 }.for_photograph() == Pose { turn: -10, lean: 30 }
expect Pose {}.for_photograph() == Pose {}
