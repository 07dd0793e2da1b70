// How a coin is held, and where the lamp is. In the room, x runs right, y runs down, and z comes
// out of the screen. The coin is seen without perspective, so a face is drawn by a plain transform.
import shading { Vec2, Vec3, vec3 }
import ./coin { Side }

// In degrees. `turn` swings the obverse toward the right, and `lean` then tips it downward.
pub data Pose { turn: F32 = 0.0, lean: F32 = 0.0 }

// The same coin, seen after it has been turned over from left to right.
pub fn Pose.turned_over(self) -> Pose { Pose { ..self, turn: @turn + 180.0 } }

// The directions, in the room, of a face's right, its bottom and its front.
pub data Frame { across: Vec3, down: Vec3, out: Vec3 }

pub fn Pose.frame(self, side: Side) -> Frame {
  turn = (if side == :obverse { self } else { @turned_over() }).turn.to_radians()
  lean = @lean.to_radians()
  out = vec3(0, lean.sin(), lean.cos())
  Frame {
    across: vec3(turn.cos(), 0, 0) - out * turn.sin(),
    down: vec3(0, lean.cos(), -lean.sin()),
    out: vec3(turn.sin(), 0, 0) + out * turn.cos(),
  }
}

pub fn Pose.side_showing(self) -> Side {
  if @frame(:obverse).out.z >= 0.0 { :obverse } else { :reverse }
}

pub fn Frame.to_room(self, point: Vec3) -> Vec3 {
  @across * point.x + @down * point.y + @out * point.z
}

pub fn Frame.from_room(self, point: Vec3) -> Vec3 {
  vec3(point.dot(@across), point.dot(@down), point.dot(@out))
}

// The lamp's bearing is in degrees clockwise from the top, and its elevation is above the table.
pub data Lamp { bearing: Bearing = 320, elevation: Elevation = 48 }

pub type Bearing = Int where 0 <= it < 360
pub type Elevation = Int where 10 <= it <= 90

pub fn Lamp.direction(self) -> Vec3 {
  (bearing, elevation) = (F32(@bearing).to_radians(), F32(@elevation).to_radians())
  vec3(bearing.sin() * elevation.cos(), -bearing.cos() * elevation.cos(), elevation.sin())
}

expect Pose { turn: 80 }.side_showing() == :obverse
  and Pose { turn: 100 }.side_showing() == :reverse

expect Pose { turn: 20, lean: 30 }.frame(:obverse).out.x > 0.0
expect Pose { turn: 20, lean: 30 }.frame(:obverse).out.y > 0.0
expect Lamp { bearing: 90, elevation: 60 }.direction().x.is_near(0.5, 1e-5)
