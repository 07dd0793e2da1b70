// The notation that the letters, the portraits and the emblems are drawn in.
//
// "0,0 10,5 20,0" is a smooth line through three points, with y pointing down. A "!" after a point
// makes it a corner, a "z" at the end closes the line, and a ";" begins another.
import shading { Vec2, vec2 }

// A line as a chain of short, straight pieces. A closed one ends where it began.
pub type Line = List<Vec2> where it.size >= 2

data Knot { at: Vec2, is_corner: Bool }

const pieces_per_curve = 8

// The drawings are all written in the source, so a slip in one is a bug, and panics.
pub fn lines_of(drawing: Str) -> List<Line> {
  drawing.split(';').list().filter(part => not part.is_blank()).map(line_of)
}

fn line_of(text: Str) -> Line {
  words = text.words().list()
  is_closed = words.last() == some("z")
  knots = words.filter(word => word != "z").map(knot_of)
  var points: List<Vec2> = [knots[0].at]
  for index in 0..(if is_closed { knots.size } else { knots.size - 1 }) {
    next = (index + 1) % knots.size
    leaving = heading(knots, index, is_closed)
    arriving = heading(knots, next, is_closed)
    add_curve(edit points, knots[index].at, leaving, knots[next].at, arriving)
  }

  points
}

fn knot_of(word: Str) -> Knot {
  (x, y) = (word.strip_suffix("!") else word).cut(',')
  Knot { at: vec2(number(x), number(y else "")), is_corner: word.ends_with("!") }
}

fn number(text: Str) -> F32 {
  F32(text.to_float() else panic("a drawing has a bad number"))
}

// The direction in which the line runs through a knot, or none at a corner or an end.
fn heading(knots: [Knot], index: Int, is_closed: Bool) -> Vec2? {
  is_end = not is_closed and (index == 0 or index == knots.size - 1)
  if is_end or knots[index].is_corner { return none }
  here = knots[index].at
  inward = (here - knots[(index + knots.size - 1) % knots.size].at).normalize_or_zero()
  outward = (knots[(index + 1) % knots.size].at - here).normalize_or_zero()
  (inward + outward).normalize()
}

// Adds a Bézier curve, without its first point.
fn add_curve(edit points: List<Vec2>, from: Vec2, leaving: Vec2?, to: Vec2, arriving: Vec2?) {
  handle = (to - from).length() * 0.36
  pull_from = from + (leaving else Vec2.zero()) * handle
  pull_to = to - (arriving else Vec2.zero()) * handle

  // At a corner, the curve aims straight at its other handle.
  first = if leaving is none { from.mix(pull_to, 0.4) } else { pull_from }
  second = if arriving is none { to.mix(pull_from, 0.4) } else { pull_to }
  for piece in 1..pieces_per_curve {
    t = F32(piece) / F32(pieces_per_curve)
    middle = first.mix(second, t)
    points.push(from.mix(first, t).mix(middle, t).mix(middle.mix(second.mix(to, t), t), t))
  }

  points.push(to)
}

// A place on a line, and the direction that the line has there.
pub data Station { at: Vec2, along: Vec2, progress: F32 }

// A number of places that are evenly spaced from one end of a line to the other.
pub fn stations(line: [Vec2], count: Int) -> List<Station> {
  require line.size >= 2, count >= 2

  var distances: List<F32> = [0.0]
  for index in 1..line.size {
    distances.push(distances[index - 1] + (line[index] - line[index - 1]).length())
  }

  List.filled_by(count, station => {
    progress = F32(station) / F32(count - 1)
    distance = progress * distances[line.size - 1]
    end = distances.partition_point(passed => passed < distance).clamp(1, line.size - 1)
    step = line[end] - line[end - 1]
    along = step.normalize_or_zero()
    Station { at: line[end - 1] + along * (distance - distances[end - 1]), along, progress }
  })
}
