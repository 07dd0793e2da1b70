// On this grid a cell is one unit of a drawing wide, and its middle is at a half.
fn blank() -> Die { Die(200) }

fn height_at(die: Die, x: Int, y: Int) -> F64 {
  F64(die.heights[(y + 100) * 200 + x + 100]).round_to(2)
}

const square = "0,0! 40,0! 40,40! 0,40! z"

test "a plate is flat on top, rounded at its edge, and leaves the field alone" {
  var die = blank()
  die.plate(square, 4, bevel: 3)
  expect [-1, 1, 20, 38, 40].map(x => height_at(die, x, 20)) == [0.0, 3.0, 4.0, 3.0, 0.0]
}

test "a line inside another makes a hole" {
  var die = blank()
  die.plate("{square}; 10,10! 30,10! 30,30! 10,30! z", 4)
  expect [5, 20, 35].map(x => height_at(die, x, 20)) == [4.0, 0.0, 4.0]
}

test "a ridge tapers by its radii, and a groove never cuts below the field" {
  var die = blank()
  die.ridge("0.5,0.5 40.5,0.5", [4, 4, 2], fullness: 0.5)
  expect [10, 20, 41, 50].map(x => height_at(die, x, 0)) == [2.0, 2.0, 0.75, 0.0]
  die.groove("10.5,-20 10.5,20", [5])
  expect height_at(die, 10, 0) == 0.0 and die.heights.all(height => height >= 0.0)
}

test "a shape that's laid over another hides it, and one that's merged doesn't" {
  var die = blank()
  die.plate(square, 4)
  die.plate(square, 1)
  expect height_at(die, 20, 20) == 4.0
  die.plate(square, 1, blend: :over(0.5))
  expect height_at(die, 20, 20) == 1.5
}

test "details stand on what has settled" {
  var die = blank()
  die.mound(square, 1, dome: 3, spread: 4)
  die.settle(1)
  die.bead(vec2(20.5, 20.5), 2, fullness: 1)
  expect height_at(die, 20, 20) == 6.0
}

test "a swelling lifts the relief, and not the field beside it" {
  var die = blank()
  die.plate(square, 4)
  die.swell(placement.at(5.5, 20.5), vec2(20, 10), 2)
  expect [-3, 5, 30].map(x => height_at(die, x, 20)) == [0.0, 6.0, 4.0]
}

test "a part on both sides is mirrored, and one that's off the die is dropped" {
  var die = blank()
  die.on_both_sides(
    (edit half) => half.within(placement.at(30, 0), (edit part) => part.plate(square, 4))
  )
  die.bead(vec2(500, 500), 3)
  expect [-50, 0, 50].map(x => height_at(die, x, 20)) == [4.0, 0.0, 4.0]
}
