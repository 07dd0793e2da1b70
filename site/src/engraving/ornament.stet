// Small punches that portraits and emblems share.
import shading { vec2 }
import ./curves { lines_of, stations }
import ./die { Die }
import ./placement { Placement }

// A leaf 10 long, which grows from the origin along x.
pub fn leaf(edit die: Die, place: Placement) {
  die.within(place, (edit blade) => {
    blade.plate("0,0! 4.6,-2.3 10,0! 4.6,2.3 z", 0.8, bevel: 1.5, blend: :over(0.8))
    blade.groove("1,0 8.6,0", [0.45, 0.2], fullness: 0.7)
  })
}

// Three lobes on a stalk, about 11 tall, which stand on the origin.
pub fn trefoil(edit die: Die, place: Placement) {
  die.within(place, (edit flower) => {
    flower.on_both_sides(
      (edit half) => half.ridge(
        "0,0 2.6,-3.2 5.2,-2",
        [1.2, 1.9, 2.1],
        fullness: 0.6,
        blend: :over(1.0),
      )
    )
    flower.ridge("0,1 0,-11", [1.2, 1.7, 2.9, 0.5], fullness: 0.55, blend: :over(1.1))
    flower.bead(vec2(0, -0.4), 1.6, blend: :over(1.3))
  })
}

pub fn pearls(edit die: Die, line: Str, count: Int, radius: F32) {
  for station in stations(lines_of(line)[0], count) {
    die.bead(station.at, radius, fullness: 0.7, blend: :over(0.7))
  }
}

// A star of six points, 9 from its middle to each.
pub fn star(edit die: Die, place: Placement) {
  die.within(place, (edit whole) => {
    whole.around(6, (edit point) => point.plate("0,2! -2.8,-3! 0,-9.5! 2.8,-3! z", 2.2, bevel: 2.6))
  })
}

// Rows of waves, one below another, which reach as far to each side as is given.
pub fn waves(edit die: Die, half_widths: [Int]) {
  for row, half_width in half_widths {
    knots = List.filled_by(
      half_width / 2 + 1,
      knot => "{4 * knot - half_width},{6 * row + 3 * (knot % 2)}",
    )
    die.ridge(knots.join(" "), [0.8, 1.9, 1.9, 1.9, 0.8], blend: :over(0.6))
  }
}

// A leg, which ends in three claws that point along the x of `foot`.
pub fn limb(edit die: Die, line: Str, radii: [F32], foot: Placement) {
  die.ridge(line, radii, fullness: 0.62)
  die.within(foot, (edit paw) => {
    paw.ridge(
      "-1,0 3,-3.6 7.6,-4.4; -1,0 5,0 9.4,0.6; -1,0 2.6,3.8 6.4,5.4",
      [2.4, 2.3, 0.4],
      fullness: 1.0,
    )
  })
}
