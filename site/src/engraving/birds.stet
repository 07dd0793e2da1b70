// The emblems that are birds.
import shading { direction, vec2 }
import ./curves { lines_of, stations }
import ./die { Die }
import ./ornament
import ./placement { Placement, at }

// A feather that grows from the origin along x.
fn feather(edit die: Die, place: Placement, length: F32, lift: F32) {
  die.within(place, (edit vane) => {
    vane.ridge("0,0 {length},0", [2.0, 2.9, 3.3, 3.1, 0.8], fullness: 0.4, blend: :over(lift))
    vane.groove("0,0 {length - 2.0},0", [0.55], fullness: 0.7)
  })
}

pub fn eagle(edit die: Die) {
  die.on_both_sides((edit half) => {
    for turn in [F32(62), 76] { feather(edit half, at(0, 22, turn: turn), 31, 1.0) }
    eagle_wing(edit half)
    ornament.limb(edit half, "6,14 17,26! 27,35", [6.6, 4.0, 1.8], at(27, 35, turn: 42))
  })

  feather(edit die, at(0, 22, turn: 90), 35, 1.4)
  body = "-6,-38 7,-38 8,-22 14,-6 10,14 0,29! -10,14 -14,-6 -7,-22 z"
  die.mound(body, 2.4, dome: 2.8, spread: 6)
  die.settle(1.0)
  plumage(edit die, top: -30, rows: [2, 3, 2, 3, 4, 5, 4, 3, 4, 3, 2])

  head = "8,-32 8,-45 0,-51 -9,-48! -17,-46 -18.6,-38! -15,-41! -8,-38 -6,-29 1,-27 z"
  die.plate(head, 1.6, bevel: 3.6, blend: :over(0.5))
  plumage(edit die, top: -33, rows: [3])
  beak = "-15,-42 -6,-41.6; -8.6,-48 -8.4,-43"
  die.groove(beak, [0.6])
  brow = "-6,-46.4 2,-47"
  die.ridge(brow, [1.1, 0.5], blend: :add)
  die.bead(vec2(-2.4, -44.4), 1.5, fullness: 1.0, blend: :cut)
}

fn eagle_wing(edit die: Die) {
  arm = "9,-4 19,-9 26,-19 28,-32"
  for station in stations(lines_of(arm)[0], 10) {
    (x, y, turn) = (station.at.x, station.at.y, 72.0 - 112.0 * station.progress)

    // Each long feather reaches the emblem's circle, apart from those that hang toward the leg.
    ahead = station.at.dot(direction(turn.to_radians()))
    to_circle = (ahead * ahead + 57.0 * 57.0 - station.at.length_squared()).sqrt() - ahead
    feather(edit die, at(x, y, turn: turn), min(to_circle, 20.0 + 60.0 * station.progress), 1.0)
  }

  for station in stations(lines_of(arm)[0], 9) {
    turn = 68.0 - 104.0 * station.progress
    feather(edit die, at(station.at.x, station.at.y, scale: 0.8, turn: turn), 15, 2.0)
  }

  die.ridge(
    "8,-6 17,-10 23.6,-19 26,-32 23,-37",
    [4.6, 3.6, 3.0, 1.6],
    fullness: 0.5,
    blend: :over(2.2),
  )
}

// Rows of small feathers down a breast, from the bottom up so that each overlaps the next.
fn plumage(edit die: Die, top: F32, rows: [Int]) {
  for row, count in reverse rows {
    for column in 0..count {
      x = 5.4 * (F32(column) - F32(count - 1) / 2.0)
      y = top + 5.0 * F32(row)
      die.ridge("{x},{y - 2.0} {x},{y + 5.0}", [2.6, 2.9, 0.9], fullness: 0.3, blend: :over(0.2))
    }
  }
}

pub fn owl(edit die: Die) {
  branch = "-40,37 -10,41 20,40 38,33"
  die.ridge(branch, [2.0, 3.0, 1.6], fullness: 1.0)
  die.on_both_sides((edit half) => {
    for turn in [F32(-96), -62] { ornament.leaf(edit half, at(37, 35, scale: 1.9, turn: turn)) }
    feather(edit half, at(3, 34, turn: 80), 21, 0.8)
    ornament.star(edit half, at(45, -16, scale: 0.8))
  })

  body = "0,-20 22,-12 23,14 12,35 0,38 -12,35 -23,14 -22,-12 z"
  die.mound(body, 2.0, dome: 2.6, spread: 9)
  die.settle(1.0)
  plumage(edit die, top: -8, rows: [6, 5, 6, 5, 6, 5, 4, 3])
  die.on_both_sides((edit half) => {
    for index in 0..4 {
      step = F32(index)
      feather(
        edit half,
        at(24.0 - 1.6 * step, -9.0 - step, turn: 98.0 + 2.0 * step),
        42.0 - 8.0 * step,
        0.9,
      )
    }

    talons = "7,34 3.6,43; 8,34 8,44; 9,34 12.4,42.6"
    half.ridge(talons, [1.6, 1.9, 0.6], blend: :over(1.4))
  })

  owl_head(edit die)
}

fn owl_head(edit die: Die) {
  head =
    "0,-45 13,-45! 25,-51! 25,-36! 25,-20 13,-9 0,-7 -13,-9 -25,-20 -25,-36! -25,-51! -13,-45! z"
  die.plate(head, 1.6, bevel: 4.0, blend: :over(1.2))
  die.on_both_sides((edit half) => {
    half.within(at(11.4, -27), (edit eye) => {
      eye.bead(vec2(0, 0), 11, fullness: 0.1, blend: :cut)
      eye.around(20, (edit ray) => ray.groove("0,7 0,11", [0.4, 0.7]))
      eye.bead(vec2(0, 0), 6.2, fullness: 0.3, blend: :add)
      eye.groove("0,-3.6 3.6,0 0,3.6 -3.6,0 z", [0.8], fullness: 1.0)
    })

    brow = "1,-28 8,-37.6 22,-46"
    half.ridge(brow, [1.2, 2.2, 0.6], fullness: 0.6, blend: :add)
  })

  beak = "0,-28! 3.8,-20! 0,-10! -3.8,-20! z"
  die.plate(beak, 1.6, bevel: 3.0, blend: :add)
}
