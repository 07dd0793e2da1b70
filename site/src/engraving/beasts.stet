// The emblems that are animals, but for the birds.
import shading { vec2 }
import ./curves { lines_of, stations }
import ./die { Die }
import ./flow { Flow }
import ./ornament
import ./placement { Placement, along, at }

// A lion rearing up, facing left.
pub fn lion(edit die: Die) {
  lion_body(edit die)
  lion_mane(edit die)
  lion_head(edit die)
}

fn lion_body(edit die: Die) {
  tail = "20,20 35,14 36,0 28,-14 30,-30 40,-33"
  die.ridge(tail, [2.6, 2.0, 1.8], fullness: 1.0)
  tassel = "38,-33 45,-27 44,-18 48,-11; 38,-33 48,-29 52,-20; 38,-33 40,-25 37,-18"
  die.ridge(tassel, [1.8, 3.0, 2.0, 0.3], blend: :over(0.6))
  far_foreleg = "-6,-12 -24,-11 -38,-21"
  ornament.limb(edit die, far_foreleg, [7.5, 4.6, 3.4, 4.2], at(-38, -21, scale: 1.2, turn: -140))
  far_hind_leg = "12,19 -6,19 -11,31 -26,32"
  ornament.limb(
    edit die,
    far_hind_leg,
    [9.5, 6.4, 3.6, 3.2, 4.2],
    at(-26, 32, scale: 1.2, turn: 178),
  )
  body = "-17,-16 2,-22 12,-7 17,5 26,16 24,29 8,25 -1,13 -15,3 z"
  die.mound(body, 2.0, dome: 3.2, spread: 6)
  near_hind_leg = "16,19 14,33 25,41 16,50"
  ornament.limb(
    edit die,
    near_hind_leg,
    [10.0, 7.0, 3.8, 3.4, 4.2],
    at(16, 50, scale: 1.2, turn: 170),
  )
  ribs = "1,0 5,6; 4,-3 8,3; 1,5 4,10"
  die.groove(ribs, [0.3, 0.8, 0.3])
  near_foreleg = "-6,-6 -20,6 -40,3"
  ornament.limb(edit die, near_foreleg, [8.5, 5.4, 3.6, 4.2], at(-40, 3, scale: 1.2, turn: -170))
  tufts = "-22,8 -24,14 -30,15; -28,7 -31,11 -36,12; -26,-9 -30,-5 -36,-6; 24,39 31,38 35,33; -10,32 -8,39 -2,41"
  die.ridge(tufts, [2.2, 1.7, 0.3], fullness: 0.9)
}

fn lion_mane(edit die: Die) {
  mane = "-12,-47 4,-42 10,-22 2,-6 -14,-6 -18,-24 z"
  die.mound(mane, 2.0, dome: 3.0, spread: 6)
  die.settle(2.0)
  Flow("-15,-30 -19,-18 -15,-3; -8,-36 -3,-20 -2,-3; -11,-49 6,-42 13,-16")
    .tousle(edit die, [5, 6, 7], 3.2)
}

fn lion_head(edit die: Die) {
  tongue = "-19,-33 -29,-33 -34,-36"
  die.ridge(tongue, [1.6, 1.4, 0.6], fullness: 1.2)
  head =
    "-6,-44 -16,-48 -21,-44.6! -29,-42.6! -29.4,-37.6! -19,-35 -26,-30! -24,-26.6! -13,-28 -6,-35 z"
  die.plate(head, 1.9, bevel: 3.6, blend: :over(1.0))
  die.bead(vec2(-6, -46), 3.2, fullness: 0.5, blend: :over(1.4))
  die.bead(vec2(-6.4, -45.6), 1.6, blend: :cut)
  brow = "-21,-43 -17,-44.6 -13,-43.6"
  die.ridge(brow, [0.7, 1.3, 0.5], blend: :add)
  eye = "-19.6,-41 -15,-41.6"
  die.groove(eye, [0.8, 1.3, 0.5], fullness: 1.0)
  die.bead(vec2(-27.6, -41.2), 1.7, blend: :add)
  fang = "-26.6,-37.4 -26.4,-34.4"
  die.ridge(fang, [1.0, 0.3], fullness: 1.2, blend: :over(1.0))
}

// A dragon with two legs and a raised wing, facing left.
pub fn dragon(edit die: Die) {
  wing = "-2,6! 4,-20! 9,-46! 22,-51! 24,-42 40,-38! 36,-28 51,-20! 41,-12 47,1! 30,0 18,12! z"
  die.plate(wing, 1.5, bevel: 2.0)
  fingers =
    "9,-42 22,-51; 9,-42 24,-41 40,-38; 9,-42 30,-33 51,-20; 9,-42 28,-22 47,1; 9,-42 19,-18 24,4"
  die.ridge(fingers, [2.2, 1.2], fullness: 1.5)
  far_leg = "-12,16 -26,22! -36,12"
  ornament.limb(edit die, far_leg, [5.6, 3.2, 2.6], at(-36, 12, turn: -150))

  spine = "-19,-35 -9,-27 -15,-10 -16,7 0,21 22,21 39,26 37,40 23,44 17,37 24,33"
  for station in stations(lines_of(spine)[0], 30)[..6] {
    die.within(
      along(station.at, station.along),
      (edit back) => back.plate("-3,-3! 3,-13! 3.6,-3! z", 2.0, bevel: 2.4),
    )
  }

  girths: [F32; 9] = [5.4, 6.2, 9.6, 10.6, 7.6, 5.0, 3.6, 2.4, 1.4]
  die.ridge(spine, girths, fullness: 0.52)
  barb = "21,29! 33,32! 24,38! 24.6,33! z"
  die.plate(barb, 2.2, bevel: 2.0)
  add_scales(edit die, spine, girths)
  arm = "-1,11 6,-14! 8,-43"
  die.ridge(arm, [4.8, 2.8, 2.4], fullness: 1.1)
  thumb = "8,-43 3,-50"
  die.ridge(thumb, [2.2, 0.3], fullness: 1.2)
  thigh = "6,22 -5,33"
  die.ridge(thigh, [7.4, 4.0], fullness: 0.5, blend: :over(2.4))
  ornament.limb(edit die, "-5,33 3,43! -9,48", [4.4, 3.0, 2.6], at(-9, 48, turn: 175))
  dragon_head(edit die)
}

fn add_scales(edit die: Die, spine: Str, girths: [F32]) {
  for index, station in stations(lines_of(spine)[0], 49)[..38] {
    girth = girths[(index + 3) / 6]
    die.within(along(station.at, station.along, girth / 9.0), (edit ring) => {
      scales = if index % 2 == 0 {
        "0,-8 2.6,-5.4 0,-2.7! 2.6,0 0,2.7! 2.6,5.4 0,8"
      } else {
        "0,-5.4 2.6,-2.7 0,0! 2.6,2.7 0,5.4"
      }

      ring.groove(scales, [0.75], fullness: 0.7)
    })
  }
}

fn dragon_head(edit die: Die) {
  horns = "-18,-40 -11,-47 -2,-55; -22,-41 -18,-49 -12,-55"
  die.ridge(horns, [2.6, 1.7, 0.3], fullness: 1.0)
  tongue = "-28,-30 -40,-27 -45,-22 -52,-23"
  die.ridge(tongue, [1.5, 1.1, 0.4], fullness: 1.2)
  head = "-13,-39 -22,-43 -28,-39.6! -38,-38 -42,-39.6! -44,-33.4! -27,-31! -38,-23! -35,-20.6! -22,-25 -14,-29 z"
  die.plate(head, 2.4, bevel: 3.6, blend: :over(1.4))
  teeth = "-40,-33 -39.4,-30; -35.6,-32.4 -35,-30; -35,-25 -35.6,-27"
  die.ridge(teeth, [1.1, 0.3], fullness: 1.6)
  brow = "-28,-37.6 -23,-40 -18,-39.4"
  die.ridge(brow, [0.7, 1.3, 0.5], blend: :add)
  eye = "-26,-35.6 -20.6,-36.8"
  die.groove(eye, [0.6, 1.5, 0.5], fullness: 1.0)
  die.bead(vec2(-40, -36.4), 0.9, blend: :cut)
}

// A stag's head, seen from the front.
pub fn stag(edit die: Die) {
  die.on_both_sides((edit half) => {
    beam = "6,2 20,-9 34,-22 35,-37 27,-50"
    half.ridge(beam, [3.4, 2.8, 2.2, 0.6], fullness: 1.0)
    tines = "12,-3 11,-14 6,-22; 24,-12 21,-25 14,-35; 34,-24 27,-34 19,-46; 29,-16 42,-17 52,-24; 35,-28 41,-32 44,-38"
    half.ridge(tines, [2.5, 1.9, 0.5], fullness: 1.0)
    ear = "11,9! 22,1 37,2! 29,12 13,16! z"
    half.plate(ear, 2.8, bevel: 3.0)
    half.groove("16,11 24,7 32,4.6", [0.8, 2.2, 0.4], fullness: 0.8)
  })

  head = "0,0 11,3 16,15 13,28 8,41 7.6,50 0,55 -7.6,50 -8,41 -13,28 -16,15 -11,3 z"
  die.mound(head, 2.4, dome: 2.8, spread: 6)
  die.swell(at(0, 32), vec2(6, 22), 0.9)
  die.on_both_sides((edit half) => {
    half.bead(vec2(7.6, 2), 4.0, fullness: 0.5, blend: :over(2.8))
    eye_socket = "6.6,24 10.6,20.4 14,17"
    half.groove(eye_socket, [0.6, 2.9, 0.6], fullness: 0.5)
    half.ridge("8.4,22.2 12.4,18.8", [0.8, 1.9, 0.8], blend: :add)
    half.groove("6.4,25 4.6,33 4.4,41", [0.7, 0.3], fullness: 0.6)
  })

  muzzle = "-5,45! 0,44 5,45! 3,50 0,51.6! -3,50 z"
  die.plate(muzzle, 1.0, blend: :add)
  die.on_both_sides((edit half) => half.bead(vec2(2.6, 47), 1.2, blend: :cut))
  ornament.star(edit die, at(0, -44))
}

pub fn kraken(edit die: Die) {
  arms = [
    "8,-2 26,-8 30,-26 34,-40 42,-35 39,-29",
    "8,2 28,8 44,-2 52,-11 55,-3 50,0",
    "6,4 18,21 36,20 48,25 44,35 38,31",
    "3,4 6,26 12,45 23,49 27,40 21,37",
  ]
  die.on_both_sides((edit half) => {
    for arm in arms {
      half.ridge(arm, [5.4, 4.4, 3.2, 2.0, 0.9], fullness: 0.7)
      for station in stations(lines_of(arm)[0], 16)[3..13] {
        half.bead(station.at, 2.3 - 1.6 * station.progress, fullness: 0.5, blend: :add)
        half.bead(station.at, 1.2 - 0.8 * station.progress, fullness: 1.2, blend: :cut)
      }
    }
  })

  mantle = "0,-55 15,-47 19,-30 12,-15 15,-4 9,8 0,11 -9,8 -15,-4 -12,-15 -19,-30 -15,-47 z"
  die.mound(mantle, 3.0, dome: 2.8, spread: 7)
  die.on_both_sides((edit half) => {
    half.bead(vec2(8, -5), 4.6, fullness: 0.35, blend: :add)
    half.groove("5.6,-4.4 10.4,-5.6", [0.6, 1.2, 0.6], fullness: 1.0)
    half.ridge("2.6,-8 8,-10.6 14,-11", [0.6, 1.6, 0.6], fullness: 0.6, blend: :add)
    for (x, y) in [(F32(4), F32(-46)), (10, -39), (3, -36), (11, -30), (5, -26)] {
      half.bead(vec2(x, y), 1.5, fullness: 0.4, blend: :add)
    }
  })
}
