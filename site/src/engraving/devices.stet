// The emblems that aren't animals.
import shading { direction, vec2 }
import ./curves { lines_of, stations }
import ./die { Die }
import ./ornament
import ./placement { Placement, along, at }

pub fn castle(edit die: Die) {
  masonry(edit die, half_width: 30, top: -2, bottom: 36, height: 2.0)
  tower(edit die, half_width: 12, top: -34, bottom: -6)
  die.on_both_sides((edit half) => {
    half.within(at(31, 0), (edit side) => tower(edit side, half_width: 9, top: -20, bottom: 36))
    battlements = "14,-1! 14,-7! 19,-7! 19,-1! z; 2,-1! 2,-7! 9,-7! 9,-1! z"
    half.plate(battlements, 3.0, bevel: 1.0)
  })

  die.ridge("0,-40 0,-57", [0.9], fullness: 1.6)
  pennant = "0,-56! 7,-55 19,-52! 8,-49.5 0,-48! z"
  die.plate(pennant, 1.6)

  gate = "-9,36! -9,20! 0,8! 9,20! 9,36!"
  die.plate("{gate} z", 0.0, blend: :over(0.2))
  portcullis = "-4.5,14 -4.5,30; 0,9 0,30; 4.5,14 4.5,30; -8,19 8,19; -8,25 8,25"
  die.ridge(portcullis, [0.9], fullness: 1.2)
  die.ridge(gate, [1.8], blend: :over(1.8))
  die.ridge("-41,38 41,38", [2.4], fullness: 1.3)
  die.within(at(0, 45), (edit moat) => ornament.waves(edit moat, [32, 20]))
}

fn tower(edit die: Die, half_width: F32, top: F32, bottom: F32) {
  masonry(edit die, half_width, top, bottom, height: 3.2)
  eaves = half_width + 2.5
  die.plate(rectangle(-eaves, top - 3.0, eaves, top + 2.0), 3.8, bevel: 1.2)
  for left in [-eaves, -2.5, eaves - 5.0] {
    die.plate(rectangle(left, top - 8.5, left + 5.0, top), 3.8, bevel: 1.2)
  }

  window =
    "-2.4,{top + 18.0}! -2.4,{top + 10.0}! 0,{top + 7.0} 2.4,{top + 10.0}! 2.4,{top + 18.0}! z"
  die.plate(window, 2.4, bevel: 0.8, blend: :cut)
}

// A wall of blocks, with every other course set over by half a block.
fn masonry(edit die: Die, half_width: F32, top: F32, bottom: F32, height: F32) {
  die.plate(rectangle(-half_width, top, half_width, bottom), height, bevel: 1.8)
  for course in 0..((bottom - top) / 5.5).round().to_int_clamped(0, 20) {
    y = top + 5.5 * F32(course)
    die.groove("{-half_width},{y} {half_width},{y}", [0.6], fullness: 1.0)
    for joint in -4..=4 {
      x = 9.0 * F32(joint) + 4.5 * F32(course % 2)
      if x.abs() < half_width - 2.0 {
        die.groove("{x},{y + 0.8} {x},{y + 4.7}", [0.55], fullness: 1.0)
      }
    }
  }
}

fn rectangle(left: F32, top: F32, right: F32, bottom: F32) -> Text {
  "{left},{top}! {right},{top}! {right},{bottom}! {left},{bottom}! z"
}

pub fn ship(edit die: Die) {
  stays = "0,-44 -42,6; 0,-44 43,4"
  die.ridge(stays, [0.7], fullness: 1.3)
  mast = "0,20 0,-55"
  die.ridge(mast, [1.8, 1.1], fullness: 1.2)
  pennant = "0,-55! -8,-54 -22,-49! -9,-48.5 0,-47! z"
  die.plate(pennant, 1.6)
  sail = "-24,-37! 25,-40! 32,-17 26,6! 3,1 -22,7! -18,-15 z"
  die.mound(sail, 1.6, dome: 2.8, spread: 8)
  seams = "-14,-37 -8,-16 -12,4; -4,-38 2,-17 -2,1; 6,-38.5 12,-17 8,1; 16,-39 22,-17 17,3"
  die.groove(seams, [0.8], fullness: 0.7)
  yard = "-28,-37 29,-40.5"
  die.ridge(yard, [1.2, 1.9, 1.2], fullness: 1.9)

  hull = "-47,4! -30,16 0,19 30,16 48,2! 38,27 18,37 -18,37 -38,28 z"
  die.mound(hull, 2.0, dome: 2.6, spread: 5)
  planks = "-43,14 -28,24 0,27 28,24 44,13; -38,25 -22,31 0,32.5 22,31 38,24"
  die.groove(planks, [0.7], fullness: 0.9)
  stern = "-38,24 -47,6 -49,-8 -43,-15 -39,-10 -42,-7"
  die.ridge(stern, [3.4, 2.4, 1.2], fullness: 1.0)
  prow = "38,24 47,5 47,-10 50,-18 56,-15"
  die.ridge(prow, [3.4, 2.2, 2.0, 3.0, 1.2], fullness: 1.0)
  die.settle(1.5)
  for station in stations(lines_of("-29,15 0,19 29,15")[0], 7) {
    die.bead(station.at, 4.5, fullness: 0.25, blend: :over(0.9))
    die.bead(station.at, 1.5, blend: :add)
  }

  die.within(at(0, 38), (edit sea) => ornament.waves(edit sea, [40, 32, 20]))
}

pub fn oak(edit die: Die) {
  die.on_both_sides((edit half) => {
    roots = "2,28 9,39 22,40 35,44; 2,30 6,43 14,48 19,53; 0,34 1,46 4,55"
    half.ridge(roots, [4.6, 2.4, 0.7], fullness: 0.8)
    boughs = "1,20 9,7 26,6 38,10; 1,12 9,-6 23,-12 37,-15; 0,4 4,-16 15,-27 22,-35"
    half.ridge(boughs, [4.4, 2.4, 1.1], fullness: 0.8)
  })

  trunk = "0,36 0,10 0,-38"
  die.ridge(trunk, [8.0, 5.6, 3.0, 1.2], fullness: 0.6)
  bark = "-3,36 -2,20 -4,8; 2,38 2.6,22 0.6,2"
  die.groove(bark, [0.3, 0.8, 0.3])
  die.on_both_sides((edit half) => {
    oak_sprig(edit half, at(37, 10, turn: 14))
    oak_sprig(edit half, at(36, -15, turn: -20))
    oak_sprig(edit half, at(21, -33, turn: -55))
    for (x, y, turn) in [(F32(22), F32(6), F32(70)), (17, 4, -26), (18, -11, -48), (4, -17, -76)] {
      oak_leaf(edit half, at(x, y, turn: turn))
    }
  })

  oak_sprig(edit die, at(0, -39, turn: -90))
}

fn oak_sprig(edit die: Die, place: Placement) {
  die.within(place, (edit sprig) => {
    for turn in [F32(-58), 58, 0] { oak_leaf(edit sprig, at(0, 0, turn: turn)) }
    sprig.bead(vec2(1, 0), 2.4, blend: :over(1.8))
  })
}

fn oak_leaf(edit die: Die, place: Placement) {
  lobes = "0,0! 4,-3.2 6,-2.2! 8.6,-5 10.6,-2.8! 13.6,-4 14.4,-1.9! 18,0 14.4,1.9! 13.6,4 10.6,2.8! 8.6,5 6,2.2! 4,3.2 z"
  die.within(place, (edit leaf) => {
    leaf.plate(lobes, 1.4, bevel: 1.8, blend: :over(1.0))
    leaf.groove("1,0 15,0", [0.7, 0.3], fullness: 1.0)
  })
}

pub fn sun(edit die: Die) {
  die.around(8, (edit part) => {
    part.plate("-6.5,-23! 0,-59! 6.5,-23! z", 3.0, bevel: 6.0)
    part.within(at(0, 0, turn: 22.5), (edit flame) => {
      flame.ridge("0,-24 2.4,-33 -2.4,-42 1.6,-50 0,-56", [4.4, 2.8, 0.4], fullness: 0.6)
    })
  })

  die.mound("0,-25 25,0 0,25 -25,0 z", 3.0, dome: 1.8, spread: 9, bevel: 2.0)
  die.groove("0,-22 22,0 0,22 -22,0 z", [0.6])
  die.on_both_sides((edit half) => {
    half.swell(at(9, -4), vec2(8, 5.5), -1.1)
    half.swell(at(11, 6), vec2(9, 8), 0.8)
    brow = "15.6,-7.6 9.6,-10.6 3,-7.6"
    half.ridge(brow, [0.4, 1.3, 0.9], fullness: 0.5, blend: :add)
    eyelids = "4.4,-3.6! 9,-6 13.8,-3.6! 9,-2 z"
    half.ridge(eyelids, [0.7], fullness: 0.7, blend: :add)
    half.bead(vec2(9, -4), 1.7, fullness: 0.5, blend: :add)
    half.bead(vec2(2.8, 5), 1.9, fullness: 0.4, blend: :add)
  })

  nose = "0,-7 0,4.4"
  die.ridge(nose, [1.6, 2.6], fullness: 0.5, blend: :add)
  lips = "-7,10.4 0,11 7,10.4; -5.6,12 0,14 5.6,12"
  die.ridge(lips, [0.5, 1.6, 0.5], fullness: 0.5, blend: :add)
}

pub fn rose(edit die: Die) {
  die.around(5, (edit part) => {
    part.within(at(0, 0, turn: 36), (edit barb) => {
      barb.plate("-8,-38! -5,-50 0,-59! 5,-50 8,-38! z", 2.2, bevel: 5.0)
    })
  })

  die.around(5, (edit part) => petal(edit part, lift: 1.2))
  die.within(at(0, 0, scale: 0.58, turn: 36), (edit inner) => {
    inner.around(5, (edit part) => petal(edit part, lift: 2.6))
  })

  die.bead(vec2(0, 0), 10, fullness: 0.08, blend: :over(3.2))
  for seed in 0..19 {
    die.bead(direction(2.4 * F32(seed)) * (1.9 * F32(seed).sqrt()), 1.6, blend: :add)
  }
}

// A heart-shaped petal, with its tip turned over.
fn petal(edit die: Die, lift: F32) {
  heart = "0,0! -24,-33 -22,-45 -11,-51 0,-49! 11,-51 22,-45 24,-33 z"
  die.plate(heart, 0.9, bevel: 2.0, blend: :over(lift))
  die.swell(at(0, -33), vec2(19, 13), -0.9)
  veins = "0,-14 0,-40; -3,-16 -10,-38; 3,-16 10,-38"
  die.groove(veins, [0.8, 0.3], fullness: 0.6)
  die.on_both_sides((edit half) => {
    fold = "23,-33 20,-43 10,-47.6 0,-45.6"
    half.ridge(fold, [1.0, 3.2, 3.2, 2.2], fullness: 0.5, blend: :over(lift + 0.5))
  })
}

pub fn keys(edit die: Die) {
  die.on_both_sides((edit half) => half.within(at(0, 0, turn: 40), key))
  cord = "-5,-2.4 5,-2.4; -5,2.4 5,2.4"
  die.ridge(cord, [2.2], blend: :over(3.0))
  ornament.star(edit die, at(0, -40))
  ornament.star(edit die, at(0, 44, scale: 0.8))
  die.on_both_sides((edit half) => ornament.star(edit half, at(45, 6, scale: 0.8)))
}

fn key(edit die: Die) {
  wards = "0,-50! 21,-50! 21,-44! 15,-44! 15,-41! 21,-41! 21,-36! 15,-36! 15,-33! 21,-33! 21,-27! 0,-27! z"
  die.plate("{wards}; 6,-44! 10,-44! 10,-33! 6,-33! z", 2.6)
  shank = "0,-54 0,24"
  die.ridge(shank, [3.2], fullness: 0.8, blend: :over(1.2))
  collars = "-3,-22 3,-22; -3,16 3,16; -4,21 4,21"
  die.ridge(collars, [2.2], blend: :over(2.4))
  die.within(at(0, 40), (edit bow) => {
    bow.around(4, (edit lobe) => {
      lobe.ridge("-5,-5 -5.6,-11 0,-15 5.6,-11 5,-5", [2.3], fullness: 1.0, blend: :over(1.0))
      lobe.bead(vec2(5, -5), 2.8, blend: :over(1.6))
    })
  })
}
