// What the ruler in head.stet wears on the head and at the neck.
import shading { vec2 }
import ../rules/portrait { Collar, Hair, Headwear }
import ./curves { lines_of, stations }
import ./die { Die }
import ./ornament
import ./placement { Placement, along, at }

// A band that's worn round the head runs from the back of it to the brow.
const band_line = "-35,-12 -10,-27 19,-35"

pub fn add_headwear(edit die: Die, headwear: Headwear, hair: Hair) {
  // This smooths over the hair, so that what's worn lies on top of it.
  die.settle(3.0)

  // A bun or a braid is where the ribbons would hang.
  if headwear is :diadem | :laurel | :rays and hair is not :bun | :braid { add_ribbons(edit die) }
  match headwear {
    :bare => {}
    :diadem => add_diadem(edit die)
    :laurel => add_laurel(edit die)
    :crown => die.within(at(-6.5, -26, turn: -13), (edit tilted) => add_crown(edit tilted))
    :rays => add_rays(edit die)
    :helmet => add_helmet(edit die)
  }
}

fn add_ribbons(edit die: Die) {
  tails = "-36,-11 -43,-4 -42,7 -47,17; -36,-11 -39,1 -36,12 -40,25"
  die.ridge(tails, [1.0, 1.5, 2.1, 0.6], fullness: 0.6, blend: :over(0.8))
  bow = "-36,-12 -42,-19 -46,-16 -43,-12 -36,-11"
  die.ridge(bow, [1.2], blend: :over(0.9))
  die.bead(vec2(-36, -11.5), 2.4, blend: :over(0.8))
}

fn add_diadem(edit die: Die) {
  die.ridge(band_line, [4.0], fullness: 0.12, blend: :over(0.5))
  for offset in [F32(-3.4), 3.4] {
    die.within(
      at(0.35 * offset, offset),
      (edit edge) => edge.ridge(band_line, [0.9], blend: :over(0.7)),
    )
  }

  ornament.pearls(edit die, band_line, 13, 2.1)
  die.bead(vec2(20.5, -35.5), 4.6, fullness: 0.3, blend: :over(1.4))
  die.bead(vec2(20.5, -35.5), 2.6, blend: :add)
}

fn add_laurel(edit die: Die) {
  for station in reverse stations(lines_of("-34,-13 -14,-26 11,-37")[0], 6) {
    die.within(along(station.at, station.along), (edit sprig) => {
      for turn in [F32(-32), 32, 0] { ornament.leaf(edit sprig, at(0, 0, scale: 1.3, turn: turn)) }
    })
  }
}

// The crown is drawn upright, with the middle of its band at the origin.
fn add_crown(edit die: Die) {
  die.on_both_sides((edit half) => {
    points = "-1,0! -1,-12! 1.6,-12! 6,-6 11,-7! 13,-14! 15.4,-7.6! 20,-8 26,-16! 31,-16! 30,-2! z"
    half.plate(points, 0.6, bevel: 1.0, blend: :over(0.9))
    half.bead(vec2(13.2, -15.6), 2.3, blend: :over(1.0))
    ornament.trefoil(edit half, at(28, -15, scale: 0.85, turn: 12))
  })

  ornament.trefoil(edit die, at(0, -12, scale: 1.1))
  band = "-30,-4.5! 0,-2 30,-4.5! 29.5,3.5! 0,6 -29.5,3.5! z"
  die.plate(band, 0.3, bevel: 0.8, blend: :over(0.8))
  band_edges = "-30,-4.5 0,-2 30,-4.5; -29.5,3.5 0,6 29.5,3.5"
  die.ridge(band_edges, [1.3], fullness: 0.65, blend: :over(1.1))
  for index, station in stations(lines_of("-26,0 0,2 26,0")[0], 9) {
    if index % 2 == 1 {
      die.bead(station.at, 1.5, blend: :add)
    } else {
      die.within(
        along(station.at, station.along),
        (edit gem) => gem.plate("-4,0! 0,-2.7! 4,0! 0,2.7! z", 1.1, bevel: 2.2, blend: :add),
      )
    }
  }
}

fn add_rays(edit die: Die) {
  for station in stations(lines_of("-30,-16 -10,-27 14,-34")[0], 5) {
    turn = -44.0 + 46.0 * station.progress
    die.within(at(station.at.x, station.at.y, turn: turn), (edit ray) => {
      ray.plate("-5,1! 0,-23! 5,1! z", 1.3, bevel: 3.6, blend: :over(0.9))
    })
  }

  die.ridge(band_line, [2.6], fullness: 0.35, blend: :over(1.1))
}

fn add_helmet(edit die: Die) {
  // The crest is a row of bristles that stand out from the top of the bowl.
  for station in stations(lines_of("-37,-6 -35,-28 -18,-43 10,-43")[0], 26) {
    die.within(along(station.at, station.along), (edit tuft) => {
      tuft.ridge("0,0 -0.6,-6 -2.6,-11", [1.4, 2.0, 1.5], fullness: 0.55, blend: :over(1.0))
    })
  }

  bowl = "31,-20! 24,-29 15,-41 -4,-47 -25,-40 -37,-22 -35,-2 -28,11 -32,21! -17,18! -13,2 -10,-10 2,-14! 16,-19 z"
  die.plate(bowl, 1.0, bevel: 3.0, blend: :over(0.5))
  brim = "31,-20 16,-19 2,-14 -9,-11 -13,2 -17,18! -32,21"
  die.ridge(brim, [1.5], fullness: 0.6, blend: :over(1.2))
  seam = "24,-28 10,-26 -5,-20 -17,-12 -23,2 -28,11"
  die.ridge(seam, [1.0], fullness: 0.7, blend: :add)
  scroll = "8,-33 -6,-38 -20,-33 -25,-24 -19,-20 -14,-25 -18,-28"
  die.ridge(scroll, [0.5, 1.5, 1.2, 1.5], fullness: 0.6, blend: :add)
  for station in stations(lines_of("20,-23.4 8,-21.4 -5,-16.4 -14,-9 -18.5,3 -22,14")[0], 10) {
    die.bead(station.at, 1.2, blend: :add)
  }
}

pub fn add_collar(edit die: Die, collar: Collar) {
  match collar {
    :bare => {}
    :pearls => ornament.pearls(edit die, "-22,34 -8,42 8,45.5", 8, 2.3)
    :cloak => add_cloak(edit die)
    :ruff => add_ruff(edit die)
  }
}

fn add_cloak(edit die: Die) {
  cloth = "-24,30! -13,38 9,43! 15,48 19,53! 4,57 -16,54.5 -33,45! -29,36 z"
  die.plate(cloth, 1.3, bevel: 2.4, blend: :over(0.5))
  folds = "3,47 -11,43.6 -25,34; 2,49 -13,48 -29,39.5; 2,51 -12,52 -27,46.5; 8,47 12,49.5 15,53; 6,50 8,53 8.6,56"
  die.groove(folds, [0.4, 1.2, 0.5], fullness: 0.8)
  die.bead(vec2(3.5, 47), 5.0, fullness: 0.16, blend: :over(1.7))
  die.groove("3.5,43.6 6.9,47 3.5,50.4 0.1,47 z", [0.7])
  die.bead(vec2(3.5, 47), 2.2, blend: :add)
}

fn add_ruff(edit die: Die) {
  for station in stations(lines_of("-29,27 -10,38 16,43")[0], 11) {
    die.within(along(station.at, station.along), (edit pleat) => {
      pleat.ridge("0,-3.4 0,5", [2.6], fullness: 0.5, blend: :over(1.3))
      pleat.groove("0,-3 0,4.6", [1.0, 0.5, 1.1], fullness: 1.0)
    })
  }
}
