// Dresses the hair and the beard of the head in head.stet.
import ../rules/portrait { Beard, Hair }
import ./curves { lines_of, stations }
import ./die { Die }
import ./flow { Flow }
import ./placement

const scalp = "21.5,-31! 15,-24 7,-17 3.5,-4! -1,-5! -10,2 -13,11 -22,16.5! -34.5,-3 -36,-23 -24,-40 -4,-46 14,-40.5 z"

// Short hair spreads from the crown to the hairline, from the brow round to the nape.
const from_the_crown = """
  -22,-38 -8,-45.5 8,-43.5 23,-30; -21,-36 -6,-36 6,-31 16,-22; -21,-34 -9,-27 0,-17 5,-3;
  -22,-33 -18,-21 -13,-8 -11,9; -24,-33 -27,-20 -25,-2 -18,17; -25,-37 -36,-22 -34,-2 -24,17
  """

// Long hair is drawn back from the brow, and falls behind the ear.
const falling = """
  21,-29 13,-21 3,-12 -7,-3 -11,14 -9,30 -11,45; 18,-36 2,-32 -13,-22 -21,-3 -21,20 -22,47;
  13,-41 -8,-45.5 -28,-35 -36,-12 -34,12 -36,28 -34,42
  """

// Hair that's tied up is drawn from the hairline to the back of the head.
const gathered = """
  16,-39.5 -4,-45.5 -26,-37 -35,-14; 22,-30 2,-34 -18,-28 -33,-12; 11,-20 -3,-22 -18,-19 -32,-10;
  3,-6 -6,-11 -19,-10 -32,-8; -11,7 -17,3 -25,-1 -32,-6; -21,15 -27,9 -32,2 -35,-5
  """

// This comes before the head settles, since it's part of the form that the locks lie on.
pub fn add_bulk(edit die: Die, hair: Hair, beard: Beard) {
  if hair != :bald { die.mound(scalp, 1.6, dome: 3.6, spread: 9) }
  if hair == :long {
    fall = "-30,-30! -8,-10! -10,14 -8,30 -11,43! -22,45 -34,40! -37,28 -35,12 -37,-12 z"
    die.mound(fall, 1.8, dome: 3.4, spread: 7)
  }

  if beard == :long {
    die.mound("0,14! 26,18! 30,31 22,48! 12,41 2,30 z", 1.6, dome: 3.6, spread: 6)
  }

  if beard is :short | :curled {
    die.mound("0,14! 25,19! 28.5,28 22,34 8,31 z", 1.6, dome: 3.2, spread: 6)
  }
}

pub fn dress_hair(edit die: Die, hair: Hair) {
  match hair {
    :bald => {}
    :cropped => Flow(from_the_crown).tousle(edit die, [8, 13, 18, 22], 2.5)
    :curls => Flow(from_the_crown).curl(edit die, [3, 6, 9, 12, 14, 16, 17], 3.9)
    :long => Flow(falling).comb(edit die, 15, 1.6, wave: 0.05, waves: 3.5)
    :bun => {
      Flow(gathered).comb(edit die, 27, 1.45, wave: 0.014)
      add_bun(edit die)
    }
    :braid => {
      Flow(gathered).comb(edit die, 27, 1.45, wave: 0.008)
      add_braid(edit die)
    }
  }
}

fn add_bun(edit die: Die) {
  die.mound("-41,-21 -31,-10 -41,1 -51,-10 z", 1.4, dome: 3.6, spread: 5)
  coils = "-37,-20 -47,-13 -44,0; -34,-17 -43,-11 -40,0; -32,-13 -39,-8 -36,-1; -41,-20.5 -49.5,-12"
  die.groove(coils, [0.4, 0.9, 0.4], fullness: 0.8)
  die.ridge("-34.5,-19.5 -31,-10 -33.5,0", [1.7], fullness: 0.6, blend: :over(0.9))
}

fn add_braid(edit die: Die) {
  for station in reverse stations(lines_of("-33,-10 -39,6 -37,22 -31,38")[0], 9) {
    die.within(
      placement.along(station.at, station.along, 1.0 - 0.3 * station.progress),
      (edit link) => {
        link.ridge("0,4 4,2.6 8,-1", [2.2, 2.9, 1.2], fullness: 0.7, blend: :over(1.0))
        link.ridge("-3,-4 1,-2.6 5,1", [2.2, 2.9, 1.2], fullness: 0.7, blend: :over(1.0))
      },
    )
  }
}

// A beard grows from the line of the cheek, from the ear round to the lip.
const short_beard = "0,-3 -3,10 -2,22 5,30; 6,4 7,16 10,26 14,34; 16,14 18,21 20,28 22,35; 25,18.5 27.5,23 29,28 27,33"

const long_beard = "0,-3 -2,12 2,30 12,43; 7,6 8,20 12,35 17,47; 17,15 19,26 20,38 21,50; 25,18.5 29,28 28.5,39 24.5,49"

pub fn dress_beard(edit die: Die, beard: Beard) {
  match beard {
    :shaven => return
    :mustache => {}
    :short => Flow(short_beard).tousle(edit die, [8, 9, 9], 2.0)
    :curled => Flow(short_beard).curl(edit die, [7, 6, 6, 6, 5], 2.9)
    :long => Flow(long_beard).comb(edit die, 12, 1.5, wave: 0.05)
  }

  mustache = "28.4,8.6 23,10 19,14 17.6,21"
  die.ridge(mustache, [1.2, 1.9, 1.5, 0.4], fullness: 0.55, blend: :over(0.45))
  lower_mustache = "29,10.6 24.4,11.6 21.4,15 21,19"
  die.ridge(lower_mustache, [1.0, 1.3, 0.3], fullness: 0.6, blend: :over(0.5))
}
