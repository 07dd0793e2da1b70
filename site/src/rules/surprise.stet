// Invents a coinage, for someone who needs one in a hurry.
import random { Rng }
import ./age { Age }
import ./coinage { Coinage }
import ./denomination { Denomination }
import ./design { Inscription }
import ./emblem { Emblem, Surround }
import ./metal { Metal }
import ./outline { Shape }
import ./portrait { Beard, Chin, Collar, Facing, Hair, Headwear, Kin, Look, Nose, Portrait }
import ./ruler { Ruler }
import ./strike { Striking }

const kings =
  "OSRIC,BERENGAR,THÉODAN,MAGNUS,ULFGAR,CASIMIR,HALVARD,TANCRED,GORM,ÆTHEL,RUDOLF,ZOLTÁN"

const queens = "ISOLDE,SIGRÚN,MAEVE,ZENOBIA,ASTRID,ELOWEN,BRUNHILD,YSANNE,MORWEN,THYRA,LIVIA,INÊS"
const bynames = "II,III,IV,VII,IX,THE JUST,THE GRIM,THE WISE,THE LATE,THE TALL,THE MILD,THE LUCKY"
const realms = "VARN,ESKMARK,THULE,ORRERY,DUNMERE,THE FENS,KARST,LYONESSE,OSTRAVIA,THE ISLES,MIRK"

const mottoes = """
  SMALL BUT NOT FORGOTTEN,WE KEEP WHAT WE HOLD,NO TIDE SHALL MOVE US,BY SALT AND STONE WE STAND,
  THE LAMP IS STILL LIT,TO CLIP THIS IS DEATH,PEACE AND A FAIR PRICE,FROM THE DEEP WE RISE,
  ONE VALLEY UNDER HEAVEN,OLDER THAN THE HILLS,WINTER ALSO PASSES
  """

// From the cheapest to the dearest.
const names =
  "Mite,Farthing,Obol,Penny,Denier,Groat,Shilling,Mark,Thaler,Florin,Ducat,Noble,Crown,Sovereign"

pub fn invented_coinage(seed: Int) -> Coinage {
  var dice = random.new(seed)
  count = 3 + dice.below(3)

  // Each of these runs from the cheapest coin to the dearest.
  all_names = names.split(',').list()
  ranks = dice.sample(List.filled_by(all_names.size, rank => rank), count).sorted()
  sizes = dice.sample([15, 18, 21, 24, 27, 30, 34, 38, 42], count).sorted()
  metals = List.filled_by(count, _ => dice.below(Metal.all.size)).sorted().reversed()
  emblems = dice.sample(Emblem.all, count)

  var coins = List<Denomination>(), worth = 1
  for place in 0..count {
    coins.push(Denomination {
      name: all_names[ranks[place]],
      worth,
      size: sizes[place],
      emblem: emblems[place],
      surround: pick(edit dice, Surround.all),
      reverse_words: invented_motto(edit dice),
      metal: Metal.all[metals[place]],
      striking: invented_striking(edit dice),
      age: invented_age(edit dice),
    })

    worth *= pick(edit dice, [2, 3, 4, 5, 6, 10])
  }

  Coinage { ruler: invented_ruler(edit dice), coins }
}

fn invented_ruler(edit dice: Rng) -> Ruler {
  is_queen = dice.chance(0.5)
  Ruler {
    portrait: invented_portrait(edit dice, is_queen),
    obverse_words: invented_style(edit dice, is_queen),
  }
}

fn invented_portrait(edit dice: Rng, is_queen: Bool) -> Portrait {
  hairs: List<Hair> = if is_queen {
    [:curls, :long, :bun, :braid]
  } else {
    [:bald, :cropped, :curls, :long]
  }

  Portrait {
    kin: pick(edit dice, [Kin.human, :human, :human, :elf, :orc]),
    nose: pick(edit dice, Nose.all),
    chin: if is_queen and dice.chance(0.7) { :fine } else { pick(edit dice, Chin.all) },
    look: pick(edit dice, Look.all),
    hair: pick(edit dice, hairs),
    beard: if is_queen { :shaven } else { pick(edit dice, Beard.all) },
    headwear: pick(edit dice, Headwear.all),
    collar: pick(edit dice, Collar.all),
    facing: pick(edit dice, Facing.all),
  }
}

// The ruler's name and title.
fn invented_style(edit dice: Rng, is_queen: Bool) -> Text {
  name = one_of(edit dice, if is_queen { queens } else { kings })
  title = one_of(edit dice, if is_queen { "QUEEN,DUCHESS,LADY" } else { "KING,DUKE,PRINCE" })
  byname = one_of(edit dice, bynames)
  "{name} {byname} · {title} OF {one_of(edit dice, realms)}"
}

fn invented_motto(edit dice: Rng) -> Inscription {
  ornament = one_of(edit dice, "✠,★,·")
  "{ornament} {one_of(edit dice, mottoes)} {ornament}"
}

fn invented_striking(edit dice: Rng) -> Striking {
  miss = if dice.chance(0.5) { 9 } else { 0 }
  Striking {
    shape: pick(edit dice, [
      Shape.hammered,
      :hammered,
      :hammered,
      :round,
      :round,
      :octagon,
      :scalloped,
    ]),
    seed: dice.below(10_000),
    right: dice.below(2 * miss + 1) - miss,
    down: dice.below(2 * miss + 1) - miss,
    clipping: if dice.chance(0.3) { dice.below(35) } else { 0 },
  }
}

fn invented_age(edit dice: Rng) -> Age {
  Age { handled: 5 * dice.below(32), buried: if dice.chance(0.3) { 5 * dice.below(60) } else { 0 } }
}

fn pick<T: Copy>(edit dice: Rng, options: [T]) -> T { options[dice.below(options.size)] }

fn one_of(edit dice: Rng, list: Str) -> Text { pick(edit dice, list.split(',').list()).trim() }
