// The features that a ruler's portrait is put together from.
import json { Json }

pub table Nose | title: Str {
  straight     | "Straight"
  hooked       | "Hooked"
  snub         | "Snub"
  broad        | "Broad"
}

pub table Chin | title: Str {
  firm         | "Firm"
  fine         | "Fine"
  jutting      | "Jutting"
  double       | "Double"
}

pub table Look | title: Str {
  calm         | "Calm"
  stern        | "Stern"
  merry        | "Merry"
  aged         | "Aged"
}

pub table Kin | title: Str {
  human       | "Human"
  elf         | "Elf"
  orc         | "Orc"
}

pub table Hair | title: Str {
  bald         | "Bald"
  cropped      | "Cropped"
  curls        | "Curls"
  long         | "Long"
  bun          | "Bun"
  braid        | "Braid"
}

pub table Beard | title: Str {
  shaven        | "None"
  mustache      | "Mustache"
  short         | "Short"
  curled        | "Curled"
  long          | "Long"
}

pub table Headwear | title: Str {
  bare             | "None"
  diadem           | "Diadem"
  laurel           | "Laurel"
  crown            | "Crown"
  rays             | "Rays"
  helmet           | "Helmet"
}

pub table Collar | title: Str {
  bare           | "None"
  pearls         | "Pearls"
  cloak          | "Cloak"
  ruff           | "Ruff"
}

pub table Facing | title: Str {
  left           | "Left"
  right          | "Right"
}

pub data Portrait {
  kin: Kin = :human,
  nose: Nose = :straight,
  chin: Chin = :firm,
  look: Look = :calm,
  hair: Hair = :long,
  beard: Beard = :short,
  headwear: Headwear = :crown,
  collar: Collar = :cloak,
  facing: Facing = :right,
}

pub Portrait is Json
