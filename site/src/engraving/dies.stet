// Cuts the two dies. Each takes only what's engraved on it, so nothing else can spoil one.
import ../rules/design { Date, Inscription, legend_of }
import ../rules/emblem { Emblem, Surround }
import ../rules/grid { GridSize }
import ../rules/legend { Legend }
import ../rules/portrait { Portrait }
import ./arms { engrave_arms }
import ./bust { engrave_bust }
import ./die { Die }
import ./rim

pub fn obverse_die(portrait: Portrait, words: Inscription, grid_size: GridSize) -> Die {
  var die = Die(grid_size)
  engrave_bust(edit die, portrait)
  finish_die(edit die, legend_of(words, ""))
  die
}

pub fn reverse_die(
  emblem: Emblem,
  surround: Surround,
  words: Inscription,
  date: Date,
  grid_size: GridSize,
) -> Die {
  var die = Die(grid_size)
  engrave_arms(edit die, emblem, surround)
  finish_die(edit die, legend_of(words, date))
  die
}

fn finish_die(edit die: Die, legend: Legend) {
  rim.engrave_border(edit die)
  rim.engrave_legend(edit die, legend)
  die.soften(0.17)
}
