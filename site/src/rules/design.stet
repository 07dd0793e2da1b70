// Everything that a person chooses about a coin. The same design always makes the same coin.
import json { Json }
import ./age { Age }
import ./coin { Side }
import ./emblem { Emblem, Surround }
import ./legend { Legend }
import ./metal { Metal }
import ./portrait { Portrait }
import ./sizing { CoinSize, standard_size }
import ./strike { Striking }
import ./wear { Handling }

// Only words that fit the rim can be part of a design.
pub type Inscription = Text where legend.fits(it)

pub data Design {
  portrait: Portrait = Portrait {},
  emblem: Emblem = :dragon,
  surround: Surround = :ring,
  obverse_words: Inscription = "ALDRIC THE BOLD · KING OF VARN",
  reverse_words: Inscription = "✠ BY SALT AND STONE WE STAND ✠",
  metal: Metal = :gold,
  striking: Striking = Striking {},
  age: Age = Age { handled: 50 },
  size: CoinSize = standard_size,
}

pub Design is Json

pub fn Design.legend(self, side: Side) -> Legend {
  spec letters = result.slots.map(slot => slot.letter)
  claim if side == :obverse { letters == @obverse_words.chars.list() }
  claim if side == :reverse { letters == @reverse_words.chars.list() }

  legend_of(if side == :obverse { @obverse_words } else { @reverse_words })
}

pub fn legend_of(words: Inscription) -> Legend {
  claim result.slots.map(slot => slot.letter) == words.chars.list()

  legend.fit(words) catch _ { panic("an Inscription always fits") }
}

pub fn Design.handling(self) -> Handling {
  claim if @age.handled == 0 { result == 0 }
  claim if @metal == :silver { result == @age.handled }

  // Even the hardest metal wears at half the pace of silver.
  claim result >= @age.handled / 2

  @age.handled * @metal.softness / 100
}

// In one metal, more years in hand never count for less, and nothing else counts at all.
pub proof fn years_only_add_up(younger: Design, older: Design) {
  require younger.metal == older.metal, younger.age.handled <= older.age.handled
  claim younger.handling() <= older.handling()
}
