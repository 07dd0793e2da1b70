// All that a coin's faces and its weight are made from. The same design always makes the same coin.
// Its name and its worth aren't struck, so only its Denomination has those.
import json { Json }
import unicode
import ./age { Age }
import ./coin { Side }
import ./emblem { Emblem, Surround }
import ./legend { Legend }
import ./metal { Metal }
import ./portrait { Portrait }
import ./sizing { CoinSize, standard_size }
import ./strike { Striking }
import ./wear { Handling }

// Only words that fit the rim can be part of a design.
pub type Inscription = Text where legend.fits(it)

pub const longest_date = 8

// This is empty for a coin that has no date.
pub type Date = Text where it.char_count() <= longest_date and it == unicode.trim(it)

// A date has to have its punches, and room beside the words round the emblem.
pub fn share_rim(words: Inscription, date: Date) -> Bool {
  claim result == legend.fits(words, date)

  date.is_empty() or legend.fits(words, date)
}

pub data Design {
  portrait: Portrait = Portrait {},
  emblem: Emblem = :dragon,
  surround: Surround = :ring,
  obverse_words: Inscription = "ALDRIC THE BOLD · KING OF VARN",
  reverse_words: Inscription = "✠ BY SALT AND STONE WE STAND ✠",
  date: Date = "",
  metal: Metal = :gold,
  striking: Striking = Striking {},
  age: Age = Age { handled: 50 },
  size: CoinSize = standard_size,
} where share_rim(reverse_words, date)

pub Design is Json

pub fn Design.legend(self, side: Side) -> Legend {
  spec letters = result.slots.map(slot => slot.letter)
  spec figures = result.date.map(slot => slot.letter)
  claim if side == :obverse {
    letters == @obverse_words.chars.list() and figures.is_empty()
  }

  claim if side == :reverse {
    letters == @reverse_words.chars.list() and figures == @date.chars.list()
  }

  if side == :obverse { legend_of(@obverse_words, "") } else { legend_of(@reverse_words, @date) }
}

pub fn legend_of(words: Inscription, date: Date) -> Legend {
  claim result.slots.map(slot => slot.letter) == words.chars.list()
  claim result.date.map(slot => slot.letter) == date.chars.list()

  legend.fit(words, date) catch _ { panic("a design's words always fit, along with its date") }
}

pub fn Design.handling(self) -> Handling {
  claim if @age.handled == 0 { result == 0 }
  claim if @metal == :silver { result == @age.handled }

  // Even the hardest metal wears at half the pace of silver.
  claim result >= @age.handled / 2

  @age.handled * @metal.softness / 100
}

// In one metal, more years in hand never count for less, and nothing else counts at all.
pub proof fn years_only_add_up(younger: Design, older: Design) {
  require younger.metal == older.metal, younger.age.handled <= older.age.handled
  claim younger.handling() <= older.handling()
}
