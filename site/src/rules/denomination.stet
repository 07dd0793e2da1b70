// What one coin of a coinage has of its own, which is everything but its ruler.
import json { Json }
import unicode
import ./age { Age }
import ./design { Date, Design, Inscription, share_rim }
import ./emblem { Emblem, Surround }
import ./metal { Metal }
import ./sizing { CoinSize }
import ./strike { Striking }

// A character is what a reader would count as one, whatever marks it carries.
pub type Name = Text where unicode.grapheme_count(it) <= 24

pub type Worth = Int where 1 <= it <= 10_000

const opening = Design {}

pub data Denomination {
  name: Name = "",
  worth: Worth = 1,
  size: CoinSize = opening.size,
  emblem: Emblem = opening.emblem,
  surround: Surround = opening.surround,
  reverse_words: Inscription = opening.reverse_words,
  date: Date = opening.date,

  // What was refused stays in its field to be mended, and never reaches a design.
  refused_words: Text? = none,
  refused_date: Text? = none,
  metal: Metal = opening.metal,
  striking: Striking = opening.striking,
  age: Age = opening.age,
} where share_rim(reverse_words, date)

pub Denomination is Json

// An unnamed coin of worth 1.
pub fn Denomination.of(design: Design) -> Denomination {
  Denomination {
    size: design.size,
    emblem: design.emblem,
    surround: design.surround,
    reverse_words: design.reverse_words,
    date: design.date,
    metal: design.metal,
    striking: design.striking,
    age: design.age,
  }
}

// Commas are allowed only between thousands, since "2,5" may mean two and a half.
pub fn read_worth(typed: Str) -> Worth? {
  text = unicode.trim(typed)
  number = try text.replace(",", "").parse_digits(10)
  if text.has(',') and text != number.with_commas() { return none }
  Worth.of(number)
}

expect ["1", " 60 ", "10000", "10,000"].filter_map(read_worth) == [1, 60, 10_000, 10_000]

expect ["", "0", "-1", "2.5", "2,5", "1e3", "10001", "ten", "9".repeat(30)].all(
  text => read_worth(text) is none
)
