// What one coin of a coinage has of its own, which is everything but its ruler.
import json { Json }
import unicode
import ./age { Age }
import ./design { Date, Design, Inscription, share_rim }
import ./emblem { Emblem, Surround }
import ./legend
import ./metal { Metal }
import ./sizing { CoinSize }
import ./strike { Striking }

// A character is what a reader would count as one, whatever marks it carries.
pub type Name = Text where unicode.grapheme_count(it) <= 24

pub type Worth = Int where 1 <= it <= 10_000

const opening = Design {}

pub data Denomination {
  name: Name = "",
  worth: Worth = 1,
  size: CoinSize = opening.size,
  emblem: Emblem = opening.emblem,
  surround: Surround = opening.surround,
  reverse_words: Inscription = opening.reverse_words,
  date: Date = opening.date,

  // What was refused stays in its field to be mended, and never reaches a design.
  refused_words: Text? = none,
  refused_date: Text? = none,
  metal: Metal = opening.metal,
  striking: Striking = opening.striking,
  age: Age = opening.age,
} where share_rim(reverse_words, date)

pub Denomination is Json

// An unnamed coin of worth 1.
pub fn Denomination.of(design: Design) -> Denomination {
  Denomination {
    size: design.size,
    emblem: design.emblem,
    surround: design.surround,
    reverse_words: design.reverse_words,
    date: design.date,
    metal: design.metal,
    striking: design.striking,
    age: design.age,
  }
}

// Takes what's in the two fields of the reverse. Each is struck if it can be, so one that was
// refused for want of room is struck as soon as the other has made way.
pub fn Denomination.inscribe(edit self, words: Str, date: Str) {
  // Each is either struck just as she typed it, or kept in its field while the coin keeps its own.
  claim if @refused_words is some(refused) {
    refused == words and @reverse_words == old @reverse_words
  } else {
    @reverse_words == words
  }

  claim if @refused_date is some(refused) {
    refused == date and @date == old @date
  } else {
    @date == unicode.trim(date)
  }

  // Neither is refused if it could be struck beside what the coin now has.
  claim if @refused_words is not none { not can_strike(words, @date) }
  claim if @refused_date is not none { not can_strike(@reverse_words, unicode.trim(date)) }

  // Nothing else about the coin changes.
  claim @name == old @name and @worth == old @worth and @size == old @size
  claim @emblem == old @emblem and @surround == old @surround and @metal == old @metal
  claim @striking == old @striking and @age == old @age

  trimmed = unicode.trim(date)
  if can_strike(words, trimmed) {
    (@reverse_words, @date) = (words, trimmed)
  } else if can_strike(words, @date) {
    @reverse_words = words
  } else if can_strike(@reverse_words, trimmed) {
    @date = trimmed
  }

  @refused_words = if @reverse_words == words { none } else { words }
  @refused_date = if @date == trimmed { none } else { date }
}

fn can_strike(words: Str, date: Str) -> Bool {
  claim result
    == (legend.fits(words)
      and date.char_count() <= 8
      and date == unicode.trim(date)
      and legend.fits(words, date))

  inscription = Inscription.of(words) else return false
  share_rim(inscription, Date.of(date) else return false)
}

// Commas are allowed only between thousands, since "2,5" may mean two and a half.
pub fn read_worth(typed: Str) -> Worth? {
  text = unicode.trim(typed)
  number = try text.replace(",", "").parse_digits(10)
  if text.has(',') and text != number.with_commas() { return none }
  Worth.of(number)
}

expect ["1", " 60 ", "10000", "10,000"].filter_map(read_worth) == [1, 60, 10_000, 10_000]

expect ["", "0", "-1", "2.5", "2,5", "1e3", "10001", "ten", "9".repeat(30)].all(
  text => read_worth(text) is none
)
