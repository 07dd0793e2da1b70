// What a coin is called, and what it's worth in the next coin down. None of this is struck.
import unicode
import ./coinage { Coinage }
import ./denomination { Denomination, Worth }

// `count` of the coin called `title` are worth `next_count` of the next one.
pub data Rate { count: Int, title: Text, next_count: Int, next_title: Text }

pub data Label { title: Text, is_named: Bool, rate: Rate? }

pub fn label_for(coinage: Coinage, index: Int) -> Label {
  require 0 <= index < coinage.coins.size
  claim result.title == title_of(coinage.coins[index])
  claim result.is_named == (visible_name(coinage.coins[index]) is not none)

  // Every coin but the last has a rate, which is against the coin that's shown next.
  spec order = coinage.order()
  claim (result.rate is none) == (index == order[order.size - 1])
  claim every place in 1..order.size {
    if order[place - 1] == index {
      result.rate == rate_between(coinage.coins[index], coinage.coins[order[place]])
    }
  }

  shown = coinage.order()
  place = shown.find(index) else panic("every coin is shown")
  coin = coinage.coins[index]
  Label {
    title: title_of(coin),
    is_named: visible_name(coin) is not none,
    rate: shown.get(place + 1).map(next => rate_between(coin, coinage.coins[next])),
  }
}

fn rate_between(coin: Denomination, next: Denomination) -> Rate {
  claim result.title == title_of(coin) and result.next_title == title_of(next)

  // Nobody gains or loses by the exchange.
  claim result.count >= 1 and result.next_count >= 1
  claim result.count * coin.worth == result.next_count * next.worth

  // It's in its lowest terms.
  claim every factor: Int {
    if factor > 1 {
      result.count % factor != 0 or result.next_count % factor != 0
    }
  }

  common = coin.worth.gcd(next.worth)
  prove every factor: Int {
    if factor > 1 {
      next.worth / common % factor != 0 or coin.worth / common % factor != 0
    }
  } by {
    no_factor_is_left(coin.worth, next.worth, factor)
  }

  Rate {
    count: next.worth / common,
    title: title_of(coin),
    next_count: coin.worth / common,
    next_title: title_of(next),
  }
}

// A factor that was left in both would make a greater common divisor than the greatest.
proof fn no_factor_is_left(one: Worth, other: Worth, factor: Int) {
  spec common = one.gcd(other)
  claim if factor > 1 { other / common % factor != 0 or one / common % factor != 0 }

  if factor > 1 and other / common % factor == 0 and one / common % factor == 0 {
    prove one % (common * factor) == 0 and other % (common * factor) == 0
  }
}

pub fn title_of(coin: Denomination) -> Text {
  visible_name(coin) else "{coin.striking.shape.title} {coin.metal.name} coin"
}

// Gives none if there's nothing in the name to see.
pub fn visible_name(coin: Denomination) -> Text? {
  name = unicode.trim(coin.name)
  if name.chars.list().all(is_unseen) { none } else { name }
}

fn is_unseen(character: Char) -> Bool {
  character == ' ' or not unicode.is_printable(character) or unicode.is_default_ignorable(character)
}

// The two sides of the rate, for a canvas.
pub fn Rate.halves(self) -> (Text, Text) {
  ("{@count} {isolated(@title)}", "= {@next_count} {isolated(@next_title)}")
}

// Without these marks, a name that reads from right to left would carry off the number after it.
pub fn isolated(title: Str) -> Text { "\u{2068}{title}\u{2069}" }
