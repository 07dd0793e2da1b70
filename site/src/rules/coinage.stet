// The coins of one ruler. A coin is known by its index in `coins`, where the oldest comes first.
import ./denomination { Denomination }
import ./design { Design }
import ./ruler { Ruler }

pub const most_coins = 6

pub type Coins = List<Denomination> where 1 <= it.size <= most_coins

// The ruler is kept just once, so no coin can bear another.
pub data Coinage { ruler: Ruler = Ruler {}, coins: Coins = [Denomination {}] }

pub fn Coinage.of(design: Design) -> Coinage {
  claim result.coins.size == 1 and result.design(0) == design
  claim result.coins[0].name == "" and result.coins[0].worth == 1

  Coinage { ruler: Ruler.of(design), coins: [Denomination.of(design)] }
}

// All that a coin's faces and its weight are made from.
pub fn Coinage.design(self, index: Int) -> Design {
  require 0 <= index < @coins.size
  claim result.portrait == @ruler.portrait and result.obverse_words == @ruler.obverse_words
  spec own = @coins[index]
  claim result.emblem == own.emblem and result.surround == own.surround
  claim result.reverse_words == own.reverse_words and result.date == own.date
  claim result.metal == own.metal and result.size == own.size
  claim result.striking == own.striking and result.age == own.age

  coin = @coins[index]
  Design {
    portrait: @ruler.portrait,
    emblem: coin.emblem,
    surround: coin.surround,
    obverse_words: @ruler.obverse_words,
    reverse_words: coin.reverse_words,
    date: coin.date,
    metal: coin.metal,
    striking: coin.striking,
    age: coin.age,
    size: coin.size,
  }
}

// Whatever is done to what's one coin's own, every other is made as it was.
pub proof fn others_are_left_alone(before: Coinage, after: Coinage, index: Int) {
  require 0 <= index < before.coins.size, index < after.coins.size
  require after == Coinage { ..before, coins: after.coins }
  require after.coins[index] == before.coins[index]
  claim after.design(index) == before.design(index)
}

// The coins' indexes, in the order that they're shown.
pub fn Coinage.order(self) -> List<Int> {
  claim result.size == @coins.size and every index in result { 0 <= index < @coins.size }
  claim every index in 0..@coins.size { result.has(index) }

  // The dearer comes first, or on a tie, the older.
  claim every place in 1..result.size {
    @coins[result[place - 1]].worth > @coins[result[place]].worth
      or (@coins[result[place - 1]].worth == @coins[result[place]].worth
        and result[place - 1] < result[place])
  }

  List.filled_by(@coins.size, index => index).sorted_by(index => (-@coins[index].worth, index))
}

pub fn Coinage.first(self) -> Int { @order()[0] }

// Returns the copy's index.
pub fn Coinage.add_copy(edit self, original: Int) -> Int {
  require 0 <= original < @coins.size < most_coins
  claim result == old @coins.size and @coins.size == result + 1
  claim @coins[result] == Denomination { ..old @coins[original], name: "" }
  claim every index in 0..result {
    @coins[index] == old @coins[index] and @design(index) == old @design(index)
  }

  @coins.push(Denomination { ..@coins[original], name: "" })
  @coins.size - 1
}

pub fn Coinage.remove(edit self, unwanted: Int) {
  require 0 <= unwanted < @coins.size, @coins.size > 1
  claim @coins.size == old @coins.size - 1
  claim every index in 0..@coins.size {
    was = if index < unwanted { index } else { index + 1 }
    @coins[index] == (old @coins)[was] and @design(index) == (old self).design(was)
  }

  _ = @coins.remove(unwanted)
}

// Which coin to show when Undo or Redo has led here from `before`, so that she sees what it did.
pub fn Coinage.coin_to_show(self, before: Coinage, chosen: Int) -> Int {
  require 0 <= chosen < before.coins.size
  claim 0 <= result < @coins.size
  claim if @coins == before.coins { result == chosen }

  if @coins.size < before.coins.size { return @first() }
  for index, coin in @coins {
    if before.coins.get(index) == coin { continue }
    is_only_change = @coins[index + 1..].all(later => before.coins.has(later))
    return if is_only_change { index } else { @first() }
  }

  chosen
}

// The first coin that doesn't say what she wrote. The words round the head are on every coin.
pub fn Coinage.first_refused(self) -> Int? {
  claim (result is none)
    == (@ruler.refused_obverse_words is none
      and every coin in @coins { coin.refused_words is none and coin.refused_date is none })

  @order().first_where(index => {
    coin = @coins[index]
    @ruler.refused_obverse_words is not none
      or coin.refused_words is not none
      or coin.refused_date is not none
  })
}
