// A coinage as it is saved. That began as a single coin, and still starts with one. So old saves
// open, and an older page finds at least the oldest coin in a new one.
import format { Flat }
import json { Json }
import ./coinage { Coinage, Coins }
import ./denomination { Denomination }
import ./design { Design }
import ./ruler { Ruler }

// Words that were refused are kept too, since the design may hold only their first few letters.
pub data Refused { obverse: Text? = none, reverse: Text? = none }
pub Refused is Json

// What the oldest coin's design doesn't say. `coins` is left out if there's no more to say, so that
// a coinage is saved in only one way.
pub data Rest { refused: Refused = Refused {}, coins: Coins? = none }
pub Rest is Json

// This is how each of Earlier coins is kept.
pub data Draft { design: Design = Design {}, rest: Flat<Rest> = Flat(Rest {}) }
pub Draft is Json

// This is how her latest coinage is kept. Its design isn't nested, so a plain one can be read too.
pub data Saved {
  design: Flat<Design>,
  rest: Flat<Rest>,

  // This is false for a surprise that she hasn't changed, so that her other tabs can tell.
  is_hers: Bool = true,
}

pub Saved is Json

pub fn Draft.of(coinage: Coinage) -> Draft {
  // Nothing is lost by saving.
  claim result.coinage() == coinage

  refused = Refused {
    obverse: coinage.ruler.refused_obverse_words,
    reverse: coinage.coins[0].refused_words,
  }

  oldest = Draft { design: coinage.design(0), rest: Flat(Rest { refused, coins: none }) }
  if oldest.coinage() == coinage { return oldest }
  Draft { ..oldest, rest: Flat(Rest { refused, coins: coinage.coins }) }
}

pub fn Draft.coinage(self) -> Coinage {
  claim if @rest.value.coins is none {
    result.coins.size == 1
      and result.design(0) == @design
      and result.coins[0].name == ""
      and result.coins[0].worth == 1
  }

  Rest { refused, coins } = @rest.value
  Coinage {
    ruler: Ruler { ..Ruler.of(@design), refused_obverse_words: refused.obverse },
    coins: coins else [Denomination { ..Denomination.of(@design), refused_words: refused.reverse }],
  }
}

pub fn Saved.of(coinage: Coinage, is_hers: Bool) -> Saved {
  claim result.coinage() == coinage and result.is_hers == is_hers

  Draft { design, rest } = Draft.of(coinage)
  Saved { design: Flat(design), rest, is_hers }
}

pub fn Saved.coinage(self) -> Coinage { Draft { design: @design.value, rest: @rest }.coinage() }
