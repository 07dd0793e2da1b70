// A coinage as it is saved. That began as a single coin, and still starts with one. So old saves
// open, and an older page finds at least the oldest coin in a new one.
import json { Json }
import ./coinage { Coinage, Coins }
import ./denomination { Denomination }
import ./design { Design }

// Words that were refused are kept too, since the design may hold only their first few letters.
pub data Refused { obverse: Text? = none, reverse: Text? = none }
pub Refused is Json

// `coins` is left out if the rest says it all, so that a coinage is saved in only one way.
pub data Draft { design: Design = Design {}, refused: Refused = Refused {}, coins: Coins? = none }
pub Draft is Json

pub fn Draft.of(coinage: Coinage) -> Draft {
  // Nothing is lost by saving.
  claim result.coinage() == coinage

  oldest = Draft {
    design: coinage.design(0),
    refused: Refused { obverse: coinage.refused_words, reverse: coinage.coins[0].refused_words },
    coins: none,
  }

  if oldest.coinage() == coinage { oldest } else { Draft { ..oldest, coins: coinage.coins } }
}

pub fn Draft.coinage(self) -> Coinage {
  claim if @coins is none {
    result.coins.size == 1
      and result.design(0) == @design
      and result.coins[0].name == ""
      and result.coins[0].worth == 1
  }

  Coinage {
    portrait: @design.portrait,
    obverse_words: @design.obverse_words,
    refused_words: @refused.obverse,
    coins: @coins
      else [Denomination { ..Denomination.of(@design), refused_words: @refused.reverse }],
  }
}
