// A coinage as it's written in an address.
import codec
import format { Flat }
import json { Json }
import ./coinage { Coinage, Coins }
import ./design { Design }
import ./ruler { Ruler }

data Linked { ruler: Flat<Ruler>, coins: Coins }
Linked is Json

// An old link is a single design. What tells it from a coinage is that it doesn't mention coins.
data Glance { coins: json.RawJson? = none }
Glance is Json

pub fn encode(coinage: Coinage) -> Text {
  require coinage.first_refused() is none

  codec.base64_url(json.encode(Linked { ruler: Flat(coinage.ruler), coins: coinage.coins }).bytes)
}

// Gives none if the link is damaged.
pub fn decode(link: Str) -> Coinage? {
  bytes = try codec.from_base64(link)
  text = try bytes.utf8()
  if (try json.try_decode<Glance>(text)).coins is none {
    return Coinage.of(try json.try_decode<Design>(text))
  }

  Linked { ruler, coins } = try json.try_decode<Linked>(text)
  coinage = Coinage { ruler: ruler.value, coins }
  if coinage.first_refused() is none { coinage } else { none }
}
