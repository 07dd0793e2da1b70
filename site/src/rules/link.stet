// A coinage as it's written in an address.
import codec
import json { Json }
import ./coinage { Coinage }
import ./design { Design }

// An old link is a single design. What tells it from a coinage is that it doesn't mention coins.
data Glance { coins: json.RawJson? = none }
Glance is Json

pub fn encode(coinage: Coinage) -> Text {
  require coinage.first_refused() is none

  codec.base64_url(json.encode(coinage).bytes)
}

// Gives none if the link is damaged.
pub fn decode(link: Str) -> Coinage? {
  bytes = try codec.from_base64(link)
  text = try bytes.utf8()
  if (try json.try_decode<Glance>(text)).coins is none {
    return Coinage.of(try json.try_decode<Design>(text))
  }

  coinage = try json.try_decode<Coinage>(text)
  if coinage.first_refused() is none { coinage } else { none }
}
