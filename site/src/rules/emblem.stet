// What the reverse shows.

// `blazon` is how a catalog describes it.
pub table Emblem | title: Str | blazon: Str {
  lion           | "Lion"     | "A lion rampant"
  dragon         | "Dragon"   | "A winged dragon"
  eagle          | "Eagle"    | "An eagle displayed"
  owl            | "Owl"      | "An owl on a branch"
  stag           | "Stag"     | "A stag's head"
  kraken         | "Kraken"   | "A kraken"
  castle         | "Castle"   | "A castle with three towers"
  ship           | "Ship"     | "A ship under sail"
  oak            | "Oak"      | "An oak with its roots"
  sun            | "Sun"      | "The sun in splendor"
  rose           | "Rose"     | "A double rose"
  keys           | "Keys"     | "Two crossed keys"
}

pub table Surround | title: Str | blazon: Str {
  open             | "None"     | ""
  ring             | "Ring"     | " within a ring"
  wreath           | "Wreath"   | " within a wreath"
  shield           | "Shield"   | " on a shield"
}
