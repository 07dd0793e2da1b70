// What the reverse shows.

// `blazon` is how a catalog describes it.
pub table Emblem | title: Str | blazon: Str {
  lion           | "Lion"     | "a lion rampant"
  dragon         | "Dragon"   | "a dragon with its wing raised"
  eagle          | "Eagle"    | "an eagle displayed"
  owl            | "Owl"      | "an owl on a branch"
  stag           | "Stag"     | "a stag's head"
  kraken         | "Kraken"   | "a kraken"
  castle         | "Castle"   | "a castle with three towers"
  ship           | "Ship"     | "a ship under sail"
  oak            | "Oak"      | "an oak with its roots"
  sun            | "Sun"      | "the sun in splendor"
  rose           | "Rose"     | "a double rose"
  keys           | "Keys"     | "two crossed keys"
}

pub table Surround | title: Str | blazon: Str {
  open             | "None"     | ""
  ring             | "Ring"     | " within a ring"
  wreath           | "Wreath"   | " within a wreath"
  shield           | "Shield"   | " on a shield"
}
