// What all the coins of a coinage share, which is the head and the words round it.
import json { Json }
import ./design { Design, Inscription }
import ./legend
import ./portrait { Portrait }

const opening = Design {}

pub data Ruler {
  portrait: Portrait = opening.portrait,
  obverse_words: Inscription = opening.obverse_words,

  // What was refused stays in its field to be mended, and never reaches a design.
  refused_obverse_words: Text? = none,
}

pub Ruler is Json { refused_obverse_words as "refused_words" }

pub fn Ruler.of(design: Design) -> Ruler {
  Ruler { portrait: design.portrait, obverse_words: design.obverse_words }
}

// Takes what's in the field of the obverse, as `Denomination.inscribe` does for the reverse.
pub fn Ruler.inscribe(edit self, words: Str) {
  // They're struck just as she typed them, or kept in their field while the head keeps its own.
  claim if @refused_obverse_words is some(refused) {
    refused == words and @obverse_words == old @obverse_words
  } else {
    @obverse_words == words
  }

  claim (@refused_obverse_words is none) == legend.fits(words)
  claim @portrait == old @portrait

  if Inscription.of(words) is some(accepted) { @obverse_words = accepted }
  @refused_obverse_words = if @obverse_words == words { none } else { words }
}
