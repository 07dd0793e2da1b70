// Engraves a whole portrait, a layer at a time.
import ../rules/portrait { Portrait }
import ./die { Die }
import ./hair
import ./head
import ./placement
import ./regalia

pub fn engrave_bust(edit die: Die, portrait: Portrait) {
  filling = placement.at(2, 0, scale: 1.05)
  place = if portrait.facing == :left { placement.flipped.holding(filling) } else { filling }
  die.within(place, (edit turned) => engrave_facing_right(edit turned, portrait))
}

fn engrave_facing_right(edit die: Die, portrait: Portrait) {
  head.model_head(edit die, portrait)
  hair.add_bulk(edit die, portrait.hair, portrait.beard)
  die.settle(1.0)
  regalia.add_collar(edit die, portrait.collar)
  hair.dress_beard(edit die, portrait.beard)
  hair.dress_hair(edit die, portrait.hair)
  if portrait.kin == :orc { head.add_tusk(edit die) }
  regalia.add_headwear(edit die, portrait.headwear, portrait.hair)
  head.add_ear(edit die, portrait.kin)
}
