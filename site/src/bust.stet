// Engraves a whole portrait, a layer at a time.
import ./die { Die }
import ./hair
import ./head
import ./placement
import ./portrait { Portrait }

pub fn engrave_bust(edit die: Die, portrait: Portrait) {
  filling = placement.at(2, -0.5, scale: 1.08)
  place = if portrait.facing == :left { placement.flipped.holding(filling) } else { filling }
  die.within(place, (edit turned) => engrave_facing_right(edit turned, portrait))
}

fn engrave_facing_right(edit die: Die, portrait: Portrait) {
  head.model_head(edit die, portrait)
  hair.add_bulk(edit die, portrait.hair, portrait.beard)
  die.settle(1.0)
  hair.dress_beard(edit die, portrait.beard)
  hair.dress_hair(edit die, portrait.hair)
  head.add_ear(edit die, portrait.kin)
  if portrait.kin == :orc { head.add_tusk(edit die) }
}
