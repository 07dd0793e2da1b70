// Engraves the inscription, any date, and the border round them.
import math { tau }
import shading { Vec2, direction }
import ../rules/legend { Legend, Slot, ring_length }
import ./die { Die }
import ./patch { Node }
import ./punch { Dash, punch_for }

const border_radius: F32 = 86.2

// The words stand on a circle with their heads outward, and the date with its heads inward.
pub type Heads = outward | inward

const foot_radius: F32 = 66.5

// An accent reaches further than a tail does, so the date is set a little out, clear of the emblem.
const date_head_radius: F32 = 68.4
const letter_height: F32 = 12.6
const bead_radius: F32 = 1.9
const bead_count = 116

pub fn engrave_border(edit die: Die) {
  for bead in 0..bead_count {
    die.bead(
      direction(F32(tau) * F32(bead) / F32(bead_count)) * border_radius,
      bead_radius,
      fullness: 0.75,
    )
  }
}

pub fn engrave_legend(edit die: Die, legend: Legend) {
  for slot in legend.slots { engrave_letter(edit die, slot, :outward) }
  for slot in legend.date { engrave_letter(edit die, slot, :inward) }
}

// The letter is bent to its wedge of the ring, and narrowed to fill just that. With its head
// inward it's turned half round, so its left is at the wedge's end.
fn engrave_letter(edit die: Die, slot: Slot, heads: Heads) {
  punch = punch_for(slot.letter) else panic("a legend has only letters that have punches")
  squeeze = F32(slot.end - slot.start) / F32(punch.width)
  for dash in punch.dashes {
    nodes = [dash.from, dash.to].map(point => {
      distance = distance_at(point.y, heads)
      place = match heads {
        :outward => F32(slot.start) + point.x * squeeze
        :inward => F32(slot.end) - point.x * squeeze
      }

      Node {
        at: on_ring(place, distance),
        radius: dash.radius * squeeze * distance * F32(tau) / F32(ring_length),
      }
    })

    die.bar(nodes, 1.5)
  }
}

// How far a level of a punch is from the middle of the die. A capital's head is 0, and its
// foot 100.
fn distance_at(level: F32, heads: Heads) -> F32 {
  match heads {
    :outward => foot_radius + letter_height * (100.0 - level) / 100.0
    :inward => date_head_radius + letter_height * level / 100.0
  }
}

pub fn middle_of(slot: Slot, heads: Heads) -> Vec2 {
  on_ring(F32(slot.start + slot.end) / 2.0, distance_at(50.0, heads))
}

// The point at a place on the legend's ring, and a distance from the middle.
fn on_ring(place: F32, distance: F32) -> Vec2 {
  direction(F32(tau) * (place / F32(ring_length) + 0.25)) * distance
}
