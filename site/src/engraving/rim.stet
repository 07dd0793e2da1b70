// Engraves the inscription and the border round it.
import math { tau }
import shading { Vec2, direction }
import ../rules/legend { Legend, Slot, ring_length }
import ./die { Die }
import ./patch { Node }
import ./punch { Dash, punch_for }

const border_radius: F32 = 86.2

// The letters stand on a circle, with their heads outward.
const foot_radius: F32 = 66.5
const letter_height: F32 = 12.6
const bead_radius: F32 = 1.9
const bead_count = 116

pub fn engrave_border(edit die: Die) {
  for bead in 0..bead_count {
    die.bead(
      direction(F32(tau) * F32(bead) / F32(bead_count)) * border_radius,
      bead_radius,
      fullness: 0.75,
    )
  }
}

pub fn engrave_legend(edit die: Die, legend: Legend) {
  for slot in legend.slots { engrave_letter(edit die, slot) }
}

// The letter is bent to its wedge of the ring, and narrowed to fill just that.
fn engrave_letter(edit die: Die, slot: Slot) {
  punch = punch_for(slot.letter) else panic("a legend has only letters that have punches")
  squeeze = F32(slot.end - slot.start) / F32(punch.width)
  for dash in punch.dashes {
    nodes = [dash.from, dash.to].map(point => {
      distance = foot_radius + letter_height * (100.0 - point.y) / 100.0
      Node {
        at: on_ring(F32(slot.start) + point.x * squeeze, distance),
        radius: dash.radius * squeeze * distance * F32(tau) / F32(ring_length),
      }
    })

    die.bar(nodes, 1.5)
  }
}

pub fn middle_of(slot: Slot) -> Vec2 {
  on_ring(F32(slot.start + slot.end) / 2.0, foot_radius + letter_height / 2.0)
}

// The point at a place on the legend's ring, and a distance from the middle.
fn on_ring(place: F32, distance: F32) -> Vec2 {
  direction(F32(tau) * (place / F32(ring_length) + 0.25)) * distance
}
