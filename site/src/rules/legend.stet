// Sets an inscription round the rim. Each letter gets a slot, which is a wedge of the ring that no
// other letter has. If the words are long, first the gaps close, then the letters narrow, and then
// the words are refused. A date is set at the foot of the same ring, and is tightened with them.
import ../engraving/punch { Width, punch_for }

// Places on the ring are in tenths of a degree, clockwise from the bottom. The letters are sized so
// that this is also a punch's unit.
pub const ring_length = 3600

const top = ring_length / 2

// This much is left clear on each side of the bottom, or of a date that's there, to show where the
// words begin and end.
const margin = 60

const room = ring_length - 2 * margin
const widest_gap = 30
const narrowest_gap = 10

// Each step takes one from the gap, or once that's at its narrowest, one percent from the letters.
pub type Tightness = Int where 0 <= it <= tightest

const gap_steps = widest_gap - narrowest_gap
const tightest = gap_steps + 40

pub data Slot { letter: Char, start: Int, end: Int }

pub type Refusal = no_punch(Char) | too_long

pub type Legend {
  pub readonly slots: List<Slot>,

  // These lie across the bottom, so the places on its right are negative.
  pub readonly date: List<Slot>,
  pub readonly tightness: Tightness,
}
  // Every slot lies within one turn, so the last letter can't come round onto the first.
  claim every slot in @slots { margin <= slot.start < slot.end <= ring_length - margin }
  // Each letter comes after all the earlier ones, with a gap between them.
  claim every later in 0..@slots.size {
    every earlier in 0..later { @slots[earlier].end + narrowest_gap <= @slots[later].start }
  }
  // The date lies within one turn too, and is centered on the bottom, to within a place.
  claim every slot in @date { margin - top <= slot.start < slot.end <= top - margin }
  claim @date.is_empty() or (@date[0].end + @date[@date.size - 1].start).abs() <= 1
  // It runs counterclockwise, which down there is from left to right.
  claim every later in 0..@date.size {
    every earlier in 0..later { @date[later].end + narrowest_gap <= @date[earlier].start }
  }
  // No part of it comes near the words, at their beginning or at their end.
  claim every figure in @date {
    every slot in @slots {
      figure.end + margin <= slot.start and slot.end + margin <= figure.start + ring_length
    }
  }

// How wide the letters are, as a percentage of their natural width.
pub fn Legend.letter_percent(self) -> Int {
  claim 60 <= result <= 100

  letter_percent(@tightness)
}

fn letter_percent(tightness: Tightness) -> Int { 100 - max(tightness - gap_steps, 0) }

fn gap(tightness: Tightness) -> Int { max(widest_gap - tightness, narrowest_gap) }

// The part of the ring that a letter takes, along with the gap that's shared out on its two sides.
fn advance(width: Width, tightness: Tightness) -> Int {
  claim gap(tightness) < result <= 230

  (width * letter_percent(tightness) + 99) / 100 + gap(tightness)
}

fn length(widths: [Width], tightness: Tightness) -> Int {
  widths.sum(width => advance(width, tightness))
}

// The claims below measure words by `length`, so this says what that comes to, in plain numbers.
pub proof fn tightening_goes_by_steps(width: Width, tightness: Tightness) {
  // At their loosest, letters have their own width and a gap of 3 degrees.
  claim advance(width, 0) == width + 30

  // At their tightest, they have 60% of that width and a gap of 1 degree, in 348 degrees of room.
  claim advance(width, tightest) == (width * 60).ceil_div(100) + 10 and room == 3480

  // The gaps close before the letters narrow, and no step loosens anything.
  claim if letter_percent(tightness) < 100 { gap(tightness) == 10 }
  claim if tightness < tightest { advance(width, tightness + 1) <= advance(width, tightness) }
}

spec fn is_narrowed(slot: Slot, width: Width, percent: Int) -> Bool {
  width * percent <= 100 * (slot.end - slot.start) < width * percent + 100
}

spec fn are_narrowed(slots: [Slot], percent: Int) -> Bool {
  every slot in slots {
    width_of(slot.letter) is some(width) and is_narrowed(slot, width, percent)
  }
}

fn width_of(letter: Char) -> Width? { punch_for(letter)?.width }

pub fn fit(text: Str, date: Str = "") -> Legend fails Refusal {
  // The inscription and the date have exactly the letters that were typed, in order.
  claim if succeeds { result.slots.map(slot => slot.letter) == text.chars.list() }
  claim if succeeds { result.date.map(slot => slot.letter) == date.chars.list() }

  // It's refused only for a letter that has no punch, or if it's too long at its very tightest.
  spec typed = text.chars.list() + date.chars.list()
  spec known_widths = typed.filter_map(width_of)
  claim if fails {
    typed.any(letter => width_of(letter) is none) or length(known_widths, tightest) > room
  }

  // A refusal gives the true reason, and a letter that it names is one of hers.
  claim if fails refusal {
    match refusal {
      :no_punch(letter) => typed.has(letter) and width_of(letter) is none
      :too_long => typed.all(letter => width_of(letter) is not none)
    }
  }

  // Each letter's slot is as wide as its punch, narrowed as much as all the others.
  claim if succeeds { are_narrowed(result.slots, result.letter_percent()) }
  claim if succeeds { are_narrowed(result.date, result.letter_percent()) }

  // It's tightened no more than it has to be.
  claim if succeeds {
    every looser in 0..result.tightness { length(known_widths, looser) > room }
  }

  (letters, figures) = (text.chars.list(), date.chars.list())
  if (letters + figures).first_where(letter => width_of(letter) is none) is some(letter) {
    fail Refusal.no_punch(letter)
  }

  (widths, figure_widths) = (letters.filter_map(width_of), figures.filter_map(width_of))
  tightness = loosest_fit(widths + figure_widths) else fail Refusal.too_long
  Legend {
    slots: lay_out(letters, widths, tightness),
    date: lay_out(figures, figure_widths, tightness).map(at_foot),
    tightness,
  }
}

fn loosest_fit(widths: [Width]) -> Tightness? {
  // Letters are tightened no more than they have to be, and refused only if nothing would do.
  claim if result is some(tightness) {
    length(widths, tightness) <= room
      and every looser in 0..tightness { length(widths, looser) > room }
  }

  claim if result is none { length(widths, tightest) > room }

  for tightness in 0..=tightest {
    if length(widths, tightness) <= room { return tightness }
  }

  none
}

// Centers the words on the top of the ring.
fn lay_out(letters: [Char], widths: [Width], tightness: Tightness) -> List<Slot> {
  proved require letters.size == widths.size, length(widths, tightness) <= room
  claim result.map(slot => slot.letter) == letters
  claim every index, slot in result { is_narrowed(slot, widths[index], letter_percent(tightness)) }

  // They run in order, from `first` to `last`.
  spec first = (ring_length - length(widths, tightness) + gap(tightness)) / 2
  spec last = first + length(widths, tightness) - gap(tightness)
  claim every slot in result { first <= slot.start < slot.end <= last }
  claim result.is_empty() or (result[0].start == first and result[result.size - 1].end == last)
  claim every later in 0..result.size {
    every earlier in 0..later { result[earlier].end + narrowest_gap <= result[later].start }
  }

  var slots = List<Slot>()
  var start = (ring_length - length(widths, tightness) + gap(tightness)) / 2
  for index, letter in letters {
    invariant slots.is_empty() or slots[slots.size - 1].end + gap(tightness) == start

    next = start + advance(widths[index], tightness)
    slots.push(Slot { letter, start, end: next - gap(tightness) })
    start = next
  }

  slots
}

// The slot that's straight below one at the top, so what's on the left stays on the left.
fn at_foot(slot: Slot) -> Slot {
  Slot { ..slot, start: top - slot.end, end: top - slot.start }
}

pub fn fits(text: Str, date: Str = "") -> Bool {
  claim result == (fit(text, date) succeeds)

  _ = fit(text, date) catch _ { return false }
  true
}
