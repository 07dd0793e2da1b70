// The rule that guards her work. All her tabs share one save, and each change overwrites it. So
// before that, the coinage that's there is put aside in Earlier coins, unless it's
// - the one that this tab has in hand, of which the change is only a newer version,
// - a surprise that she hasn't changed, since those would crowd out her own coins, or
// - the very one that's about to be saved.
// views/keeping.stet makes the calls to storage, and overwrites nothing that it couldn't put aside.
import ./coinage { Coinage }
import ./draft { Saved }

// Where a coinage that replaces hers has come from.
pub type Origin = surprise | earlier_coins

// What one tab knows, during one visit.
pub type Custody {
  // The coinage that it opened on or last saved, or none if it has since taken up another.
  in_hand: Coinage?,

  // As they were invented, so one is known again however she comes back to it.
  surprises: List<Coinage>,
}

pub fn Custody.new(opening: Coinage) -> Custody { Custody { in_hand: opening, surprises: [] } }

// The next coinage to be saved is another one, and not a change to the last.
pub fn Custody.take_up(edit self, coinage: Coinage, origin: Origin) {
  @in_hand = none
  if origin == :surprise { @surprises.push(coinage) }
}

pub fn Custody.note_saved(edit self, coinage: Coinage) { @in_hand = coinage }

// What has to be put aside before `next` overwrites the save that's `found`.
pub fn Custody.to_put_aside(self, found: Saved?, next: Coinage) -> Coinage? {
  saved = try found
  before = saved.coinage()
  is_hers = saved.is_hers and not @surprises.has(before)
  if is_hers and before != @in_hand and before != next { before } else { none }
}

// Her other tabs don't know this one's surprises, so the save says whether it's one.
pub fn Custody.to_save(self, coinage: Coinage) -> Saved {
  Saved.of(coinage, not @surprises.has(coinage))
}

// A surprise that's still saved when a visit begins becomes hers.
pub fn adopt(edit saved: Saved) { saved.is_hers = true }
