// The rule that guards her work. All her tabs share one save, and each change overwrites it. So
// before that, the coinage that's there is put aside in Earlier coins, unless it's
// - the one that this tab has in hand, of which the change is only a newer version,
// - a surprise that she hasn't changed, since those would crowd out her own coins, or
// - the very one that's about to be saved.
// views/keeping.stet makes the calls to storage, and overwrites nothing that it couldn't put aside.
import ./coinage { Coinage }
import ./draft { Saved }

// Where a coinage that replaces hers has come from.
pub type Origin = surprise | earlier_coins

// What one tab has taken up during one visit. The desk keeps this, since it does the taking up.
pub type Custody {
  taken_up: Int,

  // These are as they were invented, so one is known again however she comes back to it.
  surprises: List<Coinage>,
}

// The coinage that a tab opened on or last saved. It's in hand only until another is taken up.
pub type Held { coinage: Coinage, taken_up: Int }

pub fn Custody.new() -> Custody { Custody { taken_up: 0, surprises: [] } }

pub fn Custody.take_up(edit self, coinage: Coinage, origin: Origin) {
  @taken_up += 1
  if origin == :surprise { @surprises.push(coinage) }
}

pub fn Custody.hold(self, coinage: Coinage) -> Held { Held { coinage, taken_up: @taken_up } }

// What has to be put aside before `next` overwrites the save that's `found`.
pub fn Custody.to_put_aside(self, held: Held, found: Saved?, next: Coinage) -> Coinage? {
  saved = try found
  before = saved.coinage()
  is_hers = saved.is_hers and not @surprises.has(before)
  is_in_hand = held.coinage == before and held.taken_up == @taken_up
  if is_hers and not is_in_hand and before != next { before } else { none }
}

// Her other tabs don't know this one's surprises, so the save says whether it's one.
pub fn Custody.to_save(self, coinage: Coinage) -> Saved {
  Saved.of(coinage, not @surprises.has(coinage))
}

// A surprise that's still saved when a visit begins becomes hers.
pub fn adopt(edit saved: Saved) { saved.is_hers = true }
