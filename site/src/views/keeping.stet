// Keeps her coinage in the browser.
import storage
import ../rules/coinage { Coinage }
import ../rules/draft { Draft, Saved }
import ../rules/shelf { Shelf }
import ./links

const opening = Saved.of(Coinage {}, true)

live saved = storage.slot("coin", opening)
live aside = storage.slot("earlier", Shelf.empty())
pub live earlier_coinages = @aside.value.drafts.map(draft => draft.coinage())

// The coinage that this tab is working on. No other of hers may be overwritten without being put
// aside.
var in_hand: Coinage? = none

// This visit's surprises, as they were invented. Putting those aside would crowd out her own coins.
var surprises = List<Coinage>()

pub fn note_surprise(coinage: Coinage) { @surprises.push(coinage) }

// Says that the next coinage is another one, and not a change to this one.
pub fn let_go() { @in_hand = none }

fn save(coinage: Coinage) {
  @saved.read_again()
  before = @saved.value.coinage()
  was_hers = @saved.found is some(found) and found.is_hers and not @surprises.has(before)
  if was_hers and before != @in_hand and before != coinage {
    @aside.change(it => it.put(Draft.of(before)))
    if @aside.has_failed { return }
  }

  @saved.set(Saved.of(coinage, not @surprises.has(coinage)))
  if not @saved.has_failed { @in_hand = coinage }
}

pub fn first_coinage() -> Coinage { links.linked() else @saved.value.coinage() }

// Only a change is saved, so just looking at a friend's coins doesn't replace her own.
pub view Keeper(coinage: Coinage) {
  task keep {
    links.warn_if_damaged()

    // A surprise that's still saved when a visit begins has become hers.
    if not @saved.value.is_hers { @saved.change(it => it.is_hers = true) }
    @in_hand = coinage
    loop {
      kept = coinage
      await until coinage != kept
      save(coinage)
      links.leave_link()
    }
  }
}
