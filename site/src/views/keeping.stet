// Keeps her coinage in the browser. What has to be put aside is decided in rules/custody.stet.
import storage
import ../rules/coinage { Coinage }
import ../rules/custody { Custody, Held, adopt }
import ../rules/draft { Draft, Saved }
import ../rules/shelf { Shelf }
import ./links

const opening = Saved.of(Coinage {}, true)

live saved = storage.slot("coin", opening)
live aside = storage.slot("earlier", Shelf.empty())
pub live earlier_coinages = @aside.value.drafts.map(draft => draft.coinage())

pub fn first_coinage() -> Coinage { links.linked() else @saved.value.coinage() }

// Only a change is saved, so just looking at a friend's coins doesn't replace her own.
pub view Keeper(coinage: Coinage, custody: Custody) {
  task keep {
    links.warn_if_damaged()
    if not @saved.value.is_hers { @saved.change(it => adopt(edit it)) }
    var held = custody.hold(coinage)
    loop {
      kept = coinage
      await until coinage != kept
      if save(coinage, custody, held) { held = custody.hold(coinage) }
      links.leave_link()
    }
  }
}

// Returns false if there was no room. What was saved then stays, and the next change tries again.
fn save(coinage: Coinage, custody: Custody, held: Held) -> Bool {
  @saved.read_again()
  if custody.to_put_aside(held, @saved.found, coinage) is some(before) {
    @aside.change(it => it.put(Draft.of(before)))
    if @aside.has_failed { return false }
  }

  @saved.set(custody.to_save(coinage))
  not @saved.has_failed
}
