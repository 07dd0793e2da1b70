// Keeps her coinage in the browser. What has to be put aside is decided in rules/custody.stet.
import storage
import ../rules/coinage { Coinage }
import ../rules/custody { adopt }
import ../rules/desk { Desk }
import ../rules/draft { Draft, Saved }
import ../rules/shelf { Shelf }
import ./links

const opening = Saved.of(Coinage {}, true)

live saved = storage.slot("coin", opening)
live aside = storage.slot("earlier", Shelf.empty())
pub live earlier_coinages = @aside.value.drafts.map(draft => draft.coinage())

pub fn first_coinage() -> Coinage { links.linked() else @saved.value.coinage() }

pub view Keeper(edit desk: Desk) {
  // Only a change is saved, so just looking at a friend's coins doesn't replace her own.
  task keep {
    links.warn_if_damaged()
    if not @saved.value.is_hers { @saved.change(it => adopt(edit it)) }
    loop {
      kept = @desk.coinage
      await until @desk.coinage != kept
      save(@desk.coinage)
      links.leave_link()
    }
  }

  // If there's no room to put a coinage aside, it stays saved, and the next change tries again.
  fn save(coinage: Coinage) {
    @saved.read_again()
    if @desk.custody.to_put_aside(@saved.found, coinage) is some(before) {
      @aside.change(it => it.put(Draft.of(before)))
      if @aside.has_failed { return }
    }

    @saved.set(@desk.custody.to_save(coinage))
    if not @saved.has_failed { @desk.custody.note_saved(coinage) }
  }
}
