// Keeps her draft in the browser, and passes a design on in a link.
import browser
import codec
import format { Flat }
import json { Json }
import router
import storage
import widgets/toasts
import ../rules/design { Design }
import ../rules/draft { Draft, Refused }
import ../rules/shelf { Shelf }

// A draft is saved as its design with one more field, so a plain design can be read as one too.
data Saved { design: Flat<Design>, refused: Refused = Refused {} }
Saved is Json

live saved = storage.slot("coin", Saved { design: Flat(Design {}) })
live saved_draft = Draft { design: @saved.value.design.value, refused: @saved.value.refused }
live aside = storage.slot("earlier", Shelf.empty())
pub live earlier_coins = @aside.value.drafts

// The coin that this tab is working on. No other may be overwritten without being put aside.
var in_hand: Draft? = none

// Says that the next draft is another coin, and not a change to this one.
pub fn let_go() { @in_hand = none }

fn save(draft: Draft) {
  @saved.read_again()
  before = @saved_draft
  if @saved.found is not none and before != @in_hand and before != draft {
    @aside.change(it => it.put(before))
    if @aside.has_failed { return }
  }

  @saved.set(Saved { design: Flat(draft.design), refused: draft.refused })
  if not @saved.has_failed { @in_hand = draft }
}

// The design in the address, if there's one that can be read.
fn linked() -> Design? {
  json.try_decode<Design>(try (try codec.from_base64(try router.query("coin"))).utf8())
}

pub fn first_draft() -> Draft { linked().map(design => Draft { design }) else @saved_draft }

// Only a change is saved, so just looking at a friend's coin doesn't replace her own.
pub view Keeper(draft: Draft) {
  task keep {
    if router.query("coin") is not none and linked() is none {
      toasts.show("That link is damaged, so its coin can't be shown.", kind: :error)
    }

    @in_hand = draft
    loop {
      kept = draft
      await until draft != kept
      save(draft)
      if router.query("coin") is not none { router.replace("./") }
    }
  }
}

pub action copy_link(design: Design) {
  skip if running

  place = window.location
  link = "{place.origin}{place.pathname}?coin={codec.base64_url(json.encode(design).bytes)}"
  if await Clipboard.write(link) {
    toasts.show("The link to this coin is copied.", kind: :success)
  } else {
    toasts.show("This browser wouldn't copy the link.", kind: :error)
  }
}
