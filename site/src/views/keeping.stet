// Keeps the design in the browser, and passes it on in a link.
import browser
import codec
import json
import router
import storage
import widgets/toasts
import ../rules/design { Design }

live saved = storage.slot("coin", Design {})

// The design in the address, if there's one that can be read.
fn linked() -> Design? {
  json.try_decode<Design>(try (try codec.from_base64(try router.query("coin"))).utf8())
}

pub fn first_design() -> Design { linked() else @saved.value }

// Only a change is saved, so just looking at a friend's coin doesn't replace her own.
pub view Keeper(design: Design) {
  task keep {
    if router.query("coin") is not none and linked() is none {
      toasts.show("That link is damaged, so its coin can't be shown.", kind: :error)
    }

    loop {
      kept = design
      await until design != kept
      @saved.set(design)
      if router.query("coin") is not none { router.replace("./") }
    }
  }
}

pub action copy_link(design: Design) {
  skip if running

  place = window.location
  link = "{place.origin}{place.pathname}?coin={codec.base64_url(json.encode(design).bytes)}"
  if await Clipboard.write(link) {
    toasts.show("The link to this coin is copied.", kind: :success)
  } else {
    toasts.show("This browser wouldn't copy the link.", kind: :error)
  }
}
