// Copies a link to her coinage, and finds the coinage in the link that the page was opened by.
import browser
import router
import widgets/toasts
import ../rules/coinage { Coinage }
import ../rules/link

// The coinage in the address, if there's one that can be read.
pub fn linked() -> Coinage? { link.decode(try router.query("coin")) }

pub fn warn_if_damaged() {
  if router.query("coin") is not none and linked() is none {
    toasts.show("That link is damaged, so its coin can't be shown.", kind: :error)
  }
}

// Takes any link out of the address, so that a reload opens what's saved.
pub fn leave_link() {
  if router.query("coin") is not none { router.replace("./") }
}

pub action copy_link(coinage: Coinage) {
  skip if running

  place = window.location
  subject = if coinage.coins.size == 1 { "coin" } else { "coinage" }
  if await Clipboard.write("{place.origin}{place.pathname}?coin={link.encode(coinage)}") {
    toasts.show("The link to this {subject} is copied.", kind: :success)
  } else {
    toasts.show("This browser wouldn't copy the link.", kind: :error)
  }
}
