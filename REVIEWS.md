# Reviews

## 2027-01-09, of 6983385

Two small bugs. Neither changes a coin or loses work.

I drove the built site in Chromium, served from a subfolder. I tried dates at the edge of each rule
(spaces, accents, nine characters, no room beside the words, dead keys), 14 odd or damaged links, a
plate of six with right-to-left and longest names, the most clipped and worn coins, two tabs, a full
Earlier coins, and a phone's screen. After each of 25 runs of 14 random acts, the stage, the small
pictures and the entry were exactly those of a fresh tab, opened from the link and from the save.
With six dated coins and 20 earlier coinages, a key or a dial step took under 0.1 s.

### Bugs

1. **A removed coin's refused name and worth show up on another coin.** On the opening coin, press
   Add a coin, and make the copy iron. Choose the gold coin. Under Value, paste
   `The Great Golden Sovereign of Varn` as its name and `20000` as its worth, which are both refused.
   Press Remove.
   - Right: the iron coin's fields have no name and a worth of 1, with no refusal. A name and a worth
     are each coin's own, and nothing was typed for this one.
   - Seen: its fields have the gold coin's two entries, and both refusals. The iron coin itself is
     unchanged. With a name and a worth that differed between the coins, the fields were right.
2. **A date that ends in a stop gets a second one, if its end is off the edge.** Date a coin
   `44 B.C.`, take the round blank, and strike it as far down as the dial goes.
   - Right: "Dated [44 B.C.]", since README.md says that such a date doesn't get a second stop. If
     the stop after the bracket is wanted, it's README.md that should change.
   - Seen: the entry reads "Dated [44 B.C.]."

### For the owner to decide

Each of these is as README.md says, but could hurt a player.

- **A date can be rubbed out, with no brackets to say so.** Date a round gold coin 1906, strike it
  2.6 mm down, and handle it for 500 years. Only specks of the date are left, and the entry reads
  "Dated 1906." That matters if the year is a clue.
- **Earlier coins loses work sooner than its 20 suggests.** With two tabs open, each change in the
  other tab uses a place. Ten changes in each, by turns, pushed off an older coinage, and left 20
  entries with only two labels between them. And when the list is full, just looking at its oldest
  entry and pressing Undo removes that entry, for good after a reload.
- **A surprise that was only photographed isn't kept.** Press Surprise me, photograph it, choose
  something from Earlier coins, and reload. The surprise is gone.
- **A name that's typed too long is kept cut short.** Typing `The Great Golden Sovereign of Varn`
  names the coin "The Great Golden Soverei", and Photograph isn't refused. The warning goes as soon
  as she leaves Value.

## 2027-01-09, second review, of 47f8cc1

Three bugs, of which the first can lose work. The two above are still open.

I drove the released site in Chromium, where the first review hadn't. I tried Undo among surprises,
typing in the middle of a field, names in other scripts, and the longest inscription of each of 93
characters. I looked at the punches, 30 mixed portraits, steep tilts, and the smallest coin's
photograph. I tried two fingers, a phone on its side, high contrast, Back and Forward, a lost
connection, plain HTTP, blocked storage, a save cut short, and switching subjects while a photograph
develops. A save from the build before dates opened with the same pixels and weight, and a tab left
open on that build couldn't overwrite a date.

### Bugs

1. **Untouched surprises fill Earlier coins, and push her own work off it.** In a fresh browser,
   change the words round the head to `MINE`, and press Surprise me. Then press Surprise me, Undo
   and Surprise me, as she would to take a second look at one before going on.
   - Right: Earlier coins has only MINE, however often she does that. README.md says "A surprise
     that you haven't touched isn't put aside". That held for 30 surprises with no Undo.
   - Seen: the surprise that she went back to is in Earlier coins too, and each round of those three
     presses adds another. The 20th round pushed MINE off with no warning, and after a reload it was
     nowhere in the browser. Each coinage that's put aside after hers makes that one round sooner.
2. **The backdrop shows through a tilted coin, where its edge cuts the portrait.** Strike the opening
   coin as far up as the dial goes, and clip it as far as that goes. Press Lay flat, focus the coin,
   and press the down arrow five times. Photograph it on Paper.
   - Right: solid metal between the coin's edge and the crown. README.md says that each face has
     metal exactly inside its outline, and is painted with an edge that follows it.
   - Seen: a pale, jagged slit runs along the top of the crown, about 200 pixels long and 5 high.
     On the stage, five more presses open it wider, and the cloth shows through.
3. **In high contrast, nothing shows what's chosen.** Turn on forced colors, as Windows' contrast
   themes do (I used Chromium's emulation of `forced-colors: active`), and press Surprise me.
   - Right: the chosen coin and each chosen feature are marked, as the chosen step is.
   - Seen: all the small pictures have the same border, and all the choices in each row under Head
     look alike. So the controls don't show which nose she has, or which coin Remove will take.

### For the owner to decide

- **A double click on Remove takes two coins, and a reload makes that final.** Make three coins of
  equal worth, named One, Two and Three, and double-click Remove with Three chosen. Three goes, and
  so does One, which she never chose. Neither is put in Earlier coins, so only Undo has them.
- **Some Latin letters with one common accent are refused,** though README.md says that the mint has
  those. `N̈` and `ǰ` are two. Each is refused with a reason, so no coin is wrong.
- **A name made only of private-use characters is accepted, and then ignored.** Fonts for invented
  scripts use those. With U+E000 U+E001 U+F8D0 as its name, the entry reads "Hammered gold coin",
  while the field says "It heads the catalog entry".

### Not confirmed

A right-click on the coin may leave it following the mouse. When I sent the right button's press
without its release, which a context menu can swallow, the coin tilted with no button down. I had no
real context menu to try that with.
