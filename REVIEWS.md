# Reviews

## 2027-01-09, of 6983385

Two small bugs. Neither changes a coin or loses work.

I drove the built site in Chromium, served from a subfolder. I tried dates at the edge of each rule
(spaces, accents, nine characters, no room beside the words, dead keys), 14 odd or damaged links, a
plate of six with right-to-left and longest names, the most clipped and worn coins, two tabs, a full
Earlier coins, and a phone's screen. After each of 25 runs of 14 random acts, the stage, the small
pictures and the entry were exactly those of a fresh tab, opened from the link and from the save.
With six dated coins and 20 earlier coinages, a key or a dial step took under 0.1 s.

### Bugs

1. **A removed coin's refused name and worth show up on another coin.** On the opening coin, press
   Add a coin, and make the copy iron. Choose the gold coin. Under Value, paste
   `The Great Golden Sovereign of Varn` as its name and `20000` as its worth, which are both refused.
   Press Remove.
   - Right: the iron coin's fields have no name and a worth of 1, with no refusal. A name and a worth
     are each coin's own, and nothing was typed for this one.
   - Seen: its fields have the gold coin's two entries, and both refusals. The iron coin itself is
     unchanged. With a name and a worth that differed between the coins, the fields were right.
2. **A date that ends in a stop gets a second one, if its end is off the edge.** Date a coin
   `44 B.C.`, take the round blank, and strike it as far down as the dial goes.
   - Right: "Dated [44 B.C.]", since README.md says that such a date doesn't get a second stop. If
     the stop after the bracket is wanted, it's README.md that should change.
   - Seen: the entry reads "Dated [44 B.C.]."

### For the owner to decide

Each of these is as README.md says, but could hurt a player.

- **A date can be rubbed out, with no brackets to say so.** Date a round gold coin 1906, strike it
  2.6 mm down, and handle it for 500 years. Only specks of the date are left, and the entry reads
  "Dated 1906." That matters if the year is a clue.
- **Earlier coins loses work sooner than its 20 suggests.** With two tabs open, each change in the
  other tab uses a place. Ten changes in each, by turns, pushed off an older coinage, and left 20
  entries with only two labels between them. And when the list is full, just looking at its oldest
  entry and pressing Undo removes that entry, for good after a reload.
- **A surprise that was only photographed isn't kept.** Press Surprise me, photograph it, choose
  something from Earlier coins, and reload. The surprise is gone.
- **A name that's typed too long is kept cut short.** Typing `The Great Golden Sovereign of Varn`
  names the coin "The Great Golden Soverei", and Photograph isn't refused. The warning goes as soon
  as she leaves Value.
