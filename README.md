# Coin of a Small Kingdom

This page makes money for an invented realm, such as a tabletop game's. You choose a ruler's
features, an emblem, a metal and the words for each rim, and it builds both faces of the coin as
raised surfaces. You can then strike the coin off center, clip it, pass it from hand to hand for
centuries or bury it, and save a collector's photograph of it.

It's written in Stet, whose pages are experimental, and it has only been tried in Chromium.

## Make a coin

Run this in the project's folder, with Node 22.15 or later, and open http://127.0.0.1:8080.

    stet run --watch

A fresh browser opens on a gold coin. These steps turn it into a silver groat.

1. Under **Head**, choose Braid for the hair and None for the beard.
2. Under **Emblem**, choose Ship.
3. Under **Words**, replace the words round the head with `QUEEN MAEVE` and those round the emblem
   with `ONE GROAT`. Type `1204` as the date.
4. Under **Value**, name it `Groat`, and set its size to 24 mm.
5. Under **Strike**, choose Silver.
6. Under **Age**, pass it from hand to hand for 150 years.
7. Press **Photograph**, choose Paper, and press **Save as PNG**.

That saves coin-queen-maeve.png. The catalog entry, on the page and in the photograph, says this:

| Groat | Silver, 8.1 g, 25 mm | |
|-|-|-|
| Obverse | QUEEN MAEVE | Crowned bust facing right. |
| Reverse | ONE GROAT | A ship under sail within a ring. Dated 1204. |
| Condition | Fine | Handled for 150 years. 0.6% under weight. |

Drag the coin to tilt it, and drag the lamp to move the light. The arrow keys work on both. **Add a
coin** starts a set of coins, which is called a coinage, and **Surprise me** invents a coinage of
three to five. **Copy link** puts the coinage in an address that you can send.

## The rules

### Coins

A coinage has one to six coins, which share the portrait and the words round the head. All else is
each coin's own, so adding, removing or changing one never alters another's faces or weight. An
added coin is a copy of the chosen one, with all but its name. A double click or a double tap on
Remove takes one coin, and so does each press of a key.

Coins run from highest worth to lowest, oldest first on a tie, and a coinage opens on its first. You
choose one by its small picture, which shows its reverse. Choosing isn't a change, so it's neither
saved nor undone. In high contrast, a bar along its foot marks each chosen coin or choice, and a
ring marks the focus.

- A **name** has up to 24 characters, where a letter with its marks counts as one. It isn't struck,
  and it's blank if it has nothing that the page can show.
- A **worth** is a whole number from 1 to 10,000, which may have a comma between thousands. It takes
  effect as it's typed.
- A **size** is from 12 to 45 mm. It scales the coin of size 30 in every direction, so the rules on
  lettering, wear and the outline hold at every size. A coin of any size fills the stage.

### Words and dates

An inscription has exactly your letters, in order, and never overlaps itself. Each letter gets its
own wedge of the rim, as wide as the shape, or punch, that's cut there. The wedges are at least a
degree apart, and lie within one turn. If the words are long, first the gaps close, and then all the
letters narrow alike, to as little as 60%. They're tightened no more than they need to be.

The mint has Latin letters, bare or with one common accent, Æ Œ Ø Þ Ð Ł ß, digits, and
`. , : ' ’ - + ! ? & · ✠ ★`. It lacks every other character, such as Ș or Đ, and a few accented
letters, such as ǰ. Small letters are struck as small capitals, so ı is struck like i, and ſ like s.
An accent that arrives apart from its letter is joined to it.

A date has up to eight of those characters, not counting spaces at its ends. It's centered at the
foot of the reverse, as tall as the other letters, and reads from left to right with its heads
toward the emblem. It's tightened together with the words round the emblem, and stays six degrees
clear of them. It's set a sixth of a letter further out, so that an accent on it clears the emblem.

These rules are about the die that stamps the coin. The strike, the shears and wear may take letters
off the coin itself.

### What's refused

Anything that's refused stays in its field, with the reason, while the coin keeps the last that it
accepted. So a name that's typed too long keeps its first 24 characters. But if a worth is refused,
the coin goes back to the one that it had before you began typing. The fields for words, dates and
names take 1,000 characters, which is far more than can fit.

Words are refused if they're too long at their tightest, or if the mint lacks a character, which is
named and is never dropped or swapped. A date is refused for that too, or for its length. If a date
and the words round the emblem can't both fit, whichever was typed last is refused, and it's struck
as soon as the other leaves it room.

Refused words and dates are saved, undone and copied along with their coin. Until they're mended, no
coin can be photographed or linked to, and trying shows the first coin that has them. The words
round the head count as being on every coin.

A refused name or worth isn't saved, doesn't stop a photograph, and never shows on another coin.

### Wear and the outline

Wear only lowers the surface, and takes exposed high points first. A point's exposure is its height
on the new coin, less four fifths of the average height around it. Worn points are polished, and
tarnish and crust gather in hollows. Tarnish, crust and hairline scratches change only how the
surface takes the light, and not its height.

Both faces share one outline, mirrored. Nothing behind a coin shows inside that outline, on either
face and at any tilt, even where its edge cuts the portrait.

### The catalog entry

- It gives the coin's greatest width, and compares its weight with its own on the day that it was
  struck. A named coin's entry has its metal before its weight.
- A silver coin that has been handled is Extremely fine, and becomes Very fine at 50 years, Fine at
  120, Good at 200, Fair at 320 and Poor at 480. Softer metals get there sooner.
- Each entry but the last gives its coin's rate against the next, in the smallest whole numbers.
- It puts a letter in [brackets] only if its middle is off the edge, so a letter or a date that's
  rubbed out gets none.
- A date that ends in a stop doesn't get a second one, as in "Dated 44 B.C." If its own stop is off
  the coin, the sentence still needs one, as in "Dated [44 B.C.]."
- It says "Clipped." just when the shears took something, however little. At the dial's first few
  steps, they can miss a blank.

### The photograph and the plate

The photograph is a PNG of 2400 × 1600, with both sides, a scale and the entry, including any rate.
It has the stage's lamp, and its tilt up to 30 degrees each way. The obverse is always on the left.

With several coins, you can also choose Whole coinage, which makes a plate. That has both faces of
every coin, in order, flat under the stage's lamp, at the scale of its bar and as large as its
layout allows. Nothing overlaps or is cut off. The dialog always opens on This coin, and keeps its
backdrop until you reload.

### Saving, links and Undo

Saving, links, Undo and Earlier coins all take the whole coinage, without the tilt and the lamp.
Each change is saved in the browser, so just looking at someone else's link leaves yours alone. A
link with anything outside the limits is damaged. A save, an earlier coin or a link from before
there were coinages opens as one unnamed coin of worth 1 and size 30, and any from before there were
dates opens undated.

Undo goes back up to 200 steps, and brings yours back after a surprise. Undo and Redo last only for
a visit, and they choose the coin that they changed or brought back.

Before another coinage is saved over yours, yours is put aside in **Earlier coins**. The other may
be a surprise, an earlier coinage, a linked one that you changed, or the one in another tab. If the
browser has no room to put yours aside, it stays saved, and the page says that the change couldn't
be. Work that you undo isn't put aside.

Earlier coins holds 20, and drops the oldest without asking. Changes that are made by turns in two
tabs each use a place, and so does taking up an earlier coinage.

A surprise that you haven't changed is never put aside, however you came back to it and whichever
tab replaces it. It becomes yours when you change it, or if it's still there when the page is next
opened. Photographing it doesn't keep it.

## What's proved, and what's only tested

The proofs are about the rules, and stop short of the page. That the controls pass on what you typed
and chose, and that the page shows the answer, is only tested, and so is any rule that isn't called
proved here. No proof says that the code never panics, so each holds only for the calls that finish.
The limits on coins, words and dates are checked at run time, whether a value is typed, saved or in
a link.

**Coins** (rules/coinage.stet, rules/label.stet, recipe.stet). It's proved that a coin's design is
the one ruler and that coin's own choices, that adding and removing leave every other coin as it
was, and that a copy has all but the name. The coins' order is proved, and so is that a size changes
nothing of either face but its scale. Each rate is proved to be against the next coin, exact and in
its lowest terms. That weights and measures follow the size is only tested, as are writing out a
rate and what an unnamed coin is called.

**Words and dates** (rules/legend.stet, design.stet, ruler.stet, denomination.stet, and
recipe.stet). It's proved that the wedges hold exactly your characters, in order, with the widths,
gaps and tightening given above, and that a date is centered on the foot. The text in each of the
three fields is proved to be either taken as typed, less the spaces at a date's ends, or marked
refused. It's never refused if it could be struck beside what the coin then has. A date is proved to
change nothing in the shape of the obverse. Which characters have a punch, how wide each is, a
date's height, whether it or the words give way, and the reason that's shown are only tested.

Those proofs stop at the wedges, so what's on the coin is only tested (in engraving/).

- Every punch lies in its own wedge. In a date, it keeps off the emblem and the beaded border,
  though a tail can come very near the beads. Two inscriptions and four dates are read back from a
  struck coin. That each punch looks like its letter was checked by eye.
- On the rough picture that's shown during a drag, the metal between neighboring letters stands less
  than a quarter as high as they do, with every punch tried. On the sharp picture it's under 5%, and
  in the photograph under 1%, with the squarest letters tried.
- Portraits and emblems keep inside one circle, and every letter's tail outside it. On the rough
  picture, the metal between them is under a third as high as a letter. Features are tried one at a
  time and in samples, and not in every combination.
- An accent can come very near the beads, with the metal between them under half as high.

**Wear** (rules/wear.stet, rules/coin.stet, picture/finish.stet, recipe.stet). It's proved that wear
raises no point, makes no hole and leaves the outline alone. A coin that was never handled has lost
nothing, and more years never bring metal back, however long it was buried. Of two points on a face,
the more exposed has lost at least as much, and in the same surroundings a ridge is never worn below
a furrow. The heights that are handed to the lamp are the worn ones. That handling takes anything at
all is proved only for a lone spike on a flat field, and is tested for a portrait and its letters.
The average around each point and the look of wear are only tested.

**The outline** (rules/coin.stet, rules/outline.stet). It's proved that the outlines are mirror
images, fresh or worn, that each face has metal exactly inside its own, and that clipping never
makes one larger in any direction. That it comes from the blank and the cuts that you chose is only
tested, as are shifting the dies and painting the edge and the shadow. That a coin is solid is
tested on 12 random coins in six poses each, and along lines across the edge on the stage and in
the photograph.

**The pictures** (workshop.stet, scene.stet). To keep up with the dials, the page redoes only the
work that a change has spoiled. It's proved that both pictures, the weight and the cut through the
portrait are the same as recipe.stet makes from scratch, whatever changes came before. So are a
photograph's pictures and entry. The two share the engraving, striking, lighting, weighing and
wording, so a mistake there would pass the proof, and those are only tested.

**The plate** (scene.stet, picture/layout.stet). It's proved to be given every coin, in order, with
its own pictures and entry. Given the coins' sizes, each face's square is proved to be at the scale
of the bar, to the nearest pixel, with the obverse's on the left. That the squares and captions keep
clear of each other, between the heading and the bar, is checked on every call, by a check that's
proved to mean that. It's only tested that a layout is always found, that it's in reading order, and
that no other way of breaking the rows is larger. So are the captions' words, and that each coin is
painted in its squares at its size. That the captions can be read was checked by eye.

**Saving** (rules/shelf.stet, rules/draft.stet). It's proved that putting a coinage aside pushes off
no other but the oldest of a full 20, and that the record that's made to save a coinage gives all of
it back. Writing and reading that record are only tested. So is which coinages are put aside
(rules/custody.stet), on random series of acts in two tabs.

## The code

    stet test --scripts # the page's tests need Chromium, and the script in test/ needs Python too
    stet prove
    stet release        # writes the site to site/dist, which works in any folder

The code is in site/src. app.stet is the page, and workshop.stet takes a design through each stage,
as Wasm in a worker. scene.stet asks it for the pictures on the stage, the photograph and the plate.

| Folder | What's in it |
|-|-|
| rules/ | The coinage, how it's saved, linked and undone, and the rules for rates, lettering, refusals, striking, clipping and wear |
| engraving/ | The tools that raise a relief, and the letters, portraits and emblems that they cut |
| picture/ | Tarnish, light and shadow, painting on a 2D canvas, and printing the photograph and the plate |
| views/ | The controls, the small pictures, the stage, the photograph's dialog, and the page tests' helpers |

recipe.stet is only for claims and tests, and has to change along with the workshop's stages. Like
the spec functions and the tests' own measures, it checks the code, so keep it apart from that.

A saved design has to fit the rim, so widening a letter could make someone's saved coin unreadable.
`stet check` compares the alphabet with the copy in saved/ for that reason, which takes five to ten
minutes after any change to the code that `legend.fits` runs. A build from before there were
coinages reads a new save as its oldest coin, and one from before there were dates shows each coin
undated. Either drops the rest if it saves. A save that doesn't say whether it's an unchanged
surprise counts as yours.

Of Stet's own parts, the page uses the look, icons, tabs, dialog, menus, toasts, extra/undo and
extra/gestures. It leaves extra/zoomable, since a drag on the coin tilts it where that would pan,
and widgets/shortcuts, since the only keys are the arrows on whichever thing has the focus. The
small pictures are radio buttons, like the other choices. They leave tabs, since they govern the
stage as well as a panel, and extra/sortable, since worth sets their order.
