# Coin of a Small Kingdom

Strike money for an invented realm. Choose a ruler's features, an emblem, a metal and the words for
each rim, and the page builds both faces as raised surfaces. Then strike the coin off center, clip
it, pass it from hand to hand for centuries, or bury it.

- **Add a coin** copies the chosen one, for a coinage of up to six. The small pictures choose a coin,
  and **Value** has its name, its worth and its size.
- **Date**, under Words, is struck upright at the foot of the chosen coin's reverse.
- **Drag the coin** to tilt it, and **drag the lamp** to move the light. The arrow keys work on both.
- **Photograph** makes a 2400 × 1600 PNG of both sides, with a scale and a catalog entry. With
  several coins, it also offers a plate of the whole coinage.
- **Surprise me** invents three to five coins, and Undo brings yours back.
- **Copy link** puts the coinage in an address. Your latest is also kept in the browser, and looking
  at someone else's leaves it alone.
- **Earlier coins** has the last 20 coinages that were put aside to make way for another: a surprise,
  a linked one that you changed, or the one in another tab.

It's written in Stet, whose pages are experimental. It has only been tried in Chromium.

    stet run --watch    # serves it at http://127.0.0.1:8080, and needs Node 22.15 or later
    stet test --scripts # the page's tests need Chromium, and the script in test/ needs Python too
    stet prove
    stet release        # writes the site to site/dist, which works in any folder

## Its rules

The proofs are about the rules, and stop short of the page. That the controls pass on what you typed
and chose, and that the page shows the answer, is only tested. No proof says that the code never
panics, so each holds only for the calls that finish.

### Every coin bears the same ruler, and is otherwise its own

A coinage has one to six coins, which share the portrait and the words round the head. Adding or
removing a coin, or changing what's its own, never alters another's faces or weight. They run from
highest worth to lowest, oldest first on a tie. Just choosing one isn't a change.

Each has a name of up to 24 characters, which isn't struck, a whole worth from 1 to 10,000, and a
size from 12 to 45 mm. A size scales the coin of size 30 in every direction, so the rules below on
lettering, wear and the outline hold for every coin, at every size.

**Proved** (rules/coinage.stet, recipe.stet): A coin's design is the one ruler and that coin's own
choices, and nothing of any other coin. Adding and removing leave every other coin as it was, and a
copy has all but the name. The order has every coin, by worth and then by when it was added. A size
changes nothing of either face but its scale.

**Only tested:** That the controls change just the chosen coin, that choosing isn't saved or undone,
and that weights and measures follow the size.

**Checked at run time:** The limits, whether a value is typed, saved or in a link.

### Every rate is exact

Each entry but the last gives its coin's rate against the next, in the smallest whole numbers.

**Proved** (rules/label.stet): Just the last coin has no rate. Any other's is against the coin that's
shown next, its two sides are worth the same, and their numbers have no common factor.

**Only tested:** Writing it out, and what a coin with a blank name is called.

### Every coin on the plate is the one that you designed, at the scale of its bar

The plate has both faces of every coin, in order, flat under the stage's lamp, and as large as its
layout allows. Nothing overlaps or is cut off.

**Proved** (scene.stet, picture/layout.stet): The plate is given every coin, in order, with its own
pictures and entry. Given the coins' sizes, the square that's set aside for each face is at the
scale of the bar, to the nearest pixel, with the obverse's on the left.

**Checked on every call:** The areas for the faces and the captions keep clear of each other, and
within the room between the heading and the bar. The check is proved to mean that.

**Only tested:** That a layout is always found, that it's in reading order, and that no other way of
breaking the rows is larger. So are the captions' words, and that each coin is painted in its own
squares at its own size, which is measured from the plate's pixels. That the captions can be read
was checked by eye.

### The inscription has exactly your letters, in order, and never overlaps itself

Each letter gets its own wedge of the rim, where its shape, or punch, is cut. If the words are long,
the gaps close, then the letters narrow to as little as 60%, and then the words are refused.

That's a rule about the die that stamps the coin. The strike, the shears and wear may take letters
off the coin itself, and the catalog entry puts a letter in [brackets] only if its middle is off the
edge. So a letter or a date that's rubbed out gets none.

The mint has its own alphabet: Latin letters, bare or with one common accent, Æ Œ Ø Þ Ð Ł ß, digits,
and `. , : ' ’ - + ! ? & · ✠ ★`. Small letters are struck as small capitals, so ı is struck like i,
and ſ like s. An accent that arrives apart from its letter is joined to it. Any other character,
such as Ș or Đ, is refused by name, and is never dropped or swapped. The mint lacks a few accented
letters, such as ǰ, and refuses those too.

**Proved** (rules/legend.stet, rules/design.stet): The wedges hold exactly the characters of that
side's words, in order. There's a gap of at least a degree between any two, and they all lie within
one turn. Each is as wide as its punch, narrowed by the same percentage as the rest. Words are
tightened no more than they need to be, and are refused only if a character has no punch or they're
too long at their tightest, along with any date.

**Only tested:** Which characters have a punch, how wide each is, and the reason that's shown for a
refusal. The proof also stops at the wedges, so it doesn't say what's on the coin. That each punch
is cut into its own wedge is tested for every character, and two inscriptions are read back from a
struck coin. These are tested on the struck coin too (engraving/dies.tests):

- Neighboring letters stay apart. On the rough picture that's shown during a drag, the metal between
  them stands less than a quarter as high as they do, with every punch tried. On the sharp picture
  it's under 5%, and in the photograph under 1%, with the squarest letters tried.
- Every portrait feature and every emblem keeps inside one circle, and every letter's tail outside
  it. On the rough picture, the metal between them is under a third as high as a letter. Features
  are tried one at a time and in samples, and not in every combination.
- An accent can come very near the beaded border, with the metal between them under half as high.

That each punch looks like its letter was checked by eye.

**Checked at run time:** Words become part of a design only if they fit, whether they're typed,
saved or in a link.

### The date is exactly yours, the right way up, and clear of the words

A date is its coin's own, and has up to eight characters of the mint's alphabet, not counting spaces
at its ends. It's centered at the foot of the reverse, as tall as the other letters, and reads from
left to right with its heads toward the emblem. It's part of the die. It changes nothing on the
obverse or on another coin, and an undated coin is just what it was before there were dates.

The date shares the rim with the words round the emblem, and they never overlap. The two are
tightened together, and if they can't both fit, whichever was typed last is refused. It's struck as
soon as the other leaves it room. A refused date is treated as refused words are. The date is set a
sixth of a letter further out than the words, so that an accent on it clears the emblem.

**Proved** (rules/legend.stet, rules/design.stet, rules/denomination.stet, recipe.stet): The date's
wedges hold exactly its characters, from left to right, centered on the foot. They're at least a
degree apart, and six degrees from the words. Given what's in the two fields, the coin takes each as
it was typed, less the spaces at the date's ends, or else keeps its own and marks that one refused.
Neither is refused if it could be struck beside what the coin then has. A date changes nothing in
the shape of the obverse, however it's struck and worn.

**Only tested:** That the date is on the coin, the right way up. Each punch is tested to lie in its
wedge, off the emblem and the beads, though a tail can come very near the beads. Four dates are read
back from a struck coin. Also only tested are the date's height, whether it or the words give way,
and the entry's sentence. That undated coins are as they were was checked once, by comparing the
pixels and weights of twelve with the build before.

**Checked at run time:** A date becomes part of a design only if it's within its limits and fits
beside the words, whether it's typed, saved or in a link.

### Wear only lowers the surface, and takes exposed high points first

A point's exposure is its height on the new coin, less four fifths of the average height around it.

**Proved** (rules/wear.stet, rules/coin.stet, recipe.stet): Wear raises no point of either face,
makes no hole and leaves the outline alone. A coin that was never handled has lost nothing, and more
years never bring metal back, however long it was buried. Of two points on a face, the more exposed
has always lost at least as much. In the same surroundings, a ridge is never worn below a furrow. The
heights that are handed to the lamp are the worn ones (picture/finish.stet).

**Only tested:** That handling does wear down a portrait and its letters. The proof shows this only
for a lone spike on a flat field, which a portrait doesn't have. Also only tested are working out
the average around each point, and the look of wear: worn points are polished, and tarnish and crust
gather in hollows.

### Both faces share one outline, mirrored

**Proved** (rules/coin.stet, rules/outline.stet): In every coin, fresh or worn, the reverse's
outline is the obverse's with left and right swapped, and each face has metal exactly inside its
outline. Clipping never makes the outline larger in any direction.

**Only tested:** That the coin has the outline of the blank and the cuts that you chose. So is
shifting both dies toward the same part of the blank, and painting the result, with an edge and a
shadow that follow each face.

### A coin is solid from every angle

Nothing behind a coin shows inside its outline, on either face and at any tilt, even where its edge
cuts the portrait.

**Only tested:** That a face hides what's behind its metal, for 12 random coins in six poses each,
and that the stage and the photograph have no gap along lines across the edge.

### The coin that's pictured is the one that you designed

To keep up with the dials, the page redoes only the work that a change has spoiled. recipe.stet
makes the same coin from scratch: each side's own die and words, then the strike, the wear and the
finish.

**Proved** (workshop.stet, scene.stet): Whatever changes came before, the pictures of both sides,
the weight and the cut through the portrait are the same as if they'd been made from scratch. So are
the two pictures and the catalog entry that are made for a photograph.

**Only tested:** The engraving, striking, lighting, weighing and wording themselves. The page and
recipe.stet share them, so a mistake in one would pass the proof.

### A saved coinage is put aside before another takes its place

Saving, links, Undo, Redo and Earlier coins take the whole coinage. Undo and Redo last only for a
visit, and the tilt and the lamp aren't saved or linked. An old save, earlier coin or link from
before there were coinages opens as one unnamed coin of worth 1 and size 30, and any from before
there were dates opens undated. A link with anything outside the limits is damaged.

Earlier coins holds 20, and drops the oldest without asking. Changes that are made by turns in two
tabs each use a place, and so does taking up an earlier coinage, so either can drop the oldest.

A surprise that you haven't changed is never put aside, however you came back to it and whichever
tab replaces it. It becomes yours when you change it, or if it's still there when the page is next
opened. Photographing a surprise doesn't keep it. Work that you undo isn't put aside either.

**Proved** (rules/shelf.stet, rules/draft.stet): Putting a coinage aside pushes off no other, unless
that's the oldest of a full 20. The record that's made to save a coinage gives all of it back.

**Only tested:** Writing and reading that record, and that a coinage is put aside whenever it should
be, on random series of acts in two tabs. So is that nothing but your own work is put aside.

### The rest

Everything else is only tested, including the weights, what the catalog entry says, links, saving,
Undo, the marks in high contrast, and that refused words stop a link or a photograph.

## Where the brief was silent

- The catalog entry gives the coin's greatest width, and compares its weight with its own on the day
  that it was struck. A named coin's entry has its metal before its weight. A date that ends in a
  stop doesn't get a second one, as in "Dated 44 B.C." If its own stop is off the coin, the sentence
  still needs one, as in "Dated [44 B.C.]."
- The entry says "Clipped." just when the shears took something, however little. At the dial's first
  few steps, they can miss a blank.
- Refused words stay in their field, while the coin keeps the last words that fitted, and says so.
  Until they're mended, no coin can be photographed or linked to, and trying shows the first coin
  that has them. They're saved and undone along with their coin. A field takes 1,000 characters,
  which is far more than can fit.
- Words that are refused round the head are on every coin, so they lead to the first. A copy of a
  coin has its refused words too, or it could leave the page with only the start of them.
- A name's characters are counted as a reader would, so a letter with its marks is one. A longer name
  is refused with a reason. A refused name or worth isn't saved, doesn't stop a photograph, and never
  shows on another coin.
- A name that's typed too long keeps its first 24 characters, and one with nothing that the page can
  show is blank.
- A worth takes effect as it's typed, and goes back to what it was if the entry is then refused. It
  may have a comma between thousands.
- A double click or a double tap on Remove takes one coin. Each press of a key takes one.
- The small pictures show the reverse, since the heads are alike. A coin of any size fills the stage.
- In high contrast, a bar along its foot marks each chosen coin or choice, and a ring marks the focus.
- A coinage opens on its first coin. Undo and Redo choose the coin that they changed or brought back.
- Tarnish, crust and hairline scratches only change how the surface takes the light, not its height.
- The photograph has the lamp and the tilt of the stage, up to 30 degrees each way, and always has
  the obverse on the left. Its entry has the coin's rate.

## The code

It's all in site/src. app.stet is the page, and workshop.stet takes a design through each stage, as
Wasm in a worker. scene.stet asks it for the pictures on the stage, the photograph and the plate.
recipe.stet is only for claims and tests, and has to change along with the workshop's stages.

| Folder | What's in it |
|-|-|
| rules/ | The coinage, how it's saved, linked and undone, and the rules for rates, lettering, striking, clipping and wear |
| engraving/ | The tools that raise a relief, and the letters, portraits and emblems that they cut |
| picture/ | Tarnish, light and shadow, the plate's layout, and painting on a 2D canvas |
| views/ | The controls, the small pictures, the stage and the photograph's dialog |

A saved design has to fit the rim, so a change that widens a letter could make someone's saved coin
unreadable. `stet check` compares the alphabet with the copy in saved/ for that reason. A build from
before there were coinages reads a new save as its oldest coin, and drops the rest if it saves. One
from before there were dates shows each coin undated, and drops the dates if it saves. The save says
whether it's an unchanged surprise, for the sake of other tabs, and one that doesn't say is yours.

After any change to the code that `legend.fits` runs, that comparison takes five to ten minutes.

Of Stet's own parts, it uses the look, icons, tabs, dialog, menus, toasts, extra/undo and
extra/gestures. It leaves extra/zoomable, since a drag on the coin tilts it where that would pan,
and widgets/shortcuts, since the only keys are the arrows on whichever thing has the focus. The
small pictures are radio buttons, like the other choices. They leave tabs, since they govern the
stage as well as a panel, and extra/sortable, since worth sets their order.
