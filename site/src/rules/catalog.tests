import ../engraving/die { Die }
import ../workshop { Workshop }
import ./age { Age }
import ./coinage { Coinage }
import ./denomination { Denomination }
import ./outline { Outline }

const full_weight = Assay { grams: 12.34, full_grams: 12.34, millimeters: 30.4 }

test "a new coin's entry" {
  design = Design {
    portrait: Portrait {
      headwear: :laurel,
      collar: :bare,
      beard: :shaven,
      kin: :elf,
      facing: :left,
    },
    emblem: :owl,
    surround: :wreath,
    obverse_words: "Éowyn II",
    reverse_words: " ",
    metal: :silver,
    age: Age {},
  }

  expect entry_for(design, label.label_for(Coinage.of(design), 0), full_weight) == Entry {
    title: "Hammered silver coin",
    metal: none,
    measures: "12.3 g, 30 mm",
    rate: none,
    obverse: FaceEntry { legend: "Éowyn II", picture: "Laureate head of an elf facing left." },
    reverse: FaceEntry { legend: "", picture: "An owl on a branch within a wreath." },
    grade: "Uncirculated",
    history: "Of full weight.",
  }
}

test "the metal comes before the weight, unless the title has it for want of a name" {
  particulars = ["Groat", "", " \u{200b}"].map(name => {
    coinage = Coinage { coins: [Denomination { name, metal: :iron }] }
    entry_for(coinage.design(0), label.label_for(coinage, 0), full_weight).particulars()
  })

  expect particulars == ["Iron, 12.3 g, 30 mm", "12.3 g, 30 mm", "12.3 g, 30 mm"]
}

test "an old coin's history" {
  design = Design {
    striking: Striking { right: -12, down: 16, clipping: 5 },
    age: Age { handled: 200, buried: 75 },
  }

  expect history(design, Assay { ..full_weight, grams: 9.0, full_grams: 12.0 })
    == "Struck 3.3 mm off center. Handled for 200 years. Clipped. Buried for 75 years. 25.0% under weight."
}

fn area(outline: Outline) -> F64 { outline.radii.sum(radius => radius * radius) }

// Only a light cut can miss, so each blank is tried at those as well.
test "any coin is called clipped just when there's less of it than of its blank" (
  striking: Striking,
) {
  blank = Outline(striking.shape, striking.seed)
  for clipping in [0, 1, 2, 3, 5, 8, striking.clipping] {
    design = Design { striking: Striking { ..striking, clipping } }
    is_smaller = area(design.striking.outline()) < area(blank)
    expect history(design, full_weight).contains("Clipped.") == is_smaller
  }
}

test "iron outlasts gold" {
  grades =
    [Metal.gold, :iron].map(metal => grade(Design { metal, age: Age { handled: 200 } }.handling()))
  expect grades == ["Good", "Very fine"]
}

// The 41 letters are 6.7 degrees apart, with the middle one at the top. With a shift of 0.3, those
// at 0.728 from the middle are past a radius of 0.915 if they're within 60 degrees of the shift.
test "letters that miss the coin are bracketed, at opposite ends of the two sides" {
  words = "I".repeat(41)
  design = Design {
    obverse_words: words,
    reverse_words: words,
    striking: Striking { shape: :round, right: 30 },
  }

  expect transcribe(design, :obverse) == "{"I".repeat(25)}[{"I".repeat(16)}]"
  expect transcribe(design, :reverse) == "[{"I".repeat(16)}]{"I".repeat(25)}"
}

test "whatever is lost, the entry has her letters in order" (striking: Striking, side: Side) {
  words = "ÆLFRIC THE  UNREADY ✠ Lord of 9 Isles"
  written = transcribe(Design { obverse_words: words, reverse_words: words, striking }, side)
  expect written.replace("[", "").replace("]", "") == words
}

// For each letter of an entry, whether it's in brackets.
fn bracketed(written: Str) -> List<Bool> {
  var marks = List<Bool>(), is_inside = false
  for character in written.chars {
    if character is '[' | ']' { is_inside = character == '[' } else { marks.push(is_inside) }
  }

  marks
}

// On this grid a cell is one hundredth wide. A letter that's right on the edge could go either way.
fn expect_brackets_off_metal(
  written: Str,
  slots: [Slot],
  distance: F64,
  striking: Striking,
  side: Side,
) {
  cover = strike.strike(Die(200), Die(200), striking).face(side).cover.list()
  marks = bracketed(written)
  right = if side == :obverse { striking.right } else { -striking.right }
  for index, slot in slots {
    angle = (F64(slot.start + slot.end) / 20.0).to_radians()
    x = (99.5 + F64(right) - distance * angle.sin()).floor().to_int_clamped()
    y = (99.5 + F64(striking.down) + distance * angle.cos()).floor().to_int_clamped()
    if not (0 <= x < 199 and 0 <= y < 199) {
      expect marks[index]
      continue
    }

    around = [0, 1, 200, 201].map(step => cover[y * 200 + x + step])
    if around.all(level => level == 0) { expect marks[index] }
    if around.all(level => level == 255) { expect not marks[index] }
  }
}

test "a letter is bracketed just when the struck coin has no metal under its middle" (
  striking: Striking,
  side: Side,
) {
  set_time_limit(120s)
  design = Design { obverse_words: "I".repeat(50), reverse_words: "I".repeat(45), striking }
  expect_brackets_off_metal(
    transcribe(design, side),
    design.legend(side).slots,
    72.8,
    striking,
    side,
  )
}

test "and so is a character of the date" (striking: Striking) {
  set_time_limit(120s)
  design = Design { date: "MMCCXLIV", striking }
  written = dating(design).replace(" Dated ", "").replace(".", "")
  expect written.replace("[", "").replace("]", "") == "MMCCXLIV"
  expect_brackets_off_metal(written, design.legend(:reverse).date, 74.7, striking, :reverse)
}

test "a date is a sentence after the emblem's, with one stop" {
  pictures = ["", "1204", "1492 DR", "44 B.C."].map(date => {
    design = Design { date }
    entry_for(design, label.label_for(Coinage.of(design), 0), full_weight).reverse.picture
  })

  expect pictures == [
    "A winged dragon within a ring.",
    "A winged dragon within a ring. Dated 1204.",
    "A winged dragon within a ring. Dated 1492 DR.",
    "A winged dragon within a ring. Dated 44 B.C.",
  ]
}

// A shift to the obverse's right is one to the reverse's left, where the date begins. It takes
// what's more than 15 degrees from the foot, and the first C and the X are each about 12 from it.
test "a date loses its start or its end, according to the way that the dies miss" {
  sentences = [30, -30].map(right => {
    dating(Design { date: "MMCCXLIV", striking: Striking { shape: :round, right, down: 5 } })
  })

  expect sentences == [" Dated [MM]CCXLIV.", " Dated MMCCX[LIV]."]
}

// A disk 30.2 mm across and 1.8 mm thick is 1.29 cubic centimeters, and the relief adds about a
// tenth.
test "a round silver coin weighs what a disk of silver would, and gold weighs more" {
  silver = Design { metal: :silver, striking: Striking { shape: :round }, age: Age {} }
  weighed = Workshop(120, silver).assay()
  expect 1.29 * 10.5 * 1.05 < weighed.grams < 1.29 * 10.5 * 1.2
  expect weighed.millimeters.is_near(30.2, 0.3) and weighed.percent_short().is_near(0.0, 1e-9)
  expect (Workshop(120, Design { ..silver, metal: :gold }).assay().grams / weighed.grams).is_near(
    19.3 / 10.5,
    1e-6,
  )
}

test "what a coin is short of is what it has lost" {
  full = Workshop(120, Design { age: Age {} }).assay().grams
  spent =
    Workshop(120, Design { striking: Striking { clipping: 50 }, age: Age { handled: 300 } }).assay()
  expect spent.grams < 0.9 * full and spent.full_grams == full
}

test "any coin's full weight is just what it weighed on the day that it was struck" (
  striking: Striking,
  metal: Metal,
  age: Age,
) {
  set_time_limit(120s)
  design = Design { striking, metal, age, obverse_words: "", reverse_words: "" }
  minted = Design { ..design, striking: Striking { ..striking, clipping: 0 }, age: Age {} }
  spent = Workshop(32, design).assay()
  expect spent.full_grams == Workshop(32, minted).assay().grams and spent.grams <= spent.full_grams
}
