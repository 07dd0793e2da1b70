// These look at the lettering as it ends up: softened, struck, and on the grids that the page uses.
import math { tau }
import shading { Vec2, saturate, vec2 }
import ../picture/photograph
import ../rules/coin { Side }
import ../rules/design { Design }
import ../rules/legend { Slot }
import ../rules/strike { Striking, strike }
import ../scene { rough_grid_size, sharp_grid_size }
import ./bust { each_feature }
import ./punch { Dash, punch_for, stocked_characters }
import ./rim { Heads, field_edge }

// One side of a struck coin, less what plain dies would leave. A letter stands 1 high.
data Relief { grid_size: Int, levels: List<F64>, middle: (F64, F64) }

fn reliefs_of(design: Design, grid_size: GridSize) -> List<Relief> {
  coin = strike(
    obverse_die(design.portrait, design.obverse_words, grid_size),
    reverse_die(design.emblem, design.surround, design.reverse_words, design.date, grid_size),
    design.striking,
  )
  plain = strike(Die(grid_size), Die(grid_size), design.striking)
  Side.all.map(side => {
    (heights, field) = (coin.face(side).heights, plain.face(side).heights)
    right = if side == :obverse { design.striking.right } else { -design.striking.right }
    Relief {
      grid_size,
      levels: List.filled_by(
        grid_size * grid_size,
        cell => (F64(heights[cell]) - F64(field[cell])) / 2475.0,
      ),
      middle: (F64(right), F64(design.striking.down)),
    }
  })
}

// The level at a place on the ring, and a distance in hundredths from the middle of the die.
fn Relief.at(self, place: F64, distance: F64) -> F64 {
  angle = tau * place / 3600.0
  x = (100.0 + @middle.0 - distance * angle.sin()) * F64(@grid_size) / 200.0 - 0.5
  y = (100.0 + @middle.1 + distance * angle.cos()) * F64(@grid_size) / 200.0 - 0.5
  cell = y.floor().to_int_clamped() * @grid_size + x.floor().to_int_clamped()
  (across, down) = (x - x.floor(), y - y.floor())
  upper = @levels[cell] * (1.0 - across) + @levels[cell + 1] * across
  lower = @levels[cell + @grid_size] * (1.0 - across) + @levels[cell + @grid_size + 1] * across
  upper * (1.0 - down) + lower * down
}

fn highest(levels: [F64]) -> F64 {
  levels.max_by(level => level) else panic("nothing was measured")
}

// The highest point on a line across the ring of letters.
fn Relief.highest_across(self, place: F64) -> F64 {
  highest(List.filled_by(101, step => @at(place, 63.5 + 0.2 * F64(step))))
}

// The top of a letter's relief.
fn Relief.peak_in(self, slot: Slot) -> F64 {
  width = F64(slot.end - slot.start)
  highest(
    List.filled_by(9, step => @highest_across(F64(slot.start) + width * F64(step + 1) / 10.0))
  )
}

// The words, repeated for as long as they fit with the letters no narrower than `percent`.
fn crowded(words: Str, percent: Int) -> Inscription {
  letters = words.repeat(110).chars.list()[..110].map(letter => "{letter}")
  counts = List.filled_by(110, index => index + 1)
  count = counts.partition_point(tried => {
    fitted = legend.fit(letters[..tried].join("")) catch _ { return false }
    fitted.letter_percent() >= percent
  })

  letters[..count].join("")
}

// The obverse has the gaps closed up, and the reverse has the letters narrowed too. Between any two
// letters, a valley runs right across the ring and stays below `floor`, and every letter stands
// above that.
fn expect_letters_apart(words: Str, grid_size: GridSize, floor: F64) {
  design = Design {
    obverse_words: crowded(words, 100),
    reverse_words: crowded(words, 60),
    striking: Striking { shape: :round },
  }

  for index, relief in reliefs_of(design, grid_size) {
    slots = design.legend(Side.all[index]).slots
    expect slots.size >= words.char_count()
    for before, slot in slots[1..] {
      expect relief.highest_across(F64(slots[before].end + slot.start) / 2.0) < floor
    }

    expect slots.all(slot => slot.letter == ' ' or relief.peak_in(slot) > 0.35)
  }
}

fn text_of(characters: [Char]) -> Text { characters.map(character => "{character}").join("") }

// The rough grid is the hardest, since its narrowest gap is only two cells.
test "on the struck coin, every punch is apart from its neighbors" {
  set_time_limit(240s)
  for batch in stocked_characters().chunks(20) {
    expect_letters_apart(text_of(batch), rough_grid_size, 0.25)
  }
}

test "the squarest letters are apart, and on the finer grids there's bare field between them" {
  set_time_limit(240s)
  (grid_size, floor) =
    each((rough_grid_size, 0.25), (sharp_grid_size, 0.05), (photograph.grid_size, 0.01))
  expect_letters_apart("✠✠II::--..HH", grid_size, floor)
}

// How far a point is outside a dash of ink, in a punch's units.
fn distance_outside(dash: Dash, point: Vec2) -> F32 {
  step = dash.to - dash.from
  along = saturate((point - dash.from).dot(step) / max(step.length_squared(), 1e-6))
  (point - dash.from - step * along).length() - dash.radius
}

// Within its slot, the metal is raised wherever this letter's punch has ink, and nowhere else.
fn Relief.has_letter(self, letter: Char, slot: Slot, heads: Heads = :outward) -> Bool {
  punch = punch_for(letter) else return false
  for x in 0..=punch.width by 3 {
    for y in -36..=122 by 3 {
      point = vec2(F32(x), F32(y))
      outside = punch.dashes.map(dash => distance_outside(dash, point))
      along = F64(x * (slot.end - slot.start)) / F64(punch.width)
      level = match heads {
        :outward => @at(F64(slot.start) + along, 79.1 - 0.126 * F64(y))
        :inward => @at(F64(slot.end) - along, 68.4 + 0.126 * F64(y))
      }

      is_raised = level > 0.4
      if outside.any(distance => distance < -4.0) and not is_raised { return false }
      if outside.all(distance => distance > 4.0) and is_raised { return false }
    }
  }

  true
}

test "each side of the struck coin reads as her words, letter by letter, even off center" {
  set_time_limit(240s)
  words = ["Éowyn II, Queen of Ærø & the 79 Isles", "★ Julius Çæsar ✠ big dwarves jump · FOXY’S"]
  design = Design {
    obverse_words: words[0],
    reverse_words: words[1],
    striking: Striking { shape: :round, right: 3, down: -2 },
  }

  for index, relief in reliefs_of(design, sharp_grid_size) {
    slots = design.legend(Side.all[index]).slots
    for position, letter in words[index].chars.list() {
      expect relief.has_letter(letter, slots[position])
    }
  }
}

test "the reader above can tell one letter from another" {
  set_time_limit(120s)
  design = Design { obverse_words: "EQcé" }
  (relief, slots) = (reliefs_of(design, sharp_grid_size)[0], design.legend(:obverse).slots)
  for position, mistaken in "FOCè".chars.list() {
    expect not relief.has_letter(mistaken, slots[position])
  }
}

test "the foot of the struck coin reads as her date, even off center and beside crowded words" {
  set_time_limit(240s)
  (words, date) = each(
    ("ONE PENNY", "1906"),
    ("ONE PENNY", "1492 DR"),
    ("ONE PENNY", "MMCCXLIV"),
    ("I".repeat(60), "Año Ç 7"),
  )
  striking = Striking { shape: :round, right: 3, down: -2 }
  design = Design { reverse_words: words, date, striking }
  (relief, fitted) = (reliefs_of(design, sharp_grid_size)[1], design.legend(:reverse))
  for position, letter in date.chars.list() {
    expect relief.has_letter(letter, fitted.date[position], heads: :inward)
  }

  for position, letter in words.chars.list() {
    expect relief.has_letter(letter, fitted.slots[position])
  }
}

// Upside down, 1906 would have its 1 on the right, and a 9 would be a 6.
test "1906 isn't 9061, and is as far to the left of the middle as to the right" {
  set_time_limit(120s)
  design = Design { reverse_words: "ONE PENNY", date: "1906" }
  (relief, slots) = (reliefs_of(design, sharp_grid_size)[1], design.legend(:reverse).date)
  for position, mistaken in "9061".chars.list() {
    expect not relief.has_letter(mistaken, slots[position], heads: :inward)
  }

  raised = List
    .filled_by(1201, step => F64(step - 600))
    .filter(place => relief.highest_across(place) > 0.4)
  expect raised[0] < -150.0 and (raised[0] + raised[raised.size - 1]).abs() <= 3.0
}

test "on the struck coin, there's bare field between the widest date and the words that just fit" {
  set_time_limit(120s)
  date = "W".repeat(8)
  count = List.filled_by(110, index => index + 1).count(n => legend.fits("H".repeat(n), date))
  design = Design { reverse_words: "H".repeat(count), date }
  (relief, fitted) = (reliefs_of(design, rough_grid_size)[1], design.legend(:reverse))
  for side in [-1.0, 1.0] {
    expect relief.highest_across(side * F64(fitted.date[0].end + 35)) < 0.01
  }

  expect (fitted.slots + fitted.date).all(slot => relief.peak_in(slot) > 0.35)
}

// The highest point on a circle round the middle of the die.
fn Relief.highest_round(self, distance: F64) -> F64 {
  highest(List.filled_by(1800, step => @at(2.0 * F64(step), distance)))
}

// A picture and a tail are each measured on the circle between them. Softening is an average, so
// whichever two meet, and wherever, the valley is no higher than the sum: a third of a letter.
test "on the struck coin, no portrait or emblem comes up to the letters" {
  set_time_limit(240s)
  portraits = each_feature()
  for index in 0..max(portraits.size, Emblem.all.size * Surround.all.size) {
    design = Design {
      portrait: portraits[index % portraits.size],
      emblem: Emblem.all[index % Emblem.all.size],
      surround: Surround.all[index / Emblem.all.size % Surround.all.size],
      obverse_words: "",
      reverse_words: "",
    }

    expect reliefs_of(design, rough_grid_size)
      .all(relief => relief.highest_round(field_edge) < 0.15)
  }
}

test "on the struck coin, no tail comes down to the picture, and no accent merges with the border" {
  set_time_limit(240s)
  for words in stocked_characters().chunks(20).map(text_of) + ["ĄĄÇ", "Q,", "ĬĞŠ"] {
    design = Design {
      portrait: Portrait { headwear: :bare },
      surround: :wreath,
      obverse_words: crowded(words, 100),
      reverse_words: crowded(words, 60),
      striking: Striking { shape: :round },
    }

    for relief in reliefs_of(design, rough_grid_size) {
      expect relief.highest_round(field_edge) < 0.18 and relief.highest_round(84.2) < 0.5
    }
  }
}

test "on the struck coin, no accent of a date comes up to the emblem, and no tail to the border" {
  set_time_limit(240s)
  for date in stocked_characters().chunks(8).map(batch => text_of(batch.filter(it => it != ' '))) {
    design = Design {
      reverse_words: "",
      date,
      surround: :wreath,
      striking: Striking { shape: :round },
    }

    relief = reliefs_of(design, rough_grid_size)[1]
    expect relief.highest_round(field_edge) < 0.18 and relief.highest_round(84.2) < 0.5
  }
}
