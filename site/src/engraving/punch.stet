// Turns a character into the punch that stamps it: its strokes, with their weight and serifs.
import shading { Vec2, vec2 }
import unicode
import ./alphabet
import ./curves { Line, lines_of }

// Lengths here are in hundredths of a capital's height.
pub type Width = Int where 1 <= it <= 200

// A short, straight piece of a stroke, with round ends.
pub data Dash { from: Vec2, to: Vec2, radius: F32 }

// All of a punch's ink lies between 0 and its width, which is measured from that ink.
pub data Punch { width: Width, dashes: List<Dash> }

const space_width = 30
const thin: F32 = 5.7
const thick: F32 = 11.5
const serif_reach: F32 = 12.5
const small_capital_scale: F32 = 0.8

// Returns none for a character that the mint can't stamp. A small letter is a small capital.
pub fn punch_for(character: Char) -> Punch? {
  if character == ' ' { return Punch { width: space_width, dashes: [] } }
  dashes = try capital_dashes(unicode.upper_char(character))
  measured(if unicode.is_lower(character) { dashes.map(shrunk) } else { dashes })
}

fn capital_dashes(capital: Char) -> List<Dash>? {
  if alphabet.skeleton(capital) is some(drawing) { return letter_dashes(drawing) }
  var parts = List<Int>()
  unicode.push_nfd_codes(edit parts, capital)
  [base, mark] = parts.filter_map(code => Char.of(code)) else return none
  letter = letter_dashes(try alphabet.skeleton(base))
  (left, right) = extent(letter)
  accent = lines_of(try alphabet.accent(mark)).flat_map(line => inked(line, 0.7))
  letter + accent.map(dash => moved(dash, (left + right) / 2.0))
}

fn letter_dashes(drawing: Str) -> List<Dash> {
  lines_of(drawing).flat_map(line => inked(line, 1.0) + serifs(line))
}

// A stroke is thick or thin by its direction, as if it were written with a broad nib. A line that
// goes nowhere is a dot.
fn inked(line: Line, weight: F32) -> List<Dash> {
  nib = vec2(0.9, -0.436)
  List.filled_by(line.size - 1, index => {
    (from, to) = (line[index], line[index + 1])
    across = if (to - from).length() < 0.01 {
      1.1
    } else {
      (to - from).normalize_or_zero().cross(nib)
    }

    Dash { from, to, radius: weight * (thin + (thick - thin) * across * across) }
  })
}

// An upright stroke that ends at the top or the foot of the letter gets a serif there.
fn serifs(line: Line) -> List<Dash> {
  ends = [(line[0], line[1]), (line[line.size - 1], line[line.size - 2])]
  ends.filter_map(((end, next)) => {
    is_upright = (next.y - end.y).abs() > (next.x - end.x).abs()
    if not is_upright or not (end.y == 0.0 or end.y == 100.0) { return none }
    some(Dash { from: end - vec2(serif_reach, 0), to: end + vec2(serif_reach, 0), radius: thin })
  })
}

// A small capital stands on the same line as a large one.
fn shrunk(dash: Dash) -> Dash {
  foot = vec2(0, 100)
  Dash {
    from: foot.mix(dash.from, small_capital_scale),
    to: foot.mix(dash.to, small_capital_scale),
    radius: dash.radius * 0.9,
  }
}

fn moved(dash: Dash, right: F32) -> Dash {
  Dash { ..dash, from: dash.from + vec2(right, 0), to: dash.to + vec2(right, 0) }
}

// How far the ink reaches to the left and to the right.
fn extent(dashes: [Dash]) -> (F32, F32) {
  var left = F32.infinity(), right = -F32.infinity()
  for dash in dashes {
    left = min(left, min(dash.from.x, dash.to.x) - dash.radius)
    right = max(right, max(dash.from.x, dash.to.x) + dash.radius)
  }

  (left, right)
}

fn measured(dashes: [Dash]) -> Punch {
  (left, right) = extent(dashes)
  width = (right - left).ceil().to_int(1, 200) else panic("a letter is drawn too wide")
  Punch { width, dashes: dashes.map(dash => moved(dash, -left)) }
}
