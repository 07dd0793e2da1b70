// Describes a coin as a dealer's catalog would.
import shading { vec2 }
import ../engraving/rim { Heads }
import ./assay { Assay }
import ./coin { Side }
import ./design { Design }
import ./label { Label, Rate }
import ./legend { Slot }
import ./metal { Metal }
import ./portrait { Beard, Headwear, Kin, Portrait }
import ./sizing { millimeters_per_unit }
import ./strike { Striking }
import ./wear { Handling }

pub data Entry {
  title: Text,

  // This is left out if the title says it.
  metal: Metal?,
  measures: Text,
  rate: Rate?,
  obverse: FaceEntry,
  reverse: FaceEntry,
  grade: Text,
  history: Text,
}

pub data FaceEntry { legend: Text, picture: Text }

// What follows the title, as in "Gold, 29.6 g, 31 mm".
pub fn Entry.particulars(self) -> Text {
  if @metal is some(metal) { "{metal.title}, {@measures}" } else { @measures }
}

// The mint has no punch for a bracket, so one can only stand for lost letters.
pub fn Entry.has_lost_letters(self) -> Bool {
  @obverse.legend.has('[') or @reverse.legend.has('[') or @reverse.picture.has('[')
}

pub fn entry_for(design: Design, label: Label, assay: Assay) -> Entry {
  claim result.title == label.title and result.rate == label.rate
  claim if label.is_named { result.metal == design.metal } else { result.metal is none }

  Entry {
    title: label.title,
    metal: if label.is_named { design.metal } else { none },
    measures: "{assay.grams.to_fixed(1)} g, {assay.millimeters.to_fixed(0)} mm",
    rate: label.rate,
    obverse: FaceEntry { legend: transcribe(design, :obverse), picture: describe(design.portrait) },
    reverse: FaceEntry {
      legend: transcribe(design, :reverse),
      picture: "{design.emblem.blazon}{design.surround.blazon}.{dating(design)}",
    },
    grade: grade(design.handling()),
    history: history(design, assay),
  }
}

fn transcribe(design: Design, side: Side) -> Text {
  spell_out(design.legend(side).slots, :outward, design.striking, side)
}

// The sentence that follows the emblem's, if there's a date.
fn dating(design: Design) -> Text {
  if design.date.is_empty() { return "" }
  date = spell_out(design.legend(:reverse).date, :inward, design.striking, :reverse)
  if date.ends_with(".") { " Dated {date}" } else { " Dated {date}." }
}

// The letters, with square brackets round any that have missed the coin or been clipped from it.
fn spell_out(slots: [Slot], heads: Heads, striking: Striking, side: Side) -> Text {
  outline = striking.outline()
  var text = "", spaces = "", is_in_brackets = false
  for slot in slots {
    if slot.letter == ' ' {
      spaces.add(" ")
      continue
    }

    middle = middle_on_blank(slot, heads, striking, side)
    is_lost = F64(middle.length()) > outline.radius_at(F64(middle.y.atan2(middle.x)))
    if is_in_brackets and not is_lost { text.add("]") }
    text.add(replace(edit spaces, ""))
    if is_lost and not is_in_brackets { text.add("[") }
    text.push_char(slot.letter)
    is_in_brackets = is_lost
  }

  if is_in_brackets { text.add("]") }
  text.trim()
}

// Where the middle of a letter lands, as it's seen from the obverse, in coin units.
fn middle_on_blank(slot: Slot, heads: Heads, striking: Striking, side: Side) -> shading.Vec2 {
  on_die = rim.middle_of(slot, heads)
  across = if side == :obverse { on_die.x } else { -on_die.x }
  vec2(across + F32(striking.right), on_die.y + F32(striking.down)) * 0.01
}

fn describe(portrait: Portrait) -> Text {
  part = if portrait.collar == :bare { "head" } else { "bust" }
  kin = of_kin(portrait.kin)
  "{crowned(portrait.headwear)} {part}{kin} facing {portrait.facing.name}{bearded(portrait.beard)}."
}

table crowned(headwear: Headwear) -> Str {
  :bare   => "Uncrowned"
  :diadem => "Diademed"
  :laurel => "Laureate"
  :crown  => "Crowned"
  :rays   => "Radiate"
  :helmet => "Helmeted"
}

table of_kin(kin: Kin) -> Str {
  :human => ""
  :elf   => " of an elf"
  :orc   => " of an orc"
}

table bearded(beard: Beard) -> Str {
  :shaven   => ""
  :mustache => ", with a mustache"
  :short    => ", with a short beard"
  :curled   => ", with a curled beard"
  :long     => ", with a long beard"
}

table grade(handling: Handling) -> Str {
  0         => "Uncirculated"
  1..=49    => "Extremely fine"
  50..=119  => "Very fine"
  120..=199 => "Fine"
  200..=319 => "Good"
  320..=479 => "Fair"
  else      => "Poor"
}

fn history(design: Design, assay: Assay) -> Text {
  (striking, age) = (design.striking, design.age)
  miss = F64(striking.right).hypot(F64(striking.down)) / 100.0 * millimeters_per_unit(design.size)
  var sentences = List<Text>()
  if miss > 0.0 { sentences.push("Struck {miss.to_fixed(1)} mm off center.") }
  if age.handled > 0 { sentences.push("Handled for {age.handled} years.") }
  if striking.is_clipped() { sentences.push("Clipped.") }
  if age.buried > 0 { sentences.push("Buried for {age.buried} years.") }
  short = assay.percent_short()
  sentences.push(
    if short < 0.05 { "Of full weight." } else { "{short.to_fixed(1)}% under weight." }
  )
  sentences.join(" ")
}
