// The fields for the two inscriptions and the date.
import unicode
import ../rules/denomination { Denomination }
import ../rules/design { longest_date }
import ../rules/legend { Legend, Refusal }
import ../rules/ruler { Ruler }

// Refused words are saved, so a stray paste is cut off here. That's still far too long to fit.
pub const most_characters = 1000

const ornaments: List<(Text, Text)> = [("✠", "cross"), ("★", "star"), ("·", "dot")]

pub view ObverseField(edit ruler: Ruler) {
  live words = @ruler.refused_obverse_words else @ruler.obverse_words

  <Field
    id="obverse-words"
    label="Round the head"
    typed={@words}
    note={verdict(@words, @ruler.obverse_words)}
    is_refused={@ruler.refused_obverse_words is not none}
    on.enter={@ruler.inscribe(value)}
  />
}

// The words and the date share a rim, so a change to either tries both.
pub view ReverseFields(edit coin: Denomination) {
  // The coin drops the spaces at a date's ends, but the field can't, or she couldn't type 1492 DR.
  var spaced = ""
  live words = @coin.refused_words else @coin.reverse_words
  live date =
    @coin.refused_date else (if unicode.trim(@spaced) == @coin.date { @spaced } else { @coin.date })

  fn enter_words(text: Str) {
    other = copy @date
    @coin.inscribe(text, other)
  }

  fn enter_date(text: Str) {
    other = copy @words
    @spaced = text
    @coin.inscribe(other, text)
  }

  <Field
    id="reverse-words"
    label="Round the emblem"
    typed={@words}
    note={verdict(@words, @coin.reverse_words, date: @coin.date)}
    is_refused={@coin.refused_words is not none}
    on.enter={enter_words(value)}
  />
  <Field
    id="date"
    label="Date"
    typed={@date}
    note={date_verdict(@coin.refused_date, @coin.date)}
    is_refused={@coin.refused_date is not none}
    has_ornaments={false}
    on.enter={enter_date(value)}
  />
}

view Field(
  id: HtmlName,
  label: Str,
  typed: Str,
  note: Str,
  is_refused: Bool,
  has_ornaments: Bool = true,
  on.enter: Text,
) {
  // An accent may arrive apart from its letter, but the two have one punch.
  fn enter(raw: Str) { on.enter(unicode.nfc(raw)) }

  fn add_ornament(ornament: Str) {
    enter(typed + ornament)
    Window.focus(id)
  }

  <div class="wording">
    <label for={id}>{label}</label>
    <input
      id={id}
      autocomplete="off"
      autocapitalize="characters"
      spellcheck="false"
      maxlength={most_characters}
      aria-invalid={is_refused}
      aria-describedby="{id}-fit"
      value={typed}
      on.input={enter(value)}
    />
    <div class="beneath">
      <p id="{id}-fit" role="status" class.danger={is_refused}>{note}</p>
      if has_ornaments {
        for (ornament, name) in ornaments key name {
          <button
            class="small icon"
            aria-label="{label}: add a {name}"
            on.click={add_ornament(ornament)}
          >
            {ornament}
          </button>
        }
      }
    </div>
  </div>
}

// `kept` is what's on the coin, which is the last text that wasn't refused.
fn verdict(typed: Str, kept: Str, date: Str = "") -> Text {
  fitted = legend.fit(typed, date) catch refusal {
    why = if legend.fits(typed) {
      "Too long: the words would run into the date."
    } else {
      reason(refusal)
    }

    blank = if date.is_empty() { "The rim stays blank." } else { "The rim keeps only its date." }
    return "{why} {if kept.is_blank() { blank } else { "The coin keeps “{kept}”." }}"
  }

  how_it_fits(fitted)
}

fn date_verdict(refused: Text?, kept: Str) -> Text {
  typed = refused else return "Up to {longest_date} characters, at the foot of the reverse."
  keeping = if kept.is_empty() { "The coin stays undated." } else { "The coin keeps “{kept}”." }
  "{date_reason(unicode.trim(typed))} {keeping}"
}

fn date_reason(date: Str) -> Text {
  too_long = "Too long: a date can have up to {longest_date} characters."
  _ = legend.fit(date) catch refusal {
    return if refusal is :too_long { too_long } else { reason(refusal) }
  }

  if date.char_count() > longest_date { return too_long }
  "No room: the date would run into the words round the emblem."
}

fn reason(refusal: Refusal) -> Text {
  match refusal {
    :too_long => "Too long: the letters would overlap."
    :no_punch(letter) => "The mint has no punch for {name_of(letter)}."
  }
}

fn name_of(letter: Char) -> Text {
  if not unicode.is_printable(letter) or unicode.is_default_ignorable(letter) {
    return "the unseen character U+{Int(letter).hex(4).upper_ascii()}"
  }

  // An accent needs something to sit on.
  if unicode.mark_category(letter) is none { "“{letter}”" } else { "“◌{letter}”" }
}

fn how_it_fits(fitted: Legend) -> Text {
  if fitted.slots.all(slot => slot.letter == ' ') {
    return if fitted.date.is_empty() { "The rim is blank." } else { "The rim has only its date." }
  }

  if fitted.tightness == 0 { return "It fits at its full spacing." }
  if fitted.letter_percent() == 100 { return "The spacing is tightened to fit." }
  "The letters are narrowed to {fitted.letter_percent()}% to fit."
}
