// The fields for the two inscriptions and the date.
import unicode
import ../rules/denomination { Denomination }
import ../rules/ruler { Ruler }
import ../rules/verdicts { date_verdict, words_verdict }
import ./field { Field, most_characters }

const ornaments: List<(Text, Text)> = [("✠", "cross"), ("★", "star"), ("·", "dot")]

pub view ObverseField(edit ruler: Ruler) {
  live words = @ruler.refused_obverse_words else @ruler.obverse_words

  <RimField
    id="obverse-words"
    label="Round the head"
    typed={@words}
    note={words_verdict(@words, @ruler.obverse_words)}
    is_refused={@ruler.refused_obverse_words is not none}
    on.enter={@ruler.inscribe(value)}
  />
}

// The words and the date share a rim, so a change to either tries both.
pub view ReverseFields(edit coin: Denomination) {
  // The coin drops the spaces at a date's ends, but the field can't, or she couldn't type 1492 DR.
  var spaced = ""
  live words = @coin.refused_words else @coin.reverse_words
  live date =
    @coin.refused_date else (if unicode.trim(@spaced) == @coin.date { @spaced } else { @coin.date })

  fn enter_words(text: Str) {
    other = copy @date
    @coin.inscribe(text, other)
  }

  fn enter_date(text: Str) {
    other = copy @words
    @spaced = text
    @coin.inscribe(other, text)
  }

  <RimField
    id="reverse-words"
    label="Round the emblem"
    typed={@words}
    note={words_verdict(@words, @coin.reverse_words, date: @coin.date)}
    is_refused={@coin.refused_words is not none}
    on.enter={enter_words(value)}
  />
  <RimField
    id="date"
    label="Date"
    typed={@date}
    note={date_verdict(@coin.refused_date, @coin.date)}
    is_refused={@coin.refused_date is not none}
    has_ornaments={false}
    on.enter={enter_date(value)}
  />
}

// A field for letters that are struck round the rim.
view RimField(
  id: HtmlName,
  label: Str,
  typed: Str,
  note: Str,
  is_refused: Bool,
  has_ornaments: Bool = true,
  on.enter: Text,
) {
  // An accent may arrive apart from its letter, but the two have one punch.
  fn enter(raw: Str) { on.enter(unicode.nfc(raw)) }

  fn add_ornament(ornament: Str) {
    enter(typed + ornament)
    Window.focus(id)
  }

  <div class="wording">
    <Field
      id={id}
      note_id="{id}-fit"
      label={label}
      typed={typed}
      note={note}
      is_refused={is_refused}
      autocapitalize="characters"
      spellcheck="false"
      maxlength={most_characters}
      on.enter={enter(value)}
    >
      if has_ornaments {
        for (ornament, name) in ornaments key name {
          <button
            class="small icon"
            aria-label="{label}: add a {name}"
            on.click={add_ornament(ornament)}
          >
            {ornament}
          </button>
        }
      }
    </Field>
  </div>
}
