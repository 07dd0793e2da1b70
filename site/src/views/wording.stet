// The fields for the two inscriptions.
import unicode
import ../rules/design { Inscription }
import ../rules/legend { Legend, Refusal }

// Refused words are saved, so a stray paste is cut off here. That's still far too long to fit.
pub const most_characters = 1000

const ornaments: List<(Text, Text)> = [("✠", "cross"), ("★", "star"), ("·", "dot")]

pub view WordsField(id: HtmlName, label: Str, edit words: Inscription, edit refused: Text?) {
  live typed = @refused else @words

  fn enter(raw: Str) {
    // An accent may arrive apart from its letter, but the two have one punch.
    text = unicode.nfc(raw)
    if Inscription.of(text) is some(accepted) {
      @words = accepted
      @refused = none
    } else {
      @refused = text
    }
  }

  fn add_ornament(ornament: Str) {
    enter(@typed + ornament)
    Window.focus(id)
  }

  <div class="wording">
    <label for={id}>{label}</label>
    <input
      id={id}
      autocomplete="off"
      autocapitalize="characters"
      spellcheck="false"
      maxlength={most_characters}
      aria-invalid={@refused is not none}
      aria-describedby="{id}-fit"
      value={@typed}
      on.input={enter(value)}
    />
    <div class="beneath">
      <p id="{id}-fit" role="status" class.danger={@refused is not none}>
        {verdict(@typed, @words)}
      </p>
      for (ornament, name) in ornaments key name {
        <button
          class="small icon"
          aria-label="{label}: add a {name}"
          on.click={add_ornament(ornament)}
        >
          {ornament}
        </button>
      }
    </div>
  </div>
}

// `kept` is what's on the coin, which is the last text that wasn't refused.
fn verdict(typed: Str, kept: Str) -> Text {
  fitted = legend.fit(typed) catch refusal {
    keeping = if kept.is_blank() { "The rim stays blank." } else { "The coin keeps “{kept}”." }
    return "{reason(refusal)} {keeping}"
  }

  how_it_fits(fitted)
}

fn reason(refusal: Refusal) -> Text {
  match refusal {
    :too_long => "Too long: the letters would overlap."
    :no_punch(letter) => "The mint has no punch for {name_of(letter)}."
  }
}

fn name_of(letter: Char) -> Text {
  if not unicode.is_printable(letter) or unicode.is_default_ignorable(letter) {
    return "the unseen character U+{Int(letter).hex(4).upper_ascii()}"
  }

  // An accent needs something to sit on.
  if unicode.mark_category(letter) is none { "“{letter}”" } else { "“◌{letter}”" }
}

fn how_it_fits(fitted: Legend) -> Text {
  if fitted.slots.all(slot => slot.letter == ' ') { return "The rim is blank." }
  if fitted.tightness == 0 { return "It fits at its full spacing." }
  if fitted.letter_percent() == 100 { return "The spacing is tightened to fit." }
  "The letters are narrowed to {fitted.letter_percent()}% to fit."
}
