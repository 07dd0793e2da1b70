// The note under each field that she types in: how her text fits, or why it was refused.
import unicode
import ./denomination { Name, Worth }
import ./design { longest_date }
import ./legend { Legend, Refusal }

// `kept` is what's on the coin, which is the last text that wasn't refused.
pub fn words_verdict(typed: Str, kept: Str, date: Str = "") -> Text {
  fitted = legend.fit(typed, date) catch refusal {
    why = if legend.fits(typed) {
      "Too long: the words would run into the date."
    } else {
      reason(refusal)
    }

    blank = if date.is_empty() { "The rim stays blank." } else { "The rim keeps only its date." }
    return "{why} {if kept.is_blank() { blank } else { "The coin keeps “{kept}”." }}"
  }

  how_it_fits(fitted)
}

pub fn date_verdict(refused: Text?, kept: Str) -> Text {
  typed = refused else return "Up to {longest_date} characters, at the foot of the reverse."
  keeping = if kept.is_empty() { "The coin stays undated." } else { "The coin keeps “{kept}”." }
  "{date_reason(unicode.trim(typed))} {keeping}"
}

fn date_reason(date: Str) -> Text {
  too_long = "Too long: a date can have up to {longest_date} characters."
  _ = legend.fit(date) catch refusal {
    return if refusal is :too_long { too_long } else { reason(refusal) }
  }

  if date.char_count() > longest_date { return too_long }
  "No room: the date would run into the words round the emblem."
}

fn reason(refusal: Refusal) -> Text {
  match refusal {
    :too_long => "Too long: the letters would overlap."
    :no_punch(letter) => "The mint has no punch for {character_in_words(letter)}."
  }
}

fn character_in_words(letter: Char) -> Text {
  if not unicode.is_printable(letter) or unicode.is_default_ignorable(letter) {
    return "the unseen character U+{Int(letter).hex(4).upper_ascii()}"
  }

  // An accent needs something to sit on.
  if unicode.mark_category(letter) is none { "“{letter}”" } else { "“◌{letter}”" }
}

fn how_it_fits(fitted: Legend) -> Text {
  if fitted.slots.all(slot => slot.letter == ' ') {
    return if fitted.date.is_empty() { "The rim is blank." } else { "The rim has only its date." }
  }

  if fitted.tightness == 0 { return "It fits at its full spacing." }
  if fitted.letter_percent() == 100 { return "The spacing is tightened to fit." }
  "The letters are narrowed to {fitted.letter_percent()}% to fit."
}

pub fn name_verdict(is_refused: Bool, kept: Name) -> Text {
  if not is_refused { return "It heads the catalog entry, and isn't struck." }
  keeping = if kept.is_empty() { "The coin stays unnamed." } else { "The coin keeps “{kept}”." }
  "A name can have up to 24 characters. {keeping}"
}

pub fn worth_verdict(is_refused: Bool, kept: Worth) -> Text {
  if not is_refused {
    return "From 1 to 10,000. It sets the coin's place and its rate."
  }

  "A worth must be a whole number from 1 to 10,000. The coin keeps its worth of {kept}."
}
