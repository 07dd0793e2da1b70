import test_tabs { BrowserTab, TestColor, css }
import ../rules/design { Design }
import ./canvases { color_on }
import ./helpers { clear, copied_design, entry, open_mint, paste_over, refusals, settle, type_over }

with test_tabs

const head_field = "Round the head"

fn open_words() -> BrowserTab {
  tab = open_mint()
  tab.click("Words")
  tab
}

// The text arrives all at once, since it's pasted.
fn verdict_on(tab: BrowserTab, text: Str) -> List<Text> {
  if text.is_empty() { clear(tab, head_field) } else { paste_over(tab, head_field, text) }
  settle()
  tab.texts(css("#obverse-words-fit"))
}

// Colors from among the letters at the top of a side.
fn lettering(tab: BrowserTab, canvas: Str) -> List<TestColor> {
  List.filled_by(8, step => color_on(tab, canvas, 0.05 * F64(step - 4), -0.72))
}

test "the field says how the words were made to fit" {
  set_time_limit(120s)
  tab = open_words()
  expect verdict_on(tab, "") == ["The rim is blank."]
  expect verdict_on(tab, "I".repeat(51)) == ["It fits at its full spacing."]
  expect verdict_on(tab, "I".repeat(52)) == ["The spacing is tightened to fit."]
  expect verdict_on(tab, "I".repeat(105)) == ["The letters are narrowed to 62% to fit."]
}

test "her words reach the design just as she typed them" {
  set_time_limit(120s)
  (head, emblem) = ("  Éowyn  iv, Queen’s ", " julius & Þór. ")
  tab = open_words()
  tab.type(head_field, head)
  tab.type("Round the emblem", emblem)
  tab.click("Copy link")
  settle()
  design = copied_design(tab)
  expect design.obverse_words == head and design.reverse_words == emblem
}

test "words go on their own side only" {
  set_time_limit(120s)
  tab = open_words()
  (obverse, reverse) = (lettering(tab, "#left"), lettering(tab, "#right"))
  tab.type("Round the emblem", "Éowyn")
  settle()
  expect lettering(tab, "#left") == obverse and lettering(tab, "#right") != reverse
}

test "refused words stay in the field, even across steps, while the coin keeps its own" {
  set_time_limit(120s)
  tab = open_words()
  _ = verdict_on(tab, "REX")
  before = lettering(tab, "#left")
  expect verdict_on(tab, "W".repeat(60))
    == ["Too long: the letters would overlap. The coin keeps “REX”."]
  expect verdict_on(tab, "REX\u{200b}")
    == ["The mint has no punch for the unseen character U+200B. The coin keeps “REX”."]
  expect verdict_on(tab, "REX Ж") == ["The mint has no punch for “Ж”. The coin keeps “REX”."]
  tab.click("Head")
  tab.click("Words")
  expect tab.value(head_field) == "REX Ж"
    and tab.attribute(head_field, "aria-invalid") == some("true")
  expect lettering(tab, "#left") == before

  expect verdict_on(tab, "REGINA") == ["It fits at its full spacing."]
  expect lettering(tab, "#left") != before
}

test "a whole page that's pasted is cut short, and what's left is still refused" {
  set_time_limit(120s)
  tab = open_words()
  expect verdict_on(tab, ".".repeat(50_000))[0].starts_with("Too long")
  expect tab.value(head_field).size == most_characters
}

test "an ornament is added after the words, and typing can go on" {
  set_time_limit(120s)
  tab = open_words()
  tab.type(head_field, "REX ")
  tab.click("Round the head: add a star")
  expect tab.value(head_field) == "REX ★" and tab.is_focused(head_field)
}

// The ways to leave her words, and come back to them.
type Detour = reload | surprise_and_undo | change_and_undo | undo_and_redo | other_step

fn take_detour(tab: BrowserTab, detour: Detour) {
  match detour {
    :reload => tab.reload()
    :surprise_and_undo => for button in ["Surprise me", "Undo"] { tab.click(button) }
    :change_and_undo => for button in ["Head", "Orc", "Undo"] { tab.click(button) }
    :undo_and_redo => for button in ["Undo", "Redo"] { tab.click(button) }
    :other_step => tab.click("Age")
  }

  tab.click("Words")
}

// Words that fit, that have a letter with no punch, and that are too long.
const wordings: List<Text> = ["REX", "AЖB", "W".repeat(60)]

test "after any detour the fields have what she wrote, and a link has just that or is refused" {
  set_time_limit(120s)
  detour = each(Detour.all)
  tab = open_words()
  tab.set_frame_rate(4)
  for (head, emblem) in [(0, 1), (2, 0), (1, 2), (0, 0)] {
    written = [wordings[head], wordings[emblem]]
    for side, label in [head_field, "Round the emblem"] { paste_over(tab, label, written[side]) }

    settle()
    take_detour(tab, detour)
    expect [tab.value(head_field), tab.value("Round the emblem")] == written

    tab.click("Copy link")
    expect (tab.copied() is not none) == (head == 0 and emblem == 0)
  }

  linked = copied_design(tab)
  expect linked.obverse_words == "REX" and linked.reverse_words == "REX"
}

test "a letter that arrives as a base and an accent is struck as that letter" {
  set_time_limit(120s)
  tab = open_words()
  expect verdict_on(tab, "E\u{301}owyn of A\u{30a}land") == ["It fits at its full spacing."]
  expect entry(tab).obverse_words == "\u{c9}owyn of \u{c5}land"
}

fn open_penny() -> BrowserTab {
  tab = open_words()
  tab.type("Round the emblem", "ONE PENNY")
  settle()
  tab
}

// What the entry says after the emblem.
fn dating(tab: BrowserTab) -> Text {
  entry(tab).emblem.replace("A winged dragon within a ring.", "").trim()
}

fn date_note(tab: BrowserTab) -> Text { tab.texts(css("#date-fit"))[0] }

test "a date is typed key by key, spaces and all, and those at its ends are ignored" {
  set_time_limit(120s)
  tab = open_penny()
  expect tab.value("Date") == "" and dating(tab) == ""
  for (typed, date) in [
    ("1492 DR", "1492 DR"), ("MMCCXLIV", "MMCCXLIV"), (" 1204 ", "1204"), ("   ", ""),
  ] {
    type_over(tab, "Date", typed)
    settle()
    expect tab.value("Date") == typed
    expect dating(tab) == if date.is_empty() { "" } else { "Dated {date}." }
    tab.click("Copy link")
    expect copied_design(tab) == Design { reverse_words: "ONE PENNY", date }
  }
}

test "a date's letter and its accent count as one character" {
  set_time_limit(120s)
  tab = open_penny()
  paste_over(tab, "Date", "AN\u{303}O 1492")
  expect dating(tab) == "Dated A\u{d1}O 1492."
}

test "a refused date stays in its field, and stops a photograph or a link until it's mended" {
  set_time_limit(120s)
  tab = open_penny()
  tab.type("Date", "1204")
  for (date, why) in [
    ("MMCCXLIII", "Too long: a date can have up to 8 characters."),
    ("W".repeat(most_characters), "Too long: a date can have up to 8 characters."),
    ("12½", "The mint has no punch for “½”."),
  ] {
    paste_over(tab, "Date", date)
    expect tab.value("Date") == date and tab.attribute("Date", "aria-invalid") == some("true")
    expect date_note(tab) == "{why} The coin keeps “1204”." and dating(tab) == "Dated 1204."
  }

  for button in ["Photograph", "Copy link"] {
    tab.reload()
    tab.click(button)
    settle()
    expect tab.value("Date") == "12½" and dating(tab) == "Dated 1204."
    expect tab.copied() is none and tab.count(css("dialog")) == 0
  }

  tab.type("Date", "1205")
  for button in ["Copy link", "Photograph"] { tab.click(button) }
  expect copied_design(tab).date == "1205" and tab.count(css("dialog")) == 1
}

test "after any detour the date's field has what she wrote" {
  set_time_limit(120s)
  detour = each(Detour.all)
  tab = open_words()
  tab.set_frame_rate(4)
  for date in ["1204", "12½"] {
    paste_over(tab, "Date", date)
    settle()
    take_detour(tab, detour)
    expect tab.value("Date") == date
  }
}

test "of words and a date that can't both fit, the later is refused until the other makes way" {
  set_time_limit(120s)
  crowded = "I".repeat(105)
  tab = open_penny()
  tab.type("Date", "1204")
  paste_over(tab, "Round the emblem", crowded)
  expect tab.texts(css("#reverse-words-fit"))
    == ["Too long: the words would run into the date. The coin keeps “ONE PENNY”."]

  clear(tab, "Date")
  expect entry(tab).reverse_words == crowded and refusals(tab) == 0

  paste_over(tab, "Date", "1311")
  expect date_note(tab)
    == "No room: the date would run into the words round the emblem. The coin stays undated."
  expect entry(tab).reverse_words == crowded and dating(tab) == ""

  clear(tab, "Round the emblem")
  expect dating(tab) == "Dated 1311." and refusals(tab) == 0
  expect tab.texts(css("#reverse-words-fit")) == ["The rim has only its date."]
}
