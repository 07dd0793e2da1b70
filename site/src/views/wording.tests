import test_tabs { BrowserTab, TestColor, css }
import ./helpers { choose, color_on, copied_design, open_mint, settle }

with test_tabs

const field = "Round the head"

fn open_words() -> BrowserTab {
  tab = open_mint()
  tab.click("Words")
  tab
}

// The text arrives all at once, since it's pasted.
fn verdict_on(tab: BrowserTab, text: Str) -> List<Text> {
  tab.press_in(field, "ctrl+a")
  if text.is_empty() { tab.press("backspace") } else { tab.paste(field, text) }
  settle()
  tab.texts(css("#obverse-words-fit"))
}

// Colors from among the letters at the top of a side.
fn lettering(tab: BrowserTab, canvas: Str) -> List<TestColor> {
  List.filled_by(8, step => color_on(tab, canvas, 0.05 * F64(step - 4), -0.72))
}

test "the field says how the words were made to fit" {
  set_time_limit(120s)
  tab = open_words()
  expect verdict_on(tab, "") == ["The rim is blank."]
  expect verdict_on(tab, "I".repeat(51)) == ["It fits at its full spacing."]
  expect verdict_on(tab, "I".repeat(52)) == ["The spacing is tightened to fit."]
  expect verdict_on(tab, "I".repeat(105)) == ["The letters are narrowed to 62% to fit."]
}

test "her words reach the design just as she typed them" {
  set_time_limit(120s)
  (head, emblem) = ("  Éowyn  iv, Queen’s ", " julius & Þór. ")
  tab = open_words()
  tab.type(field, head)
  tab.type("Round the emblem", emblem)
  tab.click("Copy link")
  settle()
  design = copied_design(tab)
  expect design.obverse_words == head and design.reverse_words == emblem
}

test "words go on their own side only" {
  set_time_limit(120s)
  tab = open_words()
  (obverse, reverse) = (lettering(tab, "#left"), lettering(tab, "#right"))
  tab.type("Round the emblem", "Éowyn")
  settle()
  expect lettering(tab, "#left") == obverse and lettering(tab, "#right") != reverse
}

test "refused words stay in the field, even across steps, while the coin keeps its own" {
  set_time_limit(120s)
  tab = open_words()
  _ = verdict_on(tab, "REX")
  before = lettering(tab, "#left")
  expect verdict_on(tab, "W".repeat(60))
    == ["Too long: the letters would overlap. The coin keeps “REX”."]
  expect verdict_on(tab, "REX\u{200b}")
    == ["The mint has no punch for the unseen character U+200B. The coin keeps “REX”."]
  expect verdict_on(tab, "REX Ж") == ["The mint has no punch for “Ж”. The coin keeps “REX”."]
  tab.click("Head")
  tab.click("Words")
  expect tab.value(field) == "REX Ж" and tab.attribute(field, "aria-invalid") == some("true")
  expect lettering(tab, "#left") == before

  expect verdict_on(tab, "REGINA") == ["It fits at its full spacing."]
  expect lettering(tab, "#left") != before
}

test "a whole page that's pasted is cut short, and what's left is still refused" {
  set_time_limit(120s)
  tab = open_words()
  expect verdict_on(tab, ".".repeat(50_000))[0].starts_with("Too long")
  expect tab.value(field).size == most_characters
}

test "an ornament is added after the words, and typing can go on" {
  set_time_limit(120s)
  tab = open_words()
  tab.type(field, "REX ")
  tab.click("Round the head: add a star")
  expect tab.value(field) == "REX ★" and tab.is_focused(field)
}

// The ways to leave her words, and come back to them.
type Detour = reload | surprise_and_undo | change_and_undo | undo_and_redo | other_step

fn take_detour(tab: BrowserTab, detour: Detour) {
  match detour {
    :reload => tab.reload()
    :surprise_and_undo => for button in ["Surprise me", "Undo"] { tab.click(button) }
    :change_and_undo => for button in ["Head", "Orc", "Undo"] { tab.click(button) }
    :undo_and_redo => for button in ["Undo", "Redo"] { tab.click(button) }
    :other_step => tab.click("Age")
  }

  tab.click("Words")
}

// Words that fit, that have a letter with no punch, and that are too long.
const wordings: List<Text> = ["REX", "AЖB", "W".repeat(60)]

test "after any detour the fields have what she wrote, and a link has just that or is refused" {
  set_time_limit(120s)
  detour = each(Detour.all)
  tab = open_words()
  tab.set_frame_rate(4)
  for (head, emblem) in [(0, 1), (2, 0), (1, 2), (0, 0)] {
    written = [wordings[head], wordings[emblem]]
    for side, label in [field, "Round the emblem"] {
      tab.press_in(label, "ctrl+a")
      tab.paste(label, written[side])
    }

    settle()
    take_detour(tab, detour)
    expect [tab.value(field), tab.value("Round the emblem")] == written

    tab.click("Copy link")
    expect (tab.copied() is not none) == (head == 0 and emblem == 0)
  }

  linked = copied_design(tab)
  expect linked.obverse_words == "REX" and linked.reverse_words == "REX"
}

test "a letter that arrives as a base and an accent is struck as that letter" {
  set_time_limit(120s)
  tab = open_words()
  expect verdict_on(tab, "E\u{301}owyn of A\u{30a}land") == ["It fits at its full spacing."]
  expect tab.texts(css(".entry dd"))[0] == "\u{c9}owyn of \u{c5}land"
}

test "a character is shown if it can be seen, and called unseen only if it can't" {
  for seen in ["Ⅳ", "½", "²", "Ж", "😀"] {
    expect verdict(seen, "") == "The mint has no punch for “{seen}”. The rim stays blank."
  }

  expect verdict("Q\u{301}", "").contains("“◌\u{301}”")
  for unseen in "\t\u{a0}\u{ad}\u{200b}\u{202e}\u{3164}\u{fe0f}".chars {
    expect verdict("{unseen}", "").contains("the unseen character U+")
  }
}
