import test_tabs { BrowserTab, css, role }
import ./views/canvases { color_on, sample, saved_png }
import ./views/helpers { ShownEntry, choose, entry, open_mint, settle, turn_dial, type_over }

with test_tabs

test "the page opens on both sides of a gold coin" {
  set_time_limit(120s)
  tab = open_mint()
  for side in ["#left", "#right"] {
    field = color_on(tab, side, -0.55, -0.1)
    expect field.a == 255 and field.r > field.b + 30
    expect color_on(tab, side, -1.0, -1.0).a == 0
  }
}

test "the example in README.md runs as shown" {
  set_time_limit(120s)
  tab = open_mint()
  choose(tab, "Hair", "Braid")
  choose(tab, "Beard", "None")
  for target in ["Emblem", "Ship", "Words"] { tab.click(target) }
  type_over(tab, "Round the head", "QUEEN MAEVE")
  type_over(tab, "Round the emblem", "ONE GROAT")
  type_over(tab, "Date", "1204")
  tab.click("Value")
  type_over(tab, "Name", "Groat")
  turn_dial(tab, "Size", 24)
  for target in ["Strike", "Silver", "Age"] { tab.click(target) }
  turn_dial(tab, "Passed from hand to hand", 150)
  expect entry(tab) == ShownEntry {
    title: "Groat",
    particulars: "Silver, 8.1 g, 25 mm",
    rate: "",
    obverse_words: "QUEEN MAEVE",
    portrait: "Crowned bust facing right.",
    reverse_words: "ONE GROAT",
    emblem: "A ship under sail within a ring. Dated 1204.",
    grade: "Fine",
    history: "Handled for 150 years. 0.6% under weight.",
  }

  tab.click("Photograph")
  choose(tab, "Backdrop", "Paper")
  tab.click("Save as PNG")
  expect saved_png(tab).name == "coin-queen-maeve.png"
}

test "a feature changes the obverse alone, and an emblem the reverse alone" {
  set_time_limit(120s)
  tab = open_mint()
  (obverse, reverse) = (sample(tab, "#left"), sample(tab, "#right"))
  choose(tab, "Headwear", "Helmet")
  helmeted = sample(tab, "#left")
  expect helmeted != obverse and sample(tab, "#right") == reverse

  tab.click("Emblem")
  choose(tab, "Emblem", "Owl")
  expect sample(tab, "#left") == helmeted and sample(tab, "#right") != reverse
}

test "every step fits a phone, with the coin in sight" {
  set_time_limit(120s)
  tab = open_mint()
  tab.resize(360, 700)
  for step in ["Head", "Emblem", "Words", "Value", "Strike", "Age"] {
    tab.click(role(:tab, step))
    expect not tab.overflows_horizontally(css("html"))
  }

  expect not tab.overflows_horizontally(css("[role=tablist]"))

  tab.click(role(:tab, "Head"))
  choose(tab, "Facing", "Left")
  expect tab.bounding_box(css("#left")).y >= 0.0
}

test "pressing and typing at random breaks nothing" {
  set_time_limit(240s)
  tab = open_mint()
  tab.set_frame_rate(4)
  tab.run_random_steps(40)
  settle()
  expect tab.count(css(".stage[aria-busy=true]")) == 0 and tab.count(css(".entry dd")) == 6
}

test "in a narrow window, Shift+Tab doesn't take the focus behind the coin" {
  set_time_limit(120s)
  tab = open_mint()
  tab.resize(800, 600)
  tab.focus(css("[name=Facing]:checked"))
  for _ in 0..7 { tab.press("shift+tab") }
  expect tab.is_focused(css("[name=Hair]:checked"))
  expect not tab.bounding_box(css(":focus")).overlaps(tab.bounding_box(css(".stage")))
}

fn expect_focus_in_sight(tab: BrowserTab, height: Int) {
  focused = tab.bounding_box(css(":focus"))
  expect not focused.overlaps(tab.bounding_box(css(".stage")))
  expect 0.0 <= focused.y + focused.height / 2.0 <= F64(height)
}

test "in any step and window, each choice can be seen while it has the focus" {
  set_time_limit(240s)
  (width, height) = each((360, 640), (640, 400), (940, 500), (1280, 600))
  tab = open_mint()
  tab.resize(width, height)
  for step in ["Head", "Emblem", "Words", "Value", "Strike", "Age"] {
    tab.press_in(role(:tab, step), "enter")
    stops = tab.count(css(".choices :is(:checked, input:not([type=radio]), button:enabled)"))
    expect stops >= 2

    // The panel is a stop too, but it's no choice, and it may be taller than the window.
    for key in ["tab", "shift+tab"] {
      for _ in 0..=stops {
        tab.press(key)
        if not tab.is_focused(role(:tabpanel)) { expect_focus_in_sight(tab, height) }
      }
    }

    expect tab.is_focused(role(:tab, step))
  }
}
