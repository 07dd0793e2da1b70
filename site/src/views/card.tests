import test_tabs { css }
import ../rules/coinage { Coinage }
import ../rules/denomination { Denomination }
import ../rules/ruler { Ruler }
import ./helpers {
  choose, entry, four_coins, link_to, old_link, open_her_scene, open_mint, set_worth, turn_dial,
}

with test_tabs

const brackets_note = "Letters in [brackets] are on the die, but mostly off the edge of the coin."

test "the entry describes the coin on the stage, and follows it" {
  set_time_limit(120s)
  tab = open_mint()
  shown = entry(tab)
  expect shown.obverse_words == "ALDRIC THE BOLD · KING OF VARN"
  expect shown.portrait == "Crowned bust facing right, with a short beard."
  expect shown.reverse_words == "✠ BY SALT AND STONE WE STAND ✠"
  expect shown.emblem == "A winged dragon within a ring."
  expect shown.grade == "Very fine" and not tab.is_visible(brackets_note)

  tab.click("Strike")
  choose(tab, "Metal", "Copper")
  turn_dial(tab, "Off center, up or down", -30)
  expect entry(tab).title == "Hammered copper coin" and tab.is_visible(brackets_note)
  expect entry(tab).history == "Struck 5.0 mm off center. Handled for 50 years. Of full weight."
}

test "a date that's struck off the edge is in brackets, with their note" {
  set_time_limit(120s)
  coin = Denomination { reverse_words: "ONE PENNY", date: "1906" }
  tab = open_mint(link_to(Coinage { ruler: Ruler { obverse_words: "REX" }, coins: [coin] }))
  tab.click("Strike")
  tab.click("Round")
  for (down, date) in [(30, "[1906]"), (0, "1906")] {
    turn_dial(tab, "Off center, up or down", down)
    shown = entry(tab)
    expect shown.obverse_words == "REX" and tab.is_visible(brackets_note) == (down == 30)
    expect shown.reverse_words == "ONE PENNY"
    expect shown.emblem == "A winged dragon within a ring. Dated {date}."
  }
}

test "a date whose own stop is off the edge gets another, after the bracket" {
  set_time_limit(120s)
  tab = open_mint()
  tab.click("Words")
  tab.type("Date", "44 B.C.")
  for target in ["Strike", "Round"] { tab.click(target) }
  turn_dial(tab, "Off center, up or down", 30)
  expect tab.texts(css("output[for=upright]")) == ["5.0 mm down"]
  expect entry(tab).emblem == "A winged dragon within a ring. Dated [44 B.C.]."
}

// The round blank is 30.2 mm across and 1.8 mm thick, so in iron it's 10.2 g before its relief.
test "the entry gives the weight and the width" {
  set_time_limit(120s)
  tab = open_mint()
  tab.click("Strike")
  tab.click("Iron")
  choose(tab, "Blank", "Round")
  [grams, "g,", millimeters, "mm"] =
    entry(tab).particulars.words().list() else panic("the measures have another form")
  expect 10.7 < (grams.to_float() else 0.0) < 12.2 and millimeters == "30"
}

// The shears take 7.7 g of its 29.7 g, which is 26%.
test "a clipped coin is under weight by as much as the shears took" {
  set_time_limit(120s)
  tab = open_mint()
  tab.click("Age")
  turn_dial(tab, "Passed from hand to hand", 0)
  expect entry(tab).particulars.starts_with("29.7 g")
  turn_dial(tab, "Clipped at the edge", 100)
  expect entry(tab).particulars.starts_with("21.9 g")
  expect entry(tab).history == "Clipped. 26.0% under weight."
}

test "on a phone, the note on brackets isn't printed over the coin's history" {
  set_time_limit(120s)
  tab = open_mint()
  tab.resize(360, 700)
  tab.click("Age")
  turn_dial(tab, "Clipped at the edge", 100)
  history = tab.bounding_box(css(".entry dd", text: entry(tab).history))
  expect not tab.bounding_box(css(".entry p")).overlaps(history)
}

test "in any window, each part of a long entry is on the card and clear of the others" {
  set_time_limit(120s)
  tab = open_her_scene()
  turn_dial(tab, "Clipped at the edge", 100)
  expect tab.is_visible(brackets_note)
  for (width, height) in [(320, 600), (600, 900), (960, 600), (1280, 800), (1800, 1200)] {
    tab.resize(width, height)
    card = tab.bounding_box(css(".entry"))
    parts = tab.bounding_boxes(css(".entry :is(h2, dt, dd, p)"))
    for index, part in parts {
      expect card.y <= part.y and part.y + part.height <= card.y + card.height
      expect not parts[..index].any(other => other.overlaps(part))
    }
  }
}

test "a name heads the entry, and a lone coin has no rate" {
  set_time_limit(120s)
  tab = open_mint()
  tab.click("Value")
  for (name, title) in [("Гривна", "Гривна"), (" ", "Hammered gold coin")] {
    tab.type("Name", name)
    expect entry(tab).title == title and tab.count(css(".rate")) == 0
  }
}

test "a named coin's entry gives its metal" {
  set_time_limit(120s)
  tab = open_mint(old_link)
  expect entry(tab).title == "Hammered silver coin" and entry(tab).particulars == "16.1 g, 31 mm"
  tab.click("Value")
  tab.type("Name", "Groat")
  expect entry(tab).title == "Groat" and entry(tab).particulars == "Silver, 16.1 g, 31 mm"
}

test "the rate follows the coin's name and its worth" {
  set_time_limit(120s)
  tab = open_mint(link_to(four_coins))
  expect entry(tab).rate == "1 Crown = 6 Mark"
  tab.click("Value")
  tab.type("Name", "Noble")
  set_worth(tab, "6")
  expect entry(tab).rate == "2 Noble = 3 Groat"
}

test "names that read from right to left stay beside their own numbers" {
  set_time_limit(120s)
  var coinage = four_coins
  coinage.coins[1].name = "دينار"
  coinage.coins[3].name = "درهم"
  tab = open_mint(link_to(coinage))
  names = tab.bounding_boxes(css(".rate bdi"))
  expect entry(tab).rate == "1 دينار = 6 درهم" and names[0].x < names[1].x
}

test "the entry says Clipped only once the shears have reached this blank" {
  set_time_limit(120s)
  (blanks, clipping, ending) = each(
    (6, 1, "0.1% under weight."),
    (6, 20, "Clipped. 1.7% under weight."),
    (0, 1, "Clipped. 0.4% under weight."),
  )

  tab = open_mint()
  tab.click("Strike")
  for _ in 0..blanks { tab.click("Take another blank") }
  tab.click("Age")
  turn_dial(tab, "Clipped at the edge", clipping)
  expect entry(tab).history == "Handled for 50 years. {ending}"
}
