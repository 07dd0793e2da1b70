import test_tabs { BrowserTab, TestColor, css }
import ../rules/coinage { Coinage }
import ./canvases { sample }
import ./helpers {
  ShownEntry, choose, entry, four_coins, link_to, open_mint, paste_over, refusals, send_to_friend,
  set_worth, settle, widest_coinage,
}

with test_tabs

fn names(tab: BrowserTab) -> List<Text> { tab.texts(css(".tray label")) }

// The color in the middle of a coin's small picture.
fn tint(tab: BrowserTab, place: Int) -> TestColor {
  canvas = css(".tray label:nth-child({place + 1}) canvas")
  middle = tab.bounding_box(canvas).width / 2.0
  tab.color_at(canvas, middle, middle)
}

test "the small pictures are in order, at true relative size, and follow their coins" {
  set_time_limit(120s)
  tab = open_mint(link_to(four_coins))
  expect names(tab) == ["Crown", "Mark", "Groat", "Penny"]
  widths = tab.bounding_boxes(css(".tray canvas")).map(box => box.width)
  for place, size in [40.0, 32.0, 24.0, 16.0] {
    expect (widths[place] / widths[0]).is_near(size / 40.0, 0.005)
  }

  (gold, silver) = (tint(tab, 0), tint(tab, 2))
  expect gold.r > gold.b + 30 and (silver.r - silver.b).abs() < 30
  tab.click("Strike")
  choose(tab, "Metal", "Silver")
  expect (tint(tab, 0).r - tint(tab, 0).b).abs() < 30 and tint(tab, 2) == silver
}

test "the arrow keys choose the coin that fills the stage and the controls, which isn't a change" {
  set_time_limit(120s)
  tab = open_mint(link_to(four_coins))
  tab.click("Value")
  crown = sample(tab, "#right")
  tab.focus(css("[name=Coin]:checked"))
  for (name, worth, size) in [("Mark", "10", "32"), ("Groat", "4", "24"), ("Penny", "1", "16")] {
    tab.press("right")
    expect entry(tab).title == name and sample(tab, "#right") != crown
    expect ["Name", "Worth", "Size"].map(field => tab.value(field)) == [name, worth, size]
  }

  expect tab.is_disabled("Undo") and tab.stored(:local, "coin") is none
}

test "a coin stays chosen as its worth moves it along, and a refused worth isn't passed on" {
  set_time_limit(120s)
  tab = open_mint(link_to(four_coins))
  tab.click("Value")
  set_worth(tab, "4")
  expect names(tab) == ["Mark", "Crown", "Groat", "Penny"] and entry(tab).title == "Crown"
  expect tab.is_focused("Worth")
  set_worth(tab, "0")
  choose(tab, "Coin", "Groat")
  expect tab.value("Worth") == "4" and refusals(tab) == 0
}

// If leaving the field set the worth, the pictures would move while the button was down.
test "a click on a coin chooses it, even straight after typing a worth" {
  set_time_limit(120s)
  tab = open_mint(link_to(four_coins))
  tab.click("Value")
  tab.type("Worth", "2")
  tab.point_at(css(".tray label", text: "Mark"), 20.0, 20.0)
  tab.pointer_down()
  settle()
  tab.pointer_up()
  expect names(tab) == ["Mark", "Groat", "Crown", "Penny"] and entry(tab).title == "Mark"
  expect tab.value("Worth") == "10"
}

test "so does a tap, on a phone" {
  set_time_limit(120s)
  tab = test_tabs.open_blank_tab()
  tab.add_touch_screen()
  tab.resize(390, 800)
  tab.visit(link_to(four_coins))
  tab.click("Value")
  tab.type("Worth", "2")
  tab.tap(css(".tray label", text: "Mark"))
  expect names(tab) == ["Mark", "Groat", "Crown", "Penny"] and entry(tab).title == "Mark"
  expect tab.value("Worth") == "10"
}

test "refused words stay with their coin, and a link or a photograph leads back to them" {
  set_time_limit(120s)
  tab = open_mint(link_to(Coinage { ..four_coins, coins: four_coins.coins[..3] }))
  tab.click("Words")
  for (name, words) in [("Crown", "ONE CROWN"), ("Groat", "½ MARK"), ("Penny", "ONE PENNY")] {
    choose(tab, "Coin", name)
    tab.type("Round the emblem", words)
  }

  for button in ["Photograph", "Copy link"] {
    tab.reload()
    choose(tab, "Coin", "Penny")
    tab.click(button)
    expect entry(tab).title == "Groat" and tab.value("Round the emblem") == "½ MARK"
    expect tab.copied() is none and tab.count(css("dialog")) == 0
  }

  tab.type("Round the emblem", "HALF MARK")
  tab.click("Copy link")
  friend = send_to_friend(tab)
  friend.click("Words")
  expect names(friend) == ["Crown", "Groat", "Penny"]
  for (name, words) in [("Penny", "ONE PENNY"), ("Groat", "HALF MARK"), ("Crown", "ONE CROWN")] {
    choose(friend, "Coin", name)
    expect friend.value("Round the emblem") == words
  }
}

fn name_coin(tab: BrowserTab, name: Str, worth: Str) {
  tab.click("Value")
  tab.type("Name", name)
  set_worth(tab, worth)
}

test "coins are added and removed, and Undo brings one back as it was" {
  set_time_limit(120s)
  tab = open_mint()
  expect tab.is_disabled("Remove")
  name_coin(tab, "Penny", "1")
  for (name, worth) in [("Crown", "60"), ("Groat", "4"), ("Mark", "10")] {
    tab.click("Add a coin")
    name_coin(tab, name, worth)
  }

  expect names(tab) == ["Crown", "Mark", "Groat", "Penny"]
  for (name, reading) in [
    ("Crown", "1 Crown = 6 Mark"),
    ("Groat", "1 Groat = 4 Penny"),
    ("Penny", ""),
    ("Mark", "2 Mark = 5 Groat"),
  ] {
    choose(tab, "Coin", name)
    expect entry(tab).rate == reading
  }

  // Removing is a step of its own, even straight after another change.
  tab.type("Size", "20")
  tab.click("Remove")
  expect entry(tab).title == "Crown" and entry(tab).rate == "1 Crown = 15 Groat"
  tab.click("Undo")
  expect entry(tab).rate == "2 Mark = 5 Groat" and tab.value("Size") == "20"

  // Choosing doesn't end Redo.
  choose(tab, "Coin", "Penny")
  tab.click("Redo")
  expect names(tab) == ["Crown", "Groat", "Penny"] and entry(tab).title == "Crown"
}

test "a double click on Remove takes one coin, and two presses a second apart take two" {
  set_time_limit(120s)
  tab = open_mint()
  name_coin(tab, "One", "1")
  for name in ["Two", "Three"] {
    tab.click("Add a coin")
    name_coin(tab, name, "1")
  }

  tab.double_click("Remove")
  expect names(tab) == ["One", "Two"]
  tab.click("Undo")
  expect names(tab) == ["One", "Two", "Three"]

  choose(tab, "Coin", "Three")
  for _ in 0..2 {
    tab.click("Remove")
    settle()
  }

  expect names(tab) == ["Two"]
}

test "a double tap on Remove takes one coin too" {
  set_time_limit(120s)
  tab = test_tabs.open_blank_tab()
  tab.add_touch_screen()
  tab.resize(390, 800)
  tab.visit(link_to(four_coins))
  for _ in 0..2 { tab.tap("Remove") }
  expect names(tab) == ["Mark", "Groat", "Penny"]
  settle()
  tab.tap("Remove")
  expect names(tab) == ["Groat", "Penny"]
}

// Surprise me is left out, since it's meant to replace them all.
test "whichever coin is chosen, a double click on any button takes no other" {
  set_time_limit(240s)
  (width, chosen) = each((1280, "Crown"), (1280, "Groat"), (320, "Mark"), (320, "Penny"))
  tab = open_mint(link_to(four_coins))
  tab.resize(width, 800)
  others = names(tab).filter(name => name != chosen)
  buttons = tab.texts(css("button:enabled")).filter(text => not text.is_empty())
  expect buttons.has("Remove")
  for button in buttons.filter(text => not text.starts_with("Surprise")) {
    tab.visit(link_to(four_coins))
    tab.click(css(".tray label", text: chosen))
    tab.double_click(css("button", text: button))
    left = names(tab)
    expect others.all(name => left.has(name)) and left.has(chosen) == (button != "Remove")
  }
}

// The rate is left out, since it depends on the next coin too.
fn looks(tab: BrowserTab) -> (List<TestColor>, List<TestColor>, ShownEntry) {
  shown = ShownEntry { ..entry(tab), rate: "" }
  (sample(tab, "#left"), sample(tab, "#right"), shown)
}

test "a copy shares its original's ruler, and nothing else" {
  set_time_limit(120s)
  tab = open_mint()
  name_coin(tab, "Crown", "1")
  crown = looks(tab)
  tab.click("Add a coin")
  expect names(tab) == ["Crown", "Hammered gold coin"] and entry(tab).title == "Hammered gold coin"
  choose(tab, "Coin", "Crown")
  expect entry(tab).rate == "1 Crown = 1 Hammered gold coin"

  choose(tab, "Coin", "Hammered gold coin")
  for target in ["Strike", "Copper", "Emblem", "Ship", "Age"] { tab.click(target) }
  tab.type("Clipped at the edge", "50")
  choose(tab, "Coin", "Crown")
  expect looks(tab) == crown

  choose(tab, "Coin", "Hammered copper coin")
  for target in ["Head", "Helmet", "Words"] { tab.click(target) }
  tab.type("Round the head", "QUEEN MAEVE")
  for name in ["Crown", "Hammered copper coin"] {
    choose(tab, "Coin", name)
    shown = entry(tab)
    expect shown.obverse_words.replace("[", "").replace("]", "") == "QUEEN MAEVE"
    expect shown.portrait.starts_with("Helmeted") and sample(tab, "#left") != crown.0
  }
}

// The colors across the foot of a coin's small picture.
fn foot(tab: BrowserTab, place: Int) -> List<TestColor> {
  canvas = css(".tray label:nth-child({place + 1}) canvas")
  width = tab.bounding_box(canvas).width
  List.filled_by(9, step => tab.color_at(canvas, width * (0.38 + 0.03 * F64(step)), width * 0.87))
}

test "a copy has its original's date, and then its own, in a link and through Undo" {
  set_time_limit(120s)
  tab = open_mint()
  name_coin(tab, "Penny", "1")
  tab.click("Words")
  tab.type("Round the emblem", "ONE PENNY")
  tab.type("Date", "1204")
  penny = looks(tab)
  tab.click("Add a coin")
  settle()
  expect tab.value("Date") == "1204"
  small = [foot(tab, 0), foot(tab, 1)]

  tab.type("Date", "1311")
  choose(tab, "Coin", "Penny")
  expect tab.value("Date") == "1204" and looks(tab) == penny
  expect foot(tab, 0) == small[0] and foot(tab, 1) != small[1]

  tab.click("Copy link")
  friend = send_to_friend(tab)
  for (name, date) in [("Hammered gold coin", "1311"), ("Penny", "1204")] {
    choose(friend, "Coin", name)
    expect entry(friend).emblem == "A winged dragon within a ring. Dated {date}."
  }

  tab.click("Undo")
  expect entry(tab).title == "Hammered gold coin" and tab.value("Date") == "1204"
}

test "a copy has its original's refused date, and mending the copy's doesn't mend that" {
  set_time_limit(120s)
  tab = open_mint()
  tab.click("Words")
  tab.type("Date", "1204")
  paste_over(tab, "Date", "12½")
  tab.click("Add a coin")
  expect tab.is_checked(css(".tray label:last-child input")) and tab.value("Date") == "12½"
  expect tab.texts(css("#date-fit")) == ["The mint has no punch for “½”. The coin keeps “1204”."]

  tab.type("Date", "1311")
  tab.click("Copy link")
  settle()
  expect tab.copied() is none
  expect tab.is_checked(css(".tray label:first-child input")) and tab.value("Date") == "12½"
}

test "each button stops at its limit, and leaves the focus on the chosen coin" {
  set_time_limit(120s)
  tab = open_mint()
  for (button, count) in [("Add a coin", 6), ("Remove", 1)] {
    tab.focus(button)
    for _ in 0..7 { tab.press("enter") }
    expect names(tab).size == count and tab.is_disabled(button)
    expect tab.is_focused(css("[name=Coin]:checked"))
  }
}

test "on a phone, each of six coins with the longest names can be chosen" {
  set_time_limit(120s)
  tab = open_mint(link_to(widest_coinage))
  tab.resize(each(390, 320), 800)
  tab.click("Value")
  name = "W".repeat(24)
  expect entry(tab).rate == "9999 {name} = 10000 {name}" and tab.is_disabled("Add a coin")
  for place in reverse 0..6 {
    tab.click(css(".tray label:nth-child({place + 1})"))
    settle()
    expect tab.value("Worth") == "{widest_coinage.coins[place].worth}"
    expect not tab.overflows_horizontally(css("html"))
    expect not tab.overflows_horizontally(css(".tray label:nth-child({place + 1})"))
  }
}
