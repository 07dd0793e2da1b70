import random
import test_tabs { BrowserTab, css, open_tab, role }
import ../rules/coinage { Coinage }
import ../rules/denomination { Denomination }
import ../rules/metal { Metal }
import ./canvases { sample }
import ./helpers {
  choose, clear, copied_coinage, entry, link_to, open_mint, paste_over, refusals, set_worth, settle,
  turn_dial, type_over,
}

with test_tabs

test "a size scales the weight and the width, and leaves the look and the grade alone" {
  set_time_limit(120s)
  tab = open_mint()
  tab.click("Value")
  expect tab.value("Size") == "30" and entry(tab).particulars == "29.6 g, 31 mm"
  standard = sample(tab, "#left")
  for (size, measures) in [(15, "3.7 g, 15 mm"), (12, "1.9 g, 12 mm"), (45, "100.0 g, 46 mm")] {
    turn_dial(tab, "Size", size)
    shown = entry(tab)
    expect shown.particulars == measures and sample(tab, "#left") == standard
    expect shown.grade == "Very fine"
      and shown.history == "Handled for 50 years. 0.1% under weight."
  }
}

test "how far the dies missed follows the size, on the dial and in the entry" {
  set_time_limit(120s)
  tab = open_mint()
  tab.click("Strike")
  turn_dial(tab, "Off center, across", 20)
  for (size, miss) in [(30, "3.3 mm"), (20, "2.2 mm")] {
    tab.click("Value")
    turn_dial(tab, "Size", size)
    tab.click("Strike")
    expect tab.texts(css(".dial output"))[0] == "{miss} right"
    expect entry(tab).history.starts_with("Struck {miss} off center.")
  }
}

fn linked_coin(tab: BrowserTab) -> Denomination {
  tab.click("Copy link")
  copied_coinage(tab).coins[0]
}

test "a worth that's refused says why, and no part of it is taken" {
  set_time_limit(120s)
  tab = open_mint()
  tab.click("Value")
  set_worth(tab, "60")
  for keys in ["0", "2.5", "10001", ""] {
    clear(tab, "Worth")
    type_over(tab, "Worth", keys)
    tab.press("enter")
    expect tab.value("Worth") == keys and linked_coin(tab).worth == 60
    expect tab.texts(css("#worth-note"))
      == ["A worth must be a whole number from 1 to 10,000. The coin keeps its worth of 60."]
  }

  // Leaving the field settles a worth, as Enter does.
  tab.type("Worth", "10,000")
  expect linked_coin(tab).worth == 10_000 and tab.value("Worth") == "10000"
  tab.type("Worth", "2.5")
  expect linked_coin(tab).worth == 10_000
}

test "a name has up to 24 characters in any script, and isn't struck" {
  set_time_limit(120s)
  tab = open_mint()
  faces = (sample(tab, "#left"), sample(tab, "#right"))
  tab.click("Value")
  tab.paste("Name", "𐌰".repeat(24))
  tab.paste("Name", "Ж")
  settle()
  expect tab.has_text(css("#name-note"), "A name can have up to 24 characters.")
  expect linked_coin(tab).name == "𐌰".repeat(24)
  expect (sample(tab, "#left"), sample(tab, "#right")) == faces
}

const long_name = "The Great Golden Sovereign of Varn"

test "a refused name says what the coin keeps, doesn't stop a photograph, and isn't saved" {
  set_time_limit(120s)
  tab = open_mint()
  tab.click("Value")
  paste_over(tab, "Name", long_name)
  expect tab.texts(css("#name-note"))
    == ["A name can have up to 24 characters. The coin stays unnamed."]

  tab.type("Name", "Crown")
  paste_over(tab, "Name", long_name)
  expect tab.texts(css("#name-note"))
    == ["A name can have up to 24 characters. The coin keeps “Crown”."]
  tab.click("Photograph")
  expect tab.count(role(:dialog)) == 1

  tab.reload()
  tab.click("Value")
  expect tab.value("Name") == "Crown"
}

test "Undo puts back the name and the worth, even over what was refused" {
  set_time_limit(120s)
  tab = open_mint()
  tab.click("Value")
  tab.type("Name", "Crown")
  tab.paste("Name", "W".repeat(24))
  set_worth(tab, "60")
  set_worth(tab, "0")
  tab.click("Undo")
  expect tab.value("Name") == "" and tab.value("Worth") == "1"
  expect refusals(tab) == 0
}

fn enter_refused(tab: BrowserTab) {
  paste_over(tab, "Name", long_name)
  paste_over(tab, "Worth", "20000")
  expect refusals(tab) == 2
}

test "a removed coin's refused name and worth go with it" {
  set_time_limit(120s)
  tab = open_mint()
  for target in ["Add a coin", "Strike", "Iron", "Value"] { tab.click(target) }
  choose(tab, "Coin", "Hammered gold coin")
  enter_refused(tab)
  tab.click("Remove")
  expect tab.texts(css(".tray label")) == ["Hammered iron coin"]
  expect tab.value("Name") == "" and tab.value("Worth") == "1"
  expect refusals(tab) == 0
}

// Only their metals tell these apart, so nothing in the fields changes from one to the next.
fn alike(metals: [Metal]) -> Coinage {
  Coinage { coins: metals.map(metal => Denomination { metal }) }
}

fn chosen_title(tab: BrowserTab) -> List<Text> { tab.texts(css(".tray label:has(:checked)")) }

test "however another coin comes to be chosen, its fields show just what's its own" {
  set_time_limit(240s)
  var dice = random.new(each(0..4))

  // This leaves one coinage under Earlier coins.
  tab = open_tab(link_to(alike([:copper, :bronze])))
  tab.click("Add a coin")
  tab.visit(link_to(alike([:gold, :iron, :silver, :electrum])))
  for target in ["Add a coin", "Value"] { tab.click(target) }

  buttons = ["Add a coin", "Remove", "Undo", "Undo", "Redo", "Earlier coins", "Surprise me", "Coin"]
  for _ in 0..20 {
    button = buttons[dice.below(buttons.size)]
    if button != "Coin" and tab.is_disabled(button) { continue }
    enter_refused(tab)
    before = chosen_title(tab)
    tab.click(if button == "Coin" { css(".tray label:first-child") } else { button })
    if button == "Earlier coins" { tab.click(css("[role=menuitem]:last-child")) }
    if chosen_title(tab) != before { expect refusals(tab) == 0 and tab.value("Worth") != "20000" }
  }
}

test "a refused name and worth stay while Undo takes back another change to the same coin" {
  set_time_limit(120s)
  tab = open_mint()
  tab.click("Value")
  turn_dial(tab, "Size", 20)
  enter_refused(tab)
  tab.click("Undo")
  expect tab.value("Size") == "30" and refusals(tab) == 2
}

test "Undo of a name drops only the refused name, and Redo doesn't bring it back" {
  set_time_limit(120s)
  tab = open_mint()
  tab.click("Value")
  tab.type("Name", "Crown")
  enter_refused(tab)
  for (button, name) in [("Undo", ""), ("Redo", "Crown")] {
    tab.click(button)
    expect tab.value("Name") == name and tab.value("Worth") == "20000" and refusals(tab) == 1
  }
}
