import test_tabs { BrowserTab, TestColor, css }
import ./helpers { choose, four_coins, link_to, open_mint, sample, set_worth, settle }

with test_tabs

fn names(tab: BrowserTab) -> List<Text> { tab.texts(css(".tray label")) }

fn heading(tab: BrowserTab) -> Text {
  settle()
  tab.texts(css(".entry h2 bdi"))[0]
}

// The color in the middle of a coin's small picture.
fn tint(tab: BrowserTab, place: Int) -> TestColor {
  canvas = css(".tray label:nth-child({place + 1}) canvas")
  middle = tab.bounding_box(canvas).width / 2.0
  tab.color_at(canvas, middle, middle)
}

test "the small pictures are in order, at true relative size, and follow their coins" {
  set_time_limit(120s)
  tab = open_mint(link_to(four_coins))
  expect names(tab) == ["Crown", "Mark", "Groat", "Penny"]
  widths = tab.bounding_boxes(css(".tray canvas")).map(box => box.width)
  for place, size in [40.0, 32.0, 24.0, 16.0] {
    expect (widths[place] / widths[0]).is_near(size / 40.0, 0.005)
  }

  (gold, silver) = (tint(tab, 0), tint(tab, 2))
  expect gold.r > gold.b + 30 and (silver.r - silver.b).abs() < 30
  tab.click("Strike")
  choose(tab, "Metal", "Silver")
  expect (tint(tab, 0).r - tint(tab, 0).b).abs() < 30 and tint(tab, 2) == silver
}

test "the arrow keys choose the coin that fills the stage and the controls, which isn't a change" {
  set_time_limit(120s)
  tab = open_mint(link_to(four_coins))
  tab.click("Value")
  crown = sample(tab, "#right")
  tab.focus(css("[name=Coin]:checked"))
  for (name, worth, size) in [("Mark", "10", "32"), ("Groat", "4", "24"), ("Penny", "1", "16")] {
    tab.press("right")
    expect heading(tab) == name and sample(tab, "#right") != crown
    expect ["Name", "Worth", "Size"].map(field => tab.value(field)) == [name, worth, size]
  }

  expect tab.is_disabled("Undo") and tab.stored(:local, "coin") is none
}

test "a coin stays chosen as its worth moves it along, and a refused worth isn't passed on" {
  set_time_limit(120s)
  tab = open_mint(link_to(four_coins))
  tab.click("Value")
  set_worth(tab, "4")
  expect names(tab) == ["Mark", "Crown", "Groat", "Penny"] and heading(tab) == "Crown"
  expect tab.is_focused("Worth")
  set_worth(tab, "0")
  choose(tab, "Coin", "Groat")
  expect tab.value("Worth") == "4" and tab.count(css("[aria-invalid=true]")) == 0
}

// If leaving the field set the worth, the pictures would move while the button was down.
test "a click on a coin chooses it, even straight after typing a worth" {
  set_time_limit(120s)
  tab = open_mint(link_to(four_coins))
  tab.click("Value")
  tab.type("Worth", "2")
  tab.point_at(css(".tray label", text: "Mark"), 20.0, 20.0)
  tab.pointer_down()
  settle()
  tab.pointer_up()
  expect names(tab) == ["Mark", "Groat", "Crown", "Penny"] and heading(tab) == "Mark"
  expect tab.value("Worth") == "10"
}

test "so does a tap, on a phone" {
  set_time_limit(120s)
  tab = test_tabs.open_blank_tab()
  tab.add_touch_screen()
  tab.resize(390, 800)
  tab.visit(link_to(four_coins))
  tab.click("Value")
  tab.type("Worth", "2")
  tab.tap(css(".tray label", text: "Mark"))
  expect names(tab) == ["Mark", "Groat", "Crown", "Penny"] and heading(tab) == "Mark"
  expect tab.value("Worth") == "10"
}

test "refused words stay with their coin, and a link or a photograph leads back to them" {
  set_time_limit(120s)
  tab = open_mint(link_to(Coinage { ..four_coins, coins: four_coins.coins[..3] }))
  tab.click("Words")
  for (name, words) in [("Crown", "ONE CROWN"), ("Groat", "½ MARK"), ("Penny", "ONE PENNY")] {
    choose(tab, "Coin", name)
    tab.type("Round the emblem", words)
  }

  for button in ["Photograph", "Copy link"] {
    tab.reload()
    choose(tab, "Coin", "Penny")
    tab.click(button)
    expect heading(tab) == "Groat" and tab.value("Round the emblem") == "½ MARK"
    expect tab.copied() is none and tab.count(css("dialog")) == 0
  }

  tab.type("Round the emblem", "HALF MARK")
  tab.click("Copy link")
  (_, query) = (tab.copied() else "").cut('?')
  friend = test_tabs.open_tab("/?{query else ""}", browser: "friend")
  friend.click("Words")
  expect names(friend) == ["Crown", "Groat", "Penny"]
  for (name, words) in [("Penny", "ONE PENNY"), ("Groat", "HALF MARK"), ("Crown", "ONE CROWN")] {
    choose(friend, "Coin", name)
    expect friend.value("Round the emblem") == words
  }
}
