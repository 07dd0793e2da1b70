import test_tabs { css }
import ./canvases { color_on, sample }
import ./helpers { choose, entry, open_mint, settle, turn_dial }

with test_tabs

test "the metal colors both sides" {
  set_time_limit(120s)
  tab = open_mint()
  tab.click("Strike")
  choose(tab, "Metal", "Silver")
  for side in ["#left", "#right"] {
    field = color_on(tab, side, -0.55, -0.1)
    expect (field.r - field.b).abs() < 30
  }
}

test "the dials say where the dies landed, and centering them brings the coin back" {
  set_time_limit(120s)
  tab = open_mint()
  tab.click("Strike")
  centered = sample(tab, "#left")
  expect tab.is_disabled("Center the dies")
  turn_dial(tab, "Off center, across", -20)
  turn_dial(tab, "Off center, up or down", 30)
  expect tab.texts(css(".dial output")) == ["3.3 mm left", "5.0 mm down"]
  expect sample(tab, "#left") != centered

  tab.click("Center the dies")
  settle()
  expect tab.texts(css(".dial output")) == ["Centered", "Centered"]
    and sample(tab, "#left") == centered
}

test "the years darken the field, and turning them back undoes it all" {
  set_time_limit(120s)
  tab = open_mint()
  tab.click("Age")
  (young, field) = (sample(tab, "#left"), color_on(tab, "#left", 0.47, 0.0))
  turn_dial(tab, "Passed from hand to hand", 400)
  expect tab.texts(css(".dial output")) == ["400 years", "Never", "Never"]
  expect color_on(tab, "#left", 0.47, 0.0).g < field.g - 10
  turn_dial(tab, "Passed from hand to hand", 50)
  expect sample(tab, "#left") == young
}

test "burial grows a green crust on bronze, and the entry tells the coin's story" {
  set_time_limit(120s)
  tab = open_mint()
  tab.click("Strike")
  choose(tab, "Metal", "Bronze")
  expect sample(tab, "#right").all(color => color.r > color.g)
  tab.click("Age")
  tab.type("Passed from hand to hand", "0")
  turn_dial(tab, "Buried in a hoard", 500)
  expect sample(tab, "#right").any(color => color.g > color.r)
  expect entry(tab).grade == "Uncirculated"
  expect entry(tab).history == "Buried for 500 years. Of full weight."
}

test "another blank is another coin" {
  set_time_limit(120s)
  tab = open_mint()
  tab.click("Strike")
  first = sample(tab, "#left")
  tab.click("Take another blank")
  settle()
  expect sample(tab, "#left") != first
}
