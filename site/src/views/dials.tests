import test_tabs { css }
import ./canvases { color_on, sample }
import ./helpers { choose, entry, open_mint, settle, turn_dial }

with test_tabs

test "the metal colors both sides" {
  set_time_limit(120s)
  tab = open_mint()
  tab.click("Strike")
  choose(tab, "Metal", "Silver")
  for side in ["#left", "#right"] {
    field = color_on(tab, side, -0.55, -0.1)
    expect (field.r - field.b).abs() < 30
  }
}

test "the dials say where the dies landed, and centering them brings the coin back" {
  set_time_limit(120s)
  tab = open_mint()
  tab.click("Strike")
  centered = sample(tab, "#left")
  expect tab.is_disabled("Center the dies")
  turn_dial(tab, "Off center, across", -20)
  turn_dial(tab, "Off center, up or down", 30)
  expect tab.texts(css(".dial output")) == ["3.3 mm left", "5.0 mm down"]
  expect sample(tab, "#left") != centered

  tab.click("Center the dies")
  settle()
  expect tab.texts(css(".dial output")) == ["Centered", "Centered"]
    and sample(tab, "#left") == centered
}

test "the years darken the field, and turning them back undoes it all" {
  set_time_limit(120s)
  tab = open_mint()
  tab.click("Age")
  (young, field) = (sample(tab, "#left"), color_on(tab, "#left", 0.47, 0.0))
  turn_dial(tab, "Passed from hand to hand", 400)
  expect tab.texts(css(".dial output")) == ["400 years", "Never", "Never"]
  expect color_on(tab, "#left", 0.47, 0.0).g < field.g - 10
  turn_dial(tab, "Passed from hand to hand", 50)
  expect sample(tab, "#left") == young
}

test "burial grows a green crust on bronze, and the entry tells the coin's story" {
  set_time_limit(120s)
  tab = open_mint()
  tab.click("Strike")
  choose(tab, "Metal", "Bronze")
  expect sample(tab, "#right").all(color => color.r > color.g)
  tab.click("Age")
  tab.type("Passed from hand to hand", "0")
  turn_dial(tab, "Buried in a hoard", 500)
  expect sample(tab, "#right").any(color => color.g > color.r)
  expect entry(tab).grade == "Uncirculated"
  expect entry(tab).history == "Buried for 500 years. Of full weight."
}

test "another blank is another coin" {
  set_time_limit(120s)
  tab = open_mint()
  tab.click("Strike")
  first = sample(tab, "#left")
  tab.click("Take another blank")
  settle()
  expect sample(tab, "#left") != first
}

test "a silver coin's grade follows its years in hand" {
  set_time_limit(120s)
  tab = open_mint()
  for target in ["Strike", "Silver", "Age"] { tab.click(target) }
  for (years, grade) in [
    (5, "Extremely fine"), (45, "Extremely fine"),
    (50, "Very fine"), (115, "Very fine"),
    (120, "Fine"), (195, "Fine"),
    (200, "Good"), (315, "Good"),
    (320, "Fair"), (475, "Fair"),
    (480, "Poor"),
  ] {
    turn_dial(tab, "Passed from hand to hand", years)
    expect entry(tab).grade == grade
  }
}

test "the clipping dial says how greedy the shears were" {
  set_time_limit(120s)
  tab = open_mint()
  tab.click("Age")
  for (clipping, reading) in [
    (1, "A sly shaving"), (15, "A sly shaving"),
    (16, "More than once"), (45, "More than once"),
    (46, "Greedily"), (75, "Greedily"),
    (76, "A hanging matter"),
  ] {
    turn_dial(tab, "Clipped at the edge", clipping)
    expect tab.texts(css("output[for=clipping]")) == [reading]
  }
}
