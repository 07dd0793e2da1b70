import test_tabs { css }
import ./helpers { open_mint, sample, turn_dial }

with test_tabs

test "a size scales the weight and the width, and leaves the look and the grade alone" {
  set_time_limit(120s)
  tab = open_mint()
  tab.click("Value")
  expect tab.value("Size") == "30" and tab.texts(css(".entry h2 small")) == ["29.6 g, 31 mm"]
  standard = sample(tab, "#left")
  for (size, measures) in [(15, "3.7 g, 15 mm"), (12, "1.9 g, 12 mm"), (45, "100.0 g, 46 mm")] {
    turn_dial(tab, "Size", size)
    expect tab.texts(css(".entry h2 small")) == [measures] and sample(tab, "#left") == standard
    expect tab.texts(css(".entry dd"))[4..]
      == ["Very fine", "Handled for 50 years. 0.1% under weight."]
  }
}

test "how far the dies missed follows the size, on the dial and in the entry" {
  set_time_limit(120s)
  tab = open_mint()
  tab.click("Strike")
  turn_dial(tab, "Off center, across", 20)
  for (size, miss) in [(30, "3.3 mm"), (20, "2.2 mm")] {
    tab.click("Value")
    turn_dial(tab, "Size", size)
    tab.click("Strike")
    expect tab.texts(css(".dial output"))[0] == "{miss} right"
    expect tab.texts(css(".entry dd"))[5].starts_with("Struck {miss} off center.")
  }
}
