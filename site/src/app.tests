import test_tabs
import ./helpers { choose, color_on, open_mint, sample }

with test_tabs

test "the page opens on both sides of a gold coin" {
  tab = open_mint()
  for side in ["#left", "#right"] {
    field = color_on(tab, side, -0.55, -0.1)
    expect field.a == 255 and field.r > field.b + 30
    expect color_on(tab, side, -1.0, -1.0).a == 0
  }
}

test "a feature changes the obverse alone, and an emblem the reverse alone" {
  tab = open_mint()
  (obverse, reverse) = (sample(tab, "#left"), sample(tab, "#right"))
  choose(tab, "Headwear", "Helmet")
  helmeted = sample(tab, "#left")
  expect helmeted != obverse and sample(tab, "#right") == reverse

  tab.click("Emblem")
  choose(tab, "Emblem", "Owl")
  expect sample(tab, "#left") == helmeted and sample(tab, "#right") != reverse
}
