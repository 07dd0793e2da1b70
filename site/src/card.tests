import test_tabs { css }
import ./helpers { choose, open_mint, turn_dial }

with test_tabs

const brackets_note = "Letters in [brackets] are on the die, but off the edge of the coin."

test "the entry describes the coin on the stage, and follows it" {
  set_time_limit(120s)
  tab = open_mint()
  expect tab.texts(css(".entry dd"))[..5] == [
    "ALDRIC THE BOLD · KING OF VARN",
    "Crowned bust facing right, with a short beard.",
    "✠ BY SALT AND STONE WE STAND ✠",
    "A winged dragon within a ring.",
    "Extremely fine",
  ]
  expect not tab.is_visible(brackets_note)

  tab.click("Strike")
  choose(tab, "Metal", "Copper")
  turn_dial(tab, "Off center, up or down", -30)
  expect tab.has_text(css(".entry h2"), "Hammered copper coin") and tab.is_visible(brackets_note)
  expect tab.texts(css(".entry dd"))[5]
    == "Struck 5.0 mm off center. Handled for 30 years. Of full weight."
}
