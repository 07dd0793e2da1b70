import test_tabs { css }
import ./helpers { open_mint, turn_dial }

expect skyline([0, 9000, 13_000]) == "M0 120 L60.0 120.0 L180.0 95.0 L300.0 70.0 L360 120"

test "the depth of the wear follows the size, and is never given as nothing" {
  cut = Section { fresh: [9000, 20_000, 15_000], worn: [9000, 18_000, 11_600], size: 30 }
  expect loss_in_words(cut) == "The red has worn away, up to 0.34 mm deep."
  expect loss_in_words(Section { ..cut, size: 45 }) == "The red has worn away, up to 0.51 mm deep."
  expect loss_in_words(Section { fresh: [9100], worn: [9000], size: 12 }).starts_with("Nothing")
}

fn levels(path: Str?) -> List<F64> {
  (path else "").words().list().filter_map(word => word.to_float())
}

test "the cut shows the years lowering the surface, and never raising it" with test_tabs {
  set_time_limit(120s)
  tab = open_mint()
  tab.click("Age")
  turn_dial(tab, "Passed from hand to hand", 0)
  struck = tab.attribute(css("path.lost"), "d")
  expect tab.attribute(css("path.left"), "d") == struck
  expect tab.is_visible("Nothing to speak of has worn away here.")

  var before = levels(struck)
  for years in [100, 300, 500] {
    turn_dial(tab, "Passed from hand to hand", years)
    now = levels(tab.attribute(css("path.left"), "d"))

    // In the drawing, y points down.
    for column, y in now { expect y >= before[column] }
    expect now.sum() > before.sum() and tab.attribute(css("path.lost"), "d") == struck
    before = now
  }
}
