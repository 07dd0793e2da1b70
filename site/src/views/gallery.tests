import test_tabs { BrowserTab, TestColor, css }
import ./helpers { entry, open_mint, settle }

with test_tabs

// Two points of each sample, which are enough to tell them apart.
fn glimpses(tab: BrowserTab) -> List<(TestColor, TestColor)> {
  settle()
  List.filled_by(Emblem.all.size, index => {
    canvas = css(".gallery label:nth-child({index + 1}) canvas")
    (tab.color_at(canvas, 36.0, 30.0), tab.color_at(canvas, 30.0, 46.0))
  })
}

test "each emblem has a picture of its own, even if the gallery was left before they came" {
  set_time_limit(120s)
  tab = open_mint()
  tab.click("Emblem")
  tab.click("Head")
  tab.click("Emblem")
  first = glimpses(tab)
  expect first.all(glimpse => glimpse.0.a == 255 and first.count(other => other == glimpse) == 1)

  tab.click("Kraken")
  expect glimpses(tab) == first and entry(tab).emblem == "A kraken within a ring."
}
