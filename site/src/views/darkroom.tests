import test_tabs { BrowserTab, TestColor, css, role, wait }
import ./helpers { choose, open_mint, settle }

with test_tabs

// The color at a point that's given in the photograph's own pixels.
fn printed(tab: BrowserTab, x: F64, y: F64) -> TestColor {
  scale = tab.bounding_box(css("#photograph")).width / 2400.0
  tab.color_at(css("#photograph"), x * scale, y * scale)
}

fn is_metal(color: TestColor) -> Bool { color.g > 80 }

test "the photograph is saved as a large PNG, on the backdrop that's chosen" {
  set_time_limit(120s)
  tab = open_mint()
  tab.click("Photograph")
  expect tab.is_visible("Developing…") and tab.is_disabled("Save as PNG")
  settle()
  expect not tab.is_visible("Developing…") and printed(tab, 20.0, 1580.0).g < 60
  choose(tab, "Backdrop", "Paper")
  expect printed(tab, 20.0, 1580.0).g > 200

  tab.click("Save as PNG")
  tab.click("Close")

  // The browser encodes in real time, which a test's clock would race past in one long wait.
  while tab.downloads().is_empty() { wait(20ms) }
  expect tab.downloads().size == 1
  file = tab.downloads()[0]
  expect file.name == "coin-aldric-the-bold.png" and file.body[1..4] == "PNG".bytes
  expect file.body.be32(16) == some(2400) and file.body.be32(20) == some(1600)
}

// At this clipping, the first blank has a cut on the obverse's lower right.
test "the obverse is on the left, even if the coin has been turned over" {
  set_time_limit(120s)
  tab = open_mint()
  tab.set_reduced_motion(true)
  tab.click("Age")
  tab.type("Clipped at the edge", "30")
  tab.click("Turn over")
  tab.click("Lay flat")
  tab.click("Photograph")
  settle()
  (across, y) = (0.66 * 560.0, 630.0 + 0.56 * 560.0)
  spots = [620.0 - across, 620.0 + across, 1780.0 - across, 1780.0 + across]
  expect spots.map(x => is_metal(printed(tab, x, y))) == [true, false, false, true]
}

test "it can be closed while it's developing" {
  set_time_limit(120s)
  tab = open_mint()
  tab.click("Photograph")
  tab.press("escape")
  settle()
  expect tab.count(role(:dialog)) == 0 and tab.downloads().is_empty()
}

test "a coin isn't photographed while its words are refused" {
  set_time_limit(120s)
  tab = open_mint()
  tab.click("Words")
  tab.type("Round the emblem", "Ж")
  tab.click("Head")
  tab.click("Photograph")
  expect tab.count(role(:dialog)) == 0 and tab.is_visible("First mend the words that were refused.")
  expect tab.value("Round the emblem") == "Ж"
}

// Whether any of the backdrop's pale ink crosses a level, between two places.
fn has_ink(tab: BrowserTab, left: F64, right: F64, y: F64) -> Bool {
  List
    .filled_by(12, step => printed(tab, left + (right - left) * F64(step) / 11.0, y))
    .any(color => color.g > 120)
}

// Ten millimeters are 560 / 1.65 = 339 pixels, so the bar runs from 1030 to 1370.
test "the scale is true, and each inscription is written under its own side" {
  set_time_limit(120s)
  tab = open_mint()
  tab.click("Words")
  tab.press_in("Round the emblem", "ctrl+a")
  tab.press("backspace")
  tab.click("Photograph")
  settle()
  expect [1022.0, 1038.0, 1081.0, 1318.0, 1352.0].map(x => printed(tab, x, 1165.0).g > 120)
    == [false, true, false, true, false]
  expect [1270.0, 1283.0].any(y => has_ink(tab, 400.0, 840.0, y))
  expect not [1270.0, 1283.0].any(y => has_ink(tab, 1560.0, 2000.0, y))
}
