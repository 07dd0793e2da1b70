import test_tabs { BrowserTab, TestColor, css, role }
import ../picture/pose { Lamp, Pose }
import ../rules/denomination { Denomination }
import ../rules/design { Design }
import ../rules/strike { Striking }
import ../workshop { Workshop }
import ./canvases {
  across_date, expect_painted, is_metal, obverse_x, photo_left, photo_right, printed, printed_on,
  reverse_x, saved_png, scale_y, stage_left, stage_right,
}
import ./helpers {
  choose, clear, four_coins, her_scene, link_to, open_her_scene, open_mint, settle,
}

with test_tabs

test "the photograph is saved as a large PNG, on the backdrop that's chosen" {
  set_time_limit(120s)
  tab = open_mint()
  tab.click("Photograph")
  expect tab.is_visible("Developing…") and tab.is_disabled("Save as PNG")
  settle()
  expect not tab.is_visible("Developing…") and printed(tab, 20.0, 1580.0).g < 60
  choose(tab, "Backdrop", "Paper")
  expect printed(tab, 20.0, 1580.0).g > 200

  tab.click("Save as PNG")
  tab.click("Close")
  expect saved_png(tab).name == "coin-aldric-the-bold.png"
}

test "the photograph shows both sides of her coin, under her lamp" {
  set_time_limit(180s)
  tab = open_her_scene()
  tab.click("Photograph")
  settle()
  workshop = Workshop(photo_left.grid_size, her_scene.design)
  expect_painted(tab, photo_left, workshop.picture(her_scene.pose, her_scene.lamp))
  back = workshop.picture(her_scene.pose.turned_over(), her_scene.lamp)
  expect_painted(tab, photo_right, back)
}

// A round blank reaches 0.915 from its middle. Turned by 30 degrees, it reaches 0.82 with its edge,
// and turned by 60, only 0.5.
test "the photograph has the stage's tilt, up to 30 degrees" {
  set_time_limit(120s)
  tab = open_mint()
  tab.click("Strike")
  tab.click("Round")
  tab.click("Lay flat")
  for _ in 0..10 { tab.press_in(css(".coins"), "left") }
  tab.click("Photograph")
  settle()
  for side_x in [obverse_x, reverse_x] {
    expect [-0.87, -0.7, 0.7, 0.87].map(x => is_metal(printed_on(tab, side_x, x, 0.0)))
      == [false, true, true, false]
  }
}

// At this clipping, the first blank has a cut on the obverse's lower right.
test "the obverse is on the left, even if the coin has been turned over" {
  set_time_limit(120s)
  tab = open_mint()
  tab.set_reduced_motion(true)
  tab.click("Age")
  tab.type("Clipped at the edge", "30")
  tab.click("Turn over")
  tab.click("Lay flat")
  tab.click("Photograph")
  settle()
  spots = [(obverse_x, -0.66), (obverse_x, 0.66), (reverse_x, -0.66), (reverse_x, 0.66)]
  expect spots.map(((side_x, x)) => is_metal(printed_on(tab, side_x, x, 0.56)))
    == [true, false, false, true]
}

test "it can be closed while it's developing" {
  set_time_limit(120s)
  tab = open_mint()
  tab.click("Photograph")
  tab.press("escape")
  settle()
  expect tab.count(role(:dialog)) == 0 and tab.downloads().is_empty()
}

test "the dialog always opens on This coin, and keeps its backdrop only for a visit" {
  set_time_limit(120s)
  chosen = css("dialog label:has(:checked)")
  tab = open_mint()
  for target in ["Add a coin", "Add a coin", "Photograph", "Whole coinage", "Slate"] {
    tab.click(target)
  }

  expect tab.texts(chosen) == ["Whole coinage", "Slate"]
  for button in ["Close", "Photograph"] { tab.click(button) }
  expect tab.texts(chosen) == ["This coin", "Slate"]
  tab.reload()
  tab.click("Photograph")
  expect tab.texts(chosen) == ["This coin", "Velvet"]
}

test "a coin isn't photographed while its words are refused" {
  set_time_limit(120s)
  field = each("Round the head", "Round the emblem")
  tab = open_mint()
  tab.click("Words")
  tab.type(field, "Ж")
  tab.click("Head")
  tab.click("Photograph")
  expect tab.count(role(:dialog)) == 0 and tab.is_visible("First mend the words that were refused.")
  expect tab.value(field) == "Ж"
}

// The ink is pale, and the velvet is dark.
fn is_ink(color: TestColor) -> Bool { color.g > 120 }

// Whether any ink crosses a level, between two places.
fn has_ink(tab: BrowserTab, left: F64, right: F64, y: F64) -> Bool {
  List.filled_by(12, step => printed(tab, left + (right - left) * F64(step) / 11.0, y)).any(is_ink)
}

// Ten millimeters are 560 / 1.65 = 339 pixels, so the bar runs from 1030 to 1370.
test "the scale is true, and each inscription is written under its own side" {
  set_time_limit(120s)
  tab = open_mint()
  tab.click("Words")
  clear(tab, "Round the emblem")
  tab.click("Photograph")
  settle()
  expect [1022.0, 1038.0, 1081.0, 1318.0, 1352.0].map(x => is_ink(printed(tab, x, scale_y)))
    == [false, true, false, true, false]
  expect [1270.0, 1283.0].any(y => has_ink(tab, 400.0, 840.0, y))
  expect not [1270.0, 1283.0].any(y => has_ink(tab, 1560.0, 2000.0, y))
}

// At size 20 the bar is 509 pixels long, from 945 to 1455, and the coin is 2.1 times that. At 12
// it's 848, from 776 to 1624, and at 45 it's 226, from 1087 to 1313.
test "the scale follows the size" {
  set_time_limit(120s)
  (size, left, right) = each((20, 945.0, 1455.0), (12, 776.0, 1624.0), (45, 1087.0, 1313.0))
  tab = open_mint()
  tab.click("Value")
  tab.type("Size", "{size}")
  tab.click("Photograph")
  settle()
  ninth = right - 0.15 * (right - left)
  expect [left - 6.0, left + 6.0, ninth, right + 6.0].map(x => is_ink(printed(tab, x, scale_y)))
    == [false, true, true, false]
}

test "the photograph has the coin's rate, if there is one" {
  set_time_limit(120s)
  is_alone = each(true, false)
  tab = open_mint(if is_alone { "/" } else { link_to(four_coins) })
  tab.click("Photograph")
  settle()
  expect [1536.0, 1542.0, 1548.0].any(y => has_ink(tab, 1080.0, 1320.0, y)) != is_alone
}

// Where the ink is along a level, on the photograph of a coin.
fn inking(coin: Denomination, left: F64, y: F64) -> List<Bool> {
  tab = open_mint(link_to(Coinage { coins: [coin] }))
  tab.click("Photograph")
  settle()
  List.filled_by(40, step => is_ink(printed(tab, left + 10.0 * F64(step), y)))
}

// The name is the same as the title that it replaces, so only the metal can change the line.
test "the photograph of a named coin gives its metal" {
  set_time_limit(120s)
  lines = ["", " ", "Hammered gold coin"].map(name => inking(Denomination { name }, 1000.0, 1445.0))
  expect lines[0] == lines[1] and lines[0] != lines[2]
}

test "the date that she types is at the foot of the reverse, on the stage and in the photograph" {
  set_time_limit(180s)
  undated = Design { reverse_words: "ONE PENNY" }
  dated = Design { ..undated, date: "1906" }
  tab = open_mint()
  tab.click("Words")
  tab.type("Round the emblem", "ONE PENNY")
  tab.type("Date", "1906")
  tab.click("Lay flat")
  settle()
  for (left, right) in [(stage_left, stage_right), (photo_left, photo_right)] {
    front = Workshop(left.grid_size, undated).picture(Pose {}, Lamp {})
    back = Workshop(right.grid_size, dated).picture(Pose { turn: 180 }, Lamp {})
    if left == photo_left {
      tab.click("Photograph")
      settle()
    }

    expect_painted(tab, left, front, points: across_date)
    expect_painted(tab, right, back, points: across_date)
  }
}

test "the photograph's line on the emblem goes on to the date" {
  set_time_limit(120s)
  lines = ["", "1906"].map(date => inking(Denomination { date }, 1580.0, 1333.0))
  expect lines[0] != lines[1]
}

test "the photograph's history is that of an unclipped coin until the shears reach the blank" {
  set_time_limit(120s)
  lines = [0, 1, 20].map(clipping => {
    inking(Denomination { striking: Striking { seed: 13, clipping } }, 1000.0, 1512.0)
  })

  expect lines[0] == lines[1] and lines[0] != lines[2]
}
