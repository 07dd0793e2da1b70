import math { pi }
import test_tabs { BrowserTab, css }
import ../rules/coinage { Coinage }
import ../rules/denomination { Denomination }
import ../rules/design { Design }
import ../rules/label { label_for }
import ../scene { Scene, expose }
import ../views/canvases { Points, across_date, is_metal, photo_middle, printed, saved_png, spiral }
import ../views/helpers {
  choose, four_coins, her_scene, link_to, open_mint, settle, widest_coinage,
}
import ../workshop { Workshop }
import ./pose { Pose }

with test_tabs

fn caption(index: Int, letter_width: F64) -> List<Text> {
  scene = Scene { design: four_coins.design(index), pose: Pose {}, lamp: Lamp {} }
  negative = expose(scene, label_for(four_coins, index), 16)
  caption_of(negative, line => letter_width * F64(line.text.size))
    .map(line => line.text.replace("\u{2068}", "").replace("\u{2069}", ""))
}

test "a caption has the name, the metal, the weight, the width and any rate" {
  set_time_limit(120s)
  expect caption(1, 10.0) == ["Crown", "Gold  ·  70.2 g, 41 mm", "1 Crown = 6 Mark"]
  expect caption(3, 99.0) == ["Mark", "Electrum  ·  25.9 g, 33 mm", "2 Mark", "= 5 Groat"]
  expect caption(0, 10.0) == ["Penny", "Copper  ·  2.1 g, 17 mm"]
}

fn show_plate(tab: BrowserTab) {
  tab.click("Photograph")
  choose(tab, "Subject", "Whole coinage")
}

fn open_plate(coinage: Coinage) -> BrowserTab {
  tab = open_mint(link_to(coinage))
  show_plate(tab)
  tab
}

// How far the metal or the ink goes from a point, which has to be between `low` and `high`.
fn reach(tab: BrowserTab, x: F64, y: F64, angle: F64, low: F64, high: F64) -> F64 {
  var inside = low, outside = high
  while outside - inside > 1.0 {
    far = (inside + outside) / 2.0
    is_inside = is_metal(printed(tab, x + far * angle.cos(), y + far * angle.sin()))
    if is_inside { inside = far } else { outside = far }
  }

  expect inside > low and outside < high
  outside
}

// `side` is that of the face's area.
fn greatest_width(tab: BrowserTab, x: F64, y: F64, side: F64) -> F64 {
  var greatest = 0.0
  for step in 0..6 {
    angles = [pi * F64(step) / 6.0, pi * F64(step + 6) / 6.0]
    greatest = max(greatest, angles.sum(angle => reach(tab, x, y, angle, 0.43 * side, 0.5 * side)))
  }

  greatest
}

// The two coins share a row of 2260, less a gap of 70, and stand on a line at 1112. These are the
// widths of their faces' areas, and the middles of those.
const large_width = 713.0
const small_width = 356.0
const large_faces = [431.5, 1172.5]
const small_faces = [1777.0, 2147.0]
const large_y = 755.5
const small_y = 934.0

test "coins of size 40 and 20 are 4.1 and 2.1 times the bar, whatever the stage's tilt" {
  set_time_limit(180s)
  tab = open_plate(Coinage { coins: [Denomination { size: 40 }, Denomination { size: 20 }] })
  bar = [0.0, pi].sum(angle => reach(tab, photo_middle, 1511.5, angle, 30.0, 200.0))
  large = greatest_width(tab, large_faces[0], large_y, large_width)
  small = greatest_width(tab, small_faces[1], small_y, small_width)
  expect (large / small).is_near(2.0, 0.02)
  expect (large / bar).is_near(4.1, 0.05) and (small / bar).is_near(2.1, 0.05)
}

const inner_face = spiral(30, 0.36)

// The average difference between a face on the plate and its picture. That's scaled down to `side`,
// so each pixel is compared with the mean of 16 points within it.
fn unlikeness(
  tab: BrowserTab,
  picture: Picture,
  x: F64,
  y: F64,
  side: F64,
  points: Points = inner_face,
) -> F64 {
  var total = 0.0
  for (share, angle) in points {
    far = share * side
    (left, top) = ((x + far * angle.cos()).floor(), (y + far * angle.sin()).floor())
    cells = List.filled_by(16, point => {
      column = (0.5 + (left + (F64(point % 4) + 0.5) / 4.0 - x) / side) * F64(picture.grid_size)
      row = (0.5 + (top + (F64(point / 4) + 0.5) / 4.0 - y) / side) * F64(picture.grid_size)
      row.to_int_clamped() * picture.grid_size + column.to_int_clamped()
    })

    seen = printed(tab, left + 0.5, top + 0.5)
    for channel, level in [seen.r, seen.g, seen.b] {
      total += (
        F64(level) - cells.sum(cell => F64(picture.pixels[4 * cell + channel])) / 16.0
      ).abs()
    }
  }

  total / F64(3 * points.size)
}

test "the plate has her coins in order, obverse on the left, flat under her lamp" {
  set_time_limit(240s)
  dear = Denomination { ..Denomination.of(her_scene.design), worth: 12, size: 40 }
  coinage = Coinage { ..Coinage.of(her_scene.design), coins: [Denomination { size: 20 }, dear] }
  tab = open_mint(link_to(coinage))
  for _ in 0..2 { tab.press_in(css(".lamp"), "right") }
  show_plate(tab)
  for (index, face_width, faces, y) in [
    (1, large_width, large_faces, large_y),
    (0, small_width, small_faces, small_y),
  ] {
    workshop = Workshop(grid_size, coinage.design(index))
    for side, pose in [Pose {}, Pose { turn: 180 }] {
      expect unlikeness(tab, workshop.picture(pose, her_scene.lamp), faces[side], y, face_width)
        < 4.0
      expect unlikeness(tab, workshop.picture(pose, Lamp {}), faces[side], y, face_width) > 4.0
    }
  }
}

test "the plate shows each coin with its own date" {
  set_time_limit(240s)
  dates: List<Text> = ["1204", "1311"]
  coins = [(40, dates[0]), (20, dates[1])].map(((size, date)) => Denomination { size, date })
  tab = open_plate(Coinage { coins })
  for date in dates {
    back = Workshop(grid_size, Design { date }).picture(Pose { turn: 180 }, Lamp {})
    large = unlikeness(tab, back, large_faces[1], large_y, large_width, points: across_date)
    small = unlikeness(tab, back, small_faces[1], small_y, small_width, points: across_date)
    expect [large < 8.0, small < 8.0] == dates.map(own => own == date)
  }
}

// Whether there's metal or ink at any of 15 points along a level.
fn is_marked(tab: BrowserTab, left: F64, right: F64, y: F64) -> Bool {
  List
    .filled_by(15, step => left + (right - left) * F64(step) / 14.0)
    .any(x => is_metal(printed(tab, x, y)))
}

// Each coin has 700 of a row, and faces of 342. The rows stand on lines at 603 and 1207.
test "the widest coinage has twelve whole faces, and captions that are clear of everything" {
  set_time_limit(240s)
  tab = open_plate(widest_coinage)
  expect is_marked(tab, 700.0, 1700.0, 110.0)
  for line in [603.0, 1207.0] {
    for x in [430.0, photo_middle, 1970.0] {
      for face in [x - 178.0, x + 178.0] {
        for turn in 0..4 {
          (across, down) = ((pi * F64(turn) / 2.0).cos(), (pi * F64(turn) / 2.0).sin())
          expect is_metal(printed(tab, face + 148.0 * across, line - 171.0 + 148.0 * down))
          expect not is_metal(printed(tab, face + 171.0 * across, line - 171.0 + 171.0 * down))
        }
      }

      expect is_marked(tab, x - 340.0, x + 340.0, line + 36.0)
      expect not is_marked(tab, x + 352.0, x + 418.0, line + 36.0)
      expect not is_marked(tab, x - 340.0, x + 340.0, line + 190.0)
    }
  }
}

// A shadow is made by drawing its shape off to the left, which has to be off the plate even for a
// coin that's small and far to the right. Twenty of the second coin's units would leave it at
// 100, 846.
test "a small coin leaves no ghost of itself" {
  set_time_limit(180s)
  tab = open_plate(Coinage { coins: [45, 12, 12, 12, 12].map(size => Denomination { size }) })
  expect is_metal(printed(tab, 2130.0, 846.0))
  expect (printed(tab, 100.0, 846.0).r - printed(tab, 100.0, 990.0).r).abs() < 10
}

test "the plate is offered only for several coins, and only what's asked for is saved" {
  set_time_limit(180s)
  tab = open_mint()
  tab.click("Photograph")
  expect not tab.is_visible("Whole coinage")
  for button in ["Close", "Add a coin", "Photograph"] { tab.click(button) }
  settle()
  expect tab.is_enabled("Save as PNG")
  tab.click("Whole coinage")
  expect tab.is_visible("Developing…") and tab.is_disabled("Save as PNG")
  choose(tab, "Backdrop", "Paper")
  expect printed(tab, 60.0, 1540.0).g > 200

  tab.click("Save as PNG")
  expect saved_png(tab).name == "coinage-aldric-the-bold.png"
}
