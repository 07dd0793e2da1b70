import math { tau }
import test_tabs { BrowserTab, css, wait }
import ../picture/pose { Pose }
import ../rules/coinage { Coinage }
import ../rules/denomination { Denomination }
import ../rules/strike { Striking }
import ./canvases {
  color_on, obverse_x, photo_pixels_per_unit, printed_on, sample, stage_pixels_per_unit,
}
import ./helpers { choose, entry, link_to, open_mint, settle, turn_dial }

with test_tabs

fn has_metal(tab: BrowserTab, canvas: Str, x: F64, y: F64) -> Bool {
  color_on(tab, canvas, x, y).a == 255
}

fn captions(tab: BrowserTab) -> List<Text> { tab.texts(css("figcaption")) }

// Presses on the coin, and moves to the right by a fraction of the stage's width.
fn start_drag(tab: BrowserTab, fraction: F64) {
  tab.point_at(css(".coins"), 100.0, 100.0)
  tab.pointer_down()
  tab.point_at(css(".coins"), 100.0 + fraction * tab.bounding_box(css(".coins")).width, 100.0)
}

test "lying flat, the two sides of a clipped coin are mirror images" {
  set_time_limit(120s)
  tab = open_mint()
  tab.click("Lay flat")
  tab.click("Age")
  turn_dial(tab, "Clipped at the edge", 40)
  points = List.filled_by(
    24,
    step => (0.85 * (tau * F64(step) / 24.0).cos(), 0.85 * (tau * F64(step) / 24.0).sin()),
  )
  obverse = points.map(((x, y)) => has_metal(tab, "#left", x, y))
  expect points.map(((x, y)) => has_metal(tab, "#right", -x, y)) == obverse
  expect points.map(((x, y)) => has_metal(tab, "#right", x, y)) != obverse
}

test "dragging tilts both sides, and letting go leaves them there" {
  set_time_limit(120s)
  tab = open_mint()
  tab.click("Lay flat")
  start_drag(tab, 0.2)
  tab.pointer_up()
  tab.point_at(css(".coins"), 500.0, 200.0)
  settle()

  // At 60 degrees, the coin looks half as wide and just as tall.
  for canvas in ["#left", "#right"] {
    expect has_metal(tab, canvas, 0.42, 0.0) and not has_metal(tab, canvas, 0.58, 0.0)
    expect has_metal(tab, canvas, 0.0, 0.85)
  }
}

test "a touch that's canceled stops tilting, and the next one starts afresh" {
  set_time_limit(120s)
  tab = test_tabs.open_blank_tab()
  tab.add_touch_screen()
  tab.visit("/")
  tab.finger_down(css(".coins"), 50.0, 100.0)
  tab.finger_move(css(".coins"), 80.0, 100.0)
  tab.cancel_touch()
  tab.click("Lay flat")
  tab.finger_down(css(".coins"), 700.0, 100.0)
  tab.finger_up()
  expect tab.is_disabled("Lay flat")
}

test "turning over swaps the sides, and a second press meanwhile is ignored" {
  set_time_limit(120s)
  tab = open_mint()
  tab.set_frame_rate(5)
  obverse = sample(tab, "#left")
  tab.click("Turn over")
  wait(300ms)
  tab.click("Turn over")
  wait(2s)
  expect captions(tab) == ["Reverse", "Obverse"] and sample(tab, "#right") == obverse
}

test "laying the coin flat stops it turning" {
  set_time_limit(120s)
  tab = open_mint()
  tab.click("Turn over")
  wait(100ms)
  tab.click("Lay flat")
  settle()
  expect captions(tab) == ["Obverse", "Reverse"] and tab.is_disabled("Lay flat")
}

test "the arrow keys tilt the coin" {
  set_time_limit(120s)
  tab = open_mint()
  tab.click("Lay flat")
  tab.press_in(css(".coins"), "down")
  expect tab.is_enabled("Lay flat")
  tab.press_in(css(".coins"), "up")
  expect tab.is_disabled("Lay flat")
}

test "the side of the coin that's nearer the lamp is the brighter" {
  set_time_limit(120s)
  tab = open_mint()
  tab.click("Lay flat")
  tab.point_at(css(".lamp"), 15.0, 15.0)
  tab.pointer_down()
  stage = tab.bounding_box(css(".stage"))
  for (fraction, toward) in [(0.15, -1.0), (0.85, 1.0)] {
    tab.point_at(css(".stage"), stage.width * fraction, stage.height / 2.0)
    settle()
    expect color_on(tab, "#left", 0.56 * toward, 0.0).g
      > color_on(tab, "#left", -0.56 * toward, 0.0).g + 10
  }
}

test "the field catches the light when it's dragged toward the lamp, at the top left" {
  set_time_limit(120s)
  tab = open_mint()
  (across, down) = each((1.0, 0.0), (0.0, 1.0))
  tab.click("Lay flat")
  tab.point_at(css(".coins"), 200.0, 200.0)
  tab.pointer_down()
  var brightness = List<Int>()
  for pixels in [-40.0, 40.0] {
    tab.point_at(css(".coins"), 200.0 + across * pixels, 200.0 + down * pixels)
    settle()
    brightness.push(color_on(tab, "#left", 0.5, 0.0).g)
  }

  expect brightness[0] > brightness[1] + 20
}

test "a coin that's edge on still has an obverse and a reverse" {
  set_time_limit(120s)
  tab = open_mint()
  tab.click("Lay flat")
  for _ in 0..15 { tab.press_in(css(".coins"), "left") }
  expect captions(tab).sorted() == ["Obverse", "Reverse"]
}

// Given which pixels are solid on a line out of a coin, whether they're one unbroken run.
fn is_unbroken(are_solid: [Bool]) -> Bool {
  end = are_solid.find(false) else return false
  end > 0 and not are_solid[end..].has(true)
}

// The points on a line from the middle of a coin, a pixel apart.
fn line_out(toward: (F64, F64), from: F64, to: F64, pixels_per_unit: F64) -> List<(F64, F64)> {
  List.filled_by(((to - from) * pixels_per_unit).to_int_clamped(), step => {
    reach = from + F64(step) / pixels_per_unit
    (toward.0 * reach, toward.1 * reach)
  })
}

test "where the edge cuts the portrait, neither the paper nor the cloth shows through" {
  set_time_limit(240s)
  (right, down, key) = each((0, -30, "down"), (0, 30, "up"), (-30, 0, "right"), (30, 0, "left"))
  toward = (F64(right.sign()), F64(down.sign()))
  coin = Denomination { striking: Striking { right, down, clipping: 100 } }
  tab = open_mint(link_to(Coinage { coins: [coin] }))
  if down == -30 { expect entry(tab).particulars.starts_with("22.2 g") }
  tab.click("Lay flat")
  for _ in 0..5 { tab.press_in(css(".coins"), key) }

  // What's solid looks the same on any backdrop.
  tab.click("Photograph")
  [on_velvet, on_paper] = ["Velvet", "Paper"].map(backdrop => {
    choose(tab, "Backdrop", backdrop)
    line_out(toward, 0.5, 0.9, photo_pixels_per_unit)
      .map(((x, y)) => printed_on(tab, obverse_x, x, y))
  }) else panic("there are two backdrops")

  expect is_unbroken(List.filled_by(on_paper.size, step => on_paper[step] == on_velvet[step]))

  tab.click("Close")
  for _ in 0..5 { tab.press_in(css(".coins"), key) }
  settle()
  for canvas in ["#left", "#right"] {
    points = line_out(toward, 0.25, 0.6, stage_pixels_per_unit)
    expect is_unbroken(points.map(((x, y)) => has_metal(tab, canvas, x, y)))
  }
}

// Each line runs from the face out across the near edge, over the joins between all that's painted.
test "at any tilt, no join in the painted coin lets the cloth through" {
  set_time_limit(240s)
  tab = open_mint()
  tab.click("Lay flat")
  var pose = Pose {}
  for (across, down) in [(1, 0), (1, 3), (4, 0), (0, 4), (4, 3)] {
    for key in List.filled(across, "right") + List.filled(down, "down") {
      tab.press_in(css(".coins"), key)
    }

    settle()
    pose = pose.tilted(6.0 * F32(across), 6.0 * F32(down))
    out = pose.frame(:obverse).out.to_f64()
    toward = -out.xy().normalize_or_zero()
    points = line_out((toward.x, toward.y), 0.75 * out.z, 0.95 * out.z + 0.1, stage_pixels_per_unit)
    for canvas in ["#left", "#right"] {
      expect is_unbroken(points.map(((x, y)) => has_metal(tab, canvas, x, y)))
    }
  }
}
