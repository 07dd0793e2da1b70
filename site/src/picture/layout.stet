// Decides where each coin goes on the plate, and how large they can be. The coins stand in rows,
// each with its two faces side by side and its caption beneath. Everything here is in pixels.
import ../rules/sizing { CoinSize }

pub data Area { left: Int, top: Int, width: Int, height: Int }

// The coins have what's between the heading and the bar.
pub const field = Area { left: 70, top: 185, width: 2260, height: 1285 }

// Three of these fit in a row.
pub const widest_caption = 700

const gap_between_coins = 70
const gap_between_rows = 30

pub data Needs { size: CoinSize, caption_width: Int, caption_height: Int }

// A face's area is the square of its whole grid.
pub data Berth { obverse: Area, reverse: Area, caption: Area }

// `bar` is the length of 10 mm.
pub data Layout { bar: Int, berths: List<Berth> }

pub fn lay_out(coins: [Needs]) -> Layout {
  claim result.bar >= 1 and result.berths.size == coins.size

  // Each coin is at the bar's scale, to the nearest pixel, and nothing overlaps or is cut off.
  claim every place, berth in result.berths { suits(berth, coins[place], result.bar) }
  claim keep_clear(areas_of(result.berths))

  var best: Layout? = none
  for rows in ways_to_break(coins.size) {
    loop {
      bar = (best?.bar else 0) + 1
      berths = arrange(coins, rows, bar)
      if not is_clear(areas_of(berths)) { break }
      best = Layout { bar, berths }
    }
  }

  best else panic("six captions always fit, in two rows of three")
}

// The grid of a coin of size 30 is 33 mm across.
spec fn suits(berth: Berth, coin: Needs, bar: Int) -> Bool {
  (every face in [berth.obverse, berth.reverse] {
    face.height == face.width and (300 * face.width - 33 * coin.size * bar).abs() <= 150
  })
    and berth.obverse.left <= berth.reverse.left
    and berth.caption.width == coin.caption_width
    and berth.caption.height == coin.caption_height
}

fn areas_of(berths: [Berth]) -> List<Area> {
  berths.flat_map(berth => [berth.obverse, berth.reverse, berth.caption])
}

// Every pixel that's taken is in the field, and none is taken twice.
spec fn keep_clear(areas: [Area]) -> Bool {
  every index, area in areas {
    every x: Int {
      every y: Int {
        if covers(area, x, y) {
          covers(field, x, y) and every earlier in 0..index { not covers(areas[earlier], x, y) }
        }
      }
    }
  }
}

spec fn covers(area: Area, x: Int, y: Int) -> Bool {
  area.left <= x < area.left + area.width and area.top <= y < area.top + area.height
}

fn is_clear(areas: [Area]) -> Bool {
  claim if result { keep_clear(areas) }

  for index, area in areas {
    if not area.is_within(field) { return false }
    if areas[..index].any(other => other.overlaps(area)) { return false }
  }

  true
}

fn Area.is_within(self, other: Area) -> Bool {
  other.left <= @left
    and @left + @width <= other.left + other.width
    and other.top <= @top
    and @top + @height <= other.top + other.height
}

fn Area.overlaps(self, other: Area) -> Bool {
  @left < other.left + other.width
    and other.left < @left + @width
    and @top < other.top + other.height
    and other.top < @top + @height
}

// Each way is the number of coins in each row. The most even ones come first, and win any tie.
fn ways_to_break(count: Int) -> List<List<Int>> {
  if count == 0 { return [[]] }
  var ways = List<List<Int>>()
  for first in reverse 1..=count {
    for rest in ways_to_break(count - first) { ways.push([first] + rest) }
  }

  ways.sorted_by(rows => (rows.size, rows.max() else 0))
}

fn face_width(coin: Needs, bar: Int) -> Int { (11 * coin.size * bar + 50) / 100 }

// There's a little room between the faces, for their shadows.
fn pair_width(coin: Needs, bar: Int) -> Int { face_width(coin, bar) * 51 / 25 }

// The coins of a row stand on one line, so that each is next to its caption.
fn arrange(coins: [Needs], row_sizes: [Int], bar: Int) -> List<Berth> {
  require bar >= 1
  claim result.size == coins.size
  claim every place, berth in result { suits(berth, coins[place], bar) }

  rows = List.filled_by(row_sizes.size, row => coins[row_sizes[..row].sum()..][..row_sizes[row]])
  above = rows.map(row => row.map(coin => face_width(coin, bar)).max() else 0)
  below = rows.map(row => row.map(coin => coin.caption_height).max() else 0)
  heights = List.filled_by(rows.size, row => above[row] + below[row])
  tops = spread(heights, field.top, field.height, gap_between_rows)
  var spots = List<(Int, Int)>()
  for number, row in rows {
    widths = row.map(coin => max(pair_width(coin, bar), coin.caption_width))
    for column, left in spread(widths, field.left, field.width, gap_between_coins) {
      spots.push((left + widths[column] / 2, tops[number] + above[number]))
    }
  }

  List.filled_by(coins.size, place => berth_at(coins[place], bar, spots[place].0, spots[place].1))
}

fn berth_at(coin: Needs, bar: Int, middle: Int, line: Int) -> Berth {
  require bar >= 1
  claim suits(result, coin, bar)

  (side, pair) = (face_width(coin, bar), pair_width(coin, bar))
  obverse = Area { left: middle - pair / 2, top: line - side, width: side, height: side }
  Berth {
    obverse,
    reverse: Area { ..obverse, left: obverse.left + pair - side },
    caption: Area {
      left: middle - coin.caption_width / 2,
      top: line,
      width: coin.caption_width,
      height: coin.caption_height,
    },
  }
}

// Where each of some lengths begins, when they're spaced evenly about the middle of their room.
fn spread(lengths: [Int], start: Int, room: Int, least_gap: Int) -> List<Int> {
  spare = room - lengths.sum()
  gap = max(spare / (lengths.size + 1), least_gap)
  first = start + (spare - gap * (lengths.size - 1)) / 2
  List.filled_by(lengths.size, index => first + lengths[..index].sum() + gap * index)
}
