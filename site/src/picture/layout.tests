import ../rules/sizing { millimeters_per_unit }

fn with_sizes(sizes: [CoinSize], caption_width: Int = 300) -> Layout {
  lay_out(sizes.map(size => Needs { size, caption_width, caption_height: 140 }))
}

fn rows_of(layout: Layout) -> List<Int> {
  var counts = Map<Int, Int>()
  for berth in layout.berths { counts.get_or_insert(berth.caption.top, 0) += 1 }
  counts.values()
}

expect ways_to_break(3) == [[3], [2, 1], [1, 2], [1, 1, 1]] and ways_to_break(6).size == 32

// Three coins in a row have (2260 - 140) / 3 = 706 each, which is two faces of 346.
test "six of the largest coins, with the widest captions, fill two rows" {
  layout = with_sizes(List.filled(6, 45), caption_width: widest_caption)
  expect rows_of(layout) == [3, 3] and 342 <= layout.berths[0].obverse.width <= 346
}

// Beside the large coin, a small one leaves it faces of 781, where five in a row would leave
// it 727.
test "small coins fill the plate as large ones do, and the rows are broken to suit" {
  expect with_sizes([12, 12]).berths[0].obverse.width >= 530
  expect rows_of(with_sizes([30, 30, 30, 30])) == [2, 2]
  expect rows_of(with_sizes([45, 12, 12, 12, 12, 12])) == [2, 4]
}

type CaptionWidth = Int where 1 <= it <= widest_caption
type CaptionHeight = Int where 1 <= it <= 200
type Drawn = List<(CoinSize, CaptionWidth, CaptionHeight)> where 1 <= it.size <= 6

test "any coins are laid out in reading order, to scale, and no way of breaking them is larger" (
  drawn: Drawn,
) {
  set_time_limit(120s)
  coins = drawn.map(((size, caption_width, caption_height)) => Needs {
    size,
    caption_width,
    caption_height,
  })

  Layout { bar, berths } = lay_out(coins)
  for place, berth in berths {
    millimeters = 2.0 * millimeters_per_unit(coins[place].size)
    expect F64(berth.obverse.width).is_near(millimeters * F64(bar) / 10.0, 0.501)
    expect berth.obverse.width >= 85
    if place == 0 { continue }
    earlier = berths[place - 1]
    expect if berth.caption.top == earlier.caption.top {
      berth.obverse.left >= earlier.reverse.left + earlier.reverse.width + 69
    } else {
      berth.obverse.top >= earlier.caption.top + earlier.caption.height + 30
    }
  }

  for rows in ways_to_break(coins.size) {
    expect [1, 2, 5, 20].all(more => not is_clear(areas_of(arrange(coins, rows, bar + more))))
  }
}
