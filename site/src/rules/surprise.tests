import ./legend

test "the longest name that could be invented fits without being narrowed much" {
  longest = [kings + "," + queens, bynames, realms].map(
    list => list.split(',').list().max_by(word => word.size) else ""
  )
  expect legend.fit("{longest[0]} {longest[1]} · DUCHESS OF {longest[2]}").letter_percent() >= 85
}

test "every word that could be invented has its punches" {
  for word in [kings, queens, bynames, realms, mottoes].join(",").split(',') {
    expect legend.fits("✠ {word.trim()} ✠")
  }
}

test "one seed always invents the same coin, and the next invents another" (seed: u32) {
  expect invented(seed) == invented(seed) and invented(seed) != invented(Int(seed) + 1)
}

test "a coinage's names, worths and sizes differ, and a dearer coin is never of baser metal" (
  seed: u32,
) {
  coins = invented_coinage(seed).coins
  expect 3 <= coins.size <= 5
  for index, one in coins {
    expect not one.name.is_blank() and one.date == ""
    for other in coins[..index] {
      expect one.name != other.name and one.worth != other.worth and one.size != other.size
      (dearer, cheaper) = if one.worth > other.worth { (one, other) } else { (other, one) }
      expect Int(dearer.metal) <= Int(cheaper.metal)
    }
  }
}

test "there may be three, four or five coins" {
  counts = List.filled_by(20, seed => invented_coinage(seed).coins.size)
  expect [3, 4, 5].all(count => counts.has(count))
}
