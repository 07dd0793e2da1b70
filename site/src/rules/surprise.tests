import ./legend

test "the longest name that could be invented fits without being narrowed much" {
  longest = [kings + "," + queens, bynames, realms].map(
    list => list.split(',').list().max_by(word => word.size) else ""
  )
  expect legend.fit("{longest[0]} {longest[1]} · DUCHESS OF {longest[2]}").letter_percent() >= 85
}

test "every word that could be invented has its punches" {
  for word in [kings, queens, bynames, realms, mottoes].join(",").split(',') {
    expect legend.fits("✠ {word.trim()} ✠")
  }
}

test "one seed always invents the same coin, and the next invents another" (seed: u32) {
  expect invented(seed) == invented(seed) and invented(seed) != invented(Int(seed) + 1)
}
