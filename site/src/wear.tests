// After 110 years the pad is at an exposure of 2900 + 560000 / 200 = 5700. Over a level field,
// which gives 5400 of shelter, it therefore touches whatever is above 11100.
test worn_height {
  9000, 9000, 110   => 9000
  11100, 9000, 110  => 11100
  11400, 9000, 110  => 11325
  15000, 9000, 110  => 11400
  15000, 15000, 110 => 14925
  15000, 9000, 0    => 15000
  0, 9000, 1000     => 0
}

test "a peak is worn years before a low ridge is" {
  expect worn_height(16000, 9000, 5) < 16000
  expect worn_height(11000, 9000, 100) == 11000
  expect worn_height(11000, 9000, 200) < 11000
}

test "a hollow among high ground is never touched" (handling: Handling) {
  expect worn_height(9000, 12000, handling) == 9000
}
