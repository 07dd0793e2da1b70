// After 100 years the pad is at an exposure of 850 + 700000 / 200 = 4350. Over a level field,
// which gives 7200 of shelter, it therefore touches whatever is above 11550.
test worn_height {
  9000, 9000, 100   => 9000
  11550, 9000, 100  => 11550
  11850, 9000, 100  => 11775
  15000, 9000, 100  => 11850
  15000, 12500, 100 => 14650
  15000, 9000, 0    => 15000
  0, 9000, 1000     => 0
}

test "a peak is worn years before a low ridge is" {
  expect worn_height(16000, 9000, 5) < 16000
  expect worn_height(11000, 9000, 100) == 11000
  expect worn_height(11000, 9000, 200) < 11000
}

test "a hollow among high ground is never touched" (handling: Handling) {
  expect worn_height(9000, 12000, handling) == 9000
}
