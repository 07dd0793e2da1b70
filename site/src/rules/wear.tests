// After 100 years the pad is at an exposure of 200 + 1400000 / 350 = 4200. Over a level field,
// which gives 7200 of shelter, it therefore touches whatever is above 11400.
test worn_height {
  9000, 9000, 100   => 9000
  11400, 9000, 100  => 11400
  11700, 9000, 100  => 11625
  15000, 9000, 100  => 11700
  15000, 12500, 100 => 14500
  15000, 9000, 0    => 15000
  0, 9000, 1000     => 0
}

test "a peak is worn years before a low ridge is" {
  expect worn_height(16000, 9000, 5) < 16000
  expect worn_height(11000, 9000, 100) == 11000
  expect worn_height(11000, 9000, 200) < 11000
}

test "a hollow among high ground is never touched" (handling: Handling) {
  expect worn_height(9000, 12000, handling) == 9000
}
