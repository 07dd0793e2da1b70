// An I is 33 wide, and a space is 30.
test "a short inscription is centered on the top, with wide gaps" {
  expect fit("I I").slots == [
    Slot { letter: 'I', start: 1722, end: 1755 },
    Slot { letter: ' ', start: 1785, end: 1815 },
    Slot { letter: 'I', start: 1845, end: 1878 },
  ]
}

test "a blank rim is allowed" { expect fit("").slots.is_empty() }

// The ring has 3480 to give. That's 55 of 33 + 30, 94 of 33 + 4, or 145 of 20 + 4.
test "the gaps close first, then the letters narrow, and then the words are refused" {
  expect fit("I".repeat(55)).tightness == 0
  expect fit("I".repeat(56)).tightness == 1
  expect fit("I".repeat(94)).letter_percent() == 100
  expect fit("I".repeat(95)).letter_percent() == 96
  expect fit("I".repeat(145)).letter_percent() == 60
  expect fit("I".repeat(146)) fails Refusal.too_long
}

test "a letter that the mint lacks is refused, and not dropped or swapped" {
  expect fit("REX Ж 王") fails Refusal.no_punch('Ж')
}

test "no letter is changed to suit the period" {
  expect fit("Julius  ÆÐ ✠").slots.map(slot => "{slot.letter}").join("") == "Julius  ÆÐ ✠"
}

test "a whole page of pasted text is refused" {
  expect fit("long ".repeat(2000)) fails Refusal.too_long
}
