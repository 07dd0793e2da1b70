// An I is 37 wide, and a space is 30.
test "a short inscription is centered on the top, with wide gaps" {
  expect fit("I I").slots == [
    Slot { letter: 'I', start: 1718, end: 1755 },
    Slot { letter: ' ', start: 1785, end: 1815 },
    Slot { letter: 'I', start: 1845, end: 1882 },
  ]
}

test "a blank rim is allowed" { expect fit("").slots.is_empty() }

// The ring has 3480 to give. That's 51 of 37 + 30, 74 of 37 + 10, or 105 of 23 + 10.
test "the gaps close first, then the letters narrow, and then the words are refused" {
  expect fit("I".repeat(51)).tightness == 0
  expect fit("I".repeat(52)).tightness == 1
  expect fit("I".repeat(74)).letter_percent() == 100
  expect fit("I".repeat(75)).letter_percent() == 97
  expect fit("I".repeat(105)).letter_percent() == 62
  expect fit("I".repeat(106)) fails Refusal.too_long
}

test "a letter that the mint lacks is refused, and not dropped or swapped" {
  expect fit("REX Ж 王") fails Refusal.no_punch('Ж')
}

test "no letter is changed to suit the period" {
  expect fit("Julius  ÆÐ ✠").slots.map(slot => "{slot.letter}").join("") == "Julius  ÆÐ ✠"
}

test "a whole page of pasted text is refused" {
  expect fit("long ".repeat(2000)) fails Refusal.too_long
}

test "a date is centered on the foot from left to right, and leaves short words where they were" {
  fitted = fit("I I", "I I")
  expect fitted.slots == fit("I I").slots
  expect fitted.date == [
    Slot { letter: 'I', start: 45, end: 82 },
    Slot { letter: ' ', start: -15, end: 15 },
    Slot { letter: 'I', start: -82, end: -45 },
  ]
}

test "a date takes its room from the words, and is tightened with them" {
  expect fit("I".repeat(48), "III").tightness == 0
  expect fit("I".repeat(49), "III").tightness == 1
  expect fit("I".repeat(102), "III").date.all(slot => slot.end - slot.start == 23)
  expect fit("I".repeat(103), "III") fails Refusal.too_long
}

test "a date is refused for a character that the mint lacks" {
  expect fit("REX", "12½") fails Refusal.no_punch('½')
}
