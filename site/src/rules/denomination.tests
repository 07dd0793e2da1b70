fn inscribed(coin: Denomination, words: Str, date: Str) -> Denomination {
  var changed = copy coin
  changed.inscribe(words, date)
  changed
}

const penny = Denomination { reverse_words: "ONE PENNY" }
const dated = Denomination { ..penny, date: "1204" }

test "spaces at a date's ends are ignored, and a blank date is no date" {
  for typed in [" 1204 ", "1204\u{a0}", "     1204     "] {
    expect inscribed(penny, "ONE PENNY", typed) == dated
  }

  expect inscribed(dated, "ONE PENNY", "   ") == penny
  expect inscribed(penny, "ONE PENNY", " 1492  DR ").date == "1492  DR"
}

test "a date has up to eight characters, however many bytes they take" {
  date = each("1492 DR", "MMCCXLIV", "✠★ÆØÞÉñß")
  expect inscribed(dated, "ONE PENNY", date) == Denomination { ..penny, date }
}

test "a longer date, or one that the mint can't strike, is refused while the coin keeps its own" {
  date = each("MMCCXLIII", "12½", "1492   DR", " 12½ ")
  expect inscribed(dated, "ONE PENNY", date) == Denomination { ..dated, refused_date: date }
}

test "a refusal in one field doesn't hold up the other" {
  expect inscribed(dated, "½", "1311") == Denomination { ..penny, date: "1311", refused_words: "½" }
  expect inscribed(dated, "REX", "½")
    == Denomination { ..dated, reverse_words: "REX", refused_date: "½" }
}

// These words fit only on an undated coin.
const crowded = "I".repeat(105)

test "words with no room beside the date are refused, and struck once it has gone" {
  refused = inscribed(dated, crowded, "1204")
  expect refused == Denomination { ..dated, refused_words: crowded }
  expect inscribed(refused, crowded, "") == Denomination { reverse_words: crowded }
}

test "a date with no room beside the words is refused, and struck once they're shorter" {
  refused = inscribed(Denomination { reverse_words: crowded }, crowded, "1204")
  expect refused == Denomination { reverse_words: crowded, refused_date: "1204" }
  expect inscribed(refused, "ONE PENNY", "1204") == dated
}
