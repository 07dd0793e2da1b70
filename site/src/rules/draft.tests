test "an earlier coin from before there were coinages keeps its refused words" {
  old_text = `{"design":{"metal":"iron"},"refused":{"obverse":"Ж","reverse":"½"}}`
  draft = json.decode<Draft>(old_text)
  expect draft.coinage() == Coinage {
    refused_words: "Ж",
    coins: [Denomination { name: "", worth: 1, size: 30, metal: :iron, refused_words: "½" }],
  }

  // So putting it aside again doesn't leave two of it on the shelf.
  expect Draft.of(draft.coinage()) == draft
}

test "a lone coin keeps its name, its worth, its date and a date that was refused" {
  coin = each(
    Denomination { name: "Crown" },
    Denomination { worth: 2 },
    Denomination { date: "1204" },
    Denomination { refused_date: "12½" },
  )
  coinage = Coinage { coins: [coin] }
  expect json.decode<Draft>(json.encode(Draft.of(coinage))).coinage() == coinage
}
