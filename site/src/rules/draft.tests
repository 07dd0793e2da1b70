test "an earlier coin from before there were coinages keeps its refused words" {
  old_text = `{"design":{"metal":"iron"},"refused":{"obverse":"Ж","reverse":"½"}}`
  draft = json.decode<Draft>(old_text)
  expect draft.coinage() == Coinage {
    ruler: Ruler { refused_obverse_words: "Ж" },
    coins: [Denomination { name: "", worth: 1, size: 30, metal: :iron, refused_words: "½" }],
  }

  // So putting it aside again doesn't leave two of it on the shelf.
  expect Draft.of(draft.coinage()) == draft
}

test "a lone coin keeps its name, its worth, its date and a date that was refused" {
  coin = each(
    Denomination { name: "Crown" },
    Denomination { worth: 2 },
    Denomination { date: "1204" },
    Denomination { refused_date: "12½" },
  )
  coinage = Coinage { coins: [coin] }
  expect json.decode<Draft>(json.encode(Draft.of(coinage))).coinage() == coinage
}

test "a saved coin's date is read only if it has room beside the words" {
  texts = [100, 105].map(count => `{"date":"I","reverse_words":"` + "I".repeat(count) + `"}`)
  expect texts.map(text => json.try_decode<Saved>(text) is not none) == [true, false]
}

// An earlier build wrote these.
const design_fields = """
  "portrait":\{"kin":"human","nose":"straight","chin":"firm","look":"calm","hair":"long",
  "beard":"short","headwear":"crown","collar":"cloak","facing":"right"\},"emblem":"dragon",
  "surround":"ring","obverse_words":"ALDRIC THE BOLD · KING OF VARN",
  "reverse_words":"✠ BY SALT AND STONE WE STAND ✠","date":"","metal":"gold",
  "striking":\{"shape":"hammered","seed":7,"right":0,"down":0,"clipping":0\},
  "age":\{"handled":50,"buried":0\},"size":30
  """

const other_fields = """
  "refused":\{"obverse":"Ж","reverse":"½"\},"coins":[\{"name":"Crown","worth":1,"size":30,
  "emblem":"dragon","surround":"ring","reverse_words":"✠ BY SALT AND STONE WE STAND ✠","date":"",
  "refused_words":"½","refused_date":"¼","metal":"gold",
  "striking":\{"shape":"hammered","seed":7,"right":0,"down":0,"clipping":0\},
  "age":\{"handled":50,"buried":0\}\}]
  """

test "the save and an earlier coin are written as they always were" {
  coin = Denomination { name: "Crown", refused_words: "½", refused_date: "¼" }
  coinage = Coinage { ruler: Ruler { refused_obverse_words: "Ж" }, coins: [coin] }
  (first, others) = (design_fields.replace("\n", ""), other_fields.replace("\n", ""))
  expect json.encode(Saved.of(coinage, false)) == "\{{first},{others},\"is_hers\":false\}"
  expect json.encode(Draft.of(coinage)) == "\{\"design\":\{{first}\},{others}\}"
}
