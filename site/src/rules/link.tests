import ./denomination { Denomination }

fn opened(text: Str) -> Coinage? { decode(codec.base64_url(text.bytes)) }

test "an old link is one unnamed coin of worth 1 and size 30" {
  expect decode("eyJtZXRhbCI6InNpbHZlciJ9")
    == some(Coinage { coins: [Denomination { name: "", worth: 1, size: 30, metal: :silver }] })
}

test "a link may go right up to the limits" {
  coin = `{"name":"` + "W".repeat(24) + `","worth":10000,"size":45,"date":"WWWWWWWW"}`
  expect opened(`{"coins":[` + List.filled(6, coin).join(",") + "]}")?.coins
    == List.filled(6, Denomination {
      name: "W".repeat(24),
      worth: 10_000,
      size: 45,
      date: "WWWWWWWW",
    })

  expect opened(`{"coins":[{"worth":1,"size":12}]}`) is not none
}

test "a link with anything outside the limits is damaged, and isn't taken for an old one" {
  coins = each(
    "[]",
    "null",
    `[{},{},{},{},{},{},{}]`,
    `[{},{"size":46}]`,
    `[{"size":11}]`,
    `[{"size":20.5}]`,
    `[{"worth":0}]`,
    `[{"worth":2.5}]`,
    `[{"worth":10001}]`,
    `[{"name":"` + "W".repeat(25) + `"}]`,
    `[{"reverse_words":"½"}]`,
    `[{"refused_words":"½"}]`,
    `[{"date":"MMCCXLIII"}]`,
    `[{"date":"12½"}]`,
    `[{"date":"  "}]`,
    `[{"date":"1204","reverse_words":"` + "I".repeat(105) + `"}]`,
    `[{"refused_date":"12½"}]`,
  )
  expect opened(`{"coins":` + coins + "}") is none
}

test "a link can't bring in words round the head that don't fit, or that were refused" {
  field = each(`"obverse_words":"Ж"`, `"refused_words":"Ж"`)
  expect opened(`{"coins":[{}],` + field + "}") is none
}

test "a link to a single design can't bring in a date that runs into the words" {
  expect opened(`{"date":"1204","reverse_words":"` + "I".repeat(105) + `"}`) is none
}

test "an old link with the longest words that fitted still opens, undated" {
  coin = Denomination { reverse_words: "I".repeat(105), date: "" }
  expect opened(`{"coins":[{"reverse_words":"` + "I".repeat(105) + `"}]}`)?.coins == [coin]
}
