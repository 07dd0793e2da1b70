import ./denomination { Worth }

fn counts(worth: Worth, next_worth: Worth) -> (Int, Int) {
  rate = rate_between(Denomination { worth }, Denomination { worth: next_worth })
  (rate.count, rate.next_count)
}

expect [counts(10, 4), counts(7, 7), counts(10_000, 9999)] == [(2, 5), (1, 1), (9999, 10_000)]

test "a rate is the fewest coins that can be changed exactly" (worth: Worth, next_worth: Worth) {
  var count = 1
  while count * worth % next_worth != 0 { count += 1 }
  expect counts(worth, next_worth) == (count, count * worth / next_worth)
}

test "a coin with a blank name goes by its shape and its metal" {
  name = each("", "   ", "\u{3000}\u{a0}", "\u{200b} \u{200b}")
  expect title_of(Denomination { name, metal: :iron }) == "Hammered iron coin"
}

expect title_of(Denomination { name: " Half Mark " }) == "Half Mark"

test "each coin but the last has a rate against the one that's shown next" {
  coins =
    [("Penny", 1), ("Crown", 60), ("", 1)].map(((name, worth)) => Denomination { name, worth })
  rates = [0, 1, 2].map(index => label_for(Coinage { coins }, index).rate)
  expect rates == [
    some(Rate { count: 1, title: "Penny", next_count: 1, next_title: "Hammered gold coin" }),
    some(Rate { count: 1, title: "Crown", next_count: 60, next_title: "Penny" }),
    none,
  ]
}
