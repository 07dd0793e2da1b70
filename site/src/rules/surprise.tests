import ./legend

test "the longest name that could be invented fits without being narrowed much" {
  longest = [kings + "," + queens, bynames, realms].map(
    list => list.split(',').list().max_by(word => word.size) else ""
  )
  expect legend.fit("{longest[0]} {longest[1]} · DUCHESS OF {longest[2]}").letter_percent() >= 85
}

test "every word that could be invented has its punches" {
  for word in [kings, queens, bynames, realms, mottoes].join(",").split(',') {
    expect legend.fits("✠ {word.trim()} ✠")
  }
}

test "one seed always invents the same coinage, and the next invents another" (seed: u32) {
  expect invented_coinage(seed) == invented_coinage(seed)
    and invented_coinage(seed) != invented_coinage(Int(seed) + 1)
}

test "a coinage's names, worths and sizes differ, and a dearer coin is never of baser metal" (
  seed: u32,
) {
  coins = invented_coinage(seed).coins
  expect 3 <= coins.size <= 5
  for index, one in coins {
    expect not one.name.is_blank() and one.date == ""
    for other in coins[..index] {
      expect one.name != other.name and one.worth != other.worth and one.size != other.size
      (dearer, cheaper) = if one.worth > other.worth { (one, other) } else { (other, one) }
      expect Int(dearer.metal) <= Int(cheaper.metal)
    }
  }
}

test "there may be three, four or five coins" {
  counts = List.filled_by(20, seed => invented_coinage(seed).coins.size)
  expect [3, 4, 5].all(count => counts.has(count))
}

fn expect_odds<T>(samples: [T], odds: F64, is_met: fn(T) -> Bool) {
  expect (F64(samples.count(is_met)) / F64(samples.size)).is_near(odds, 0.035)
}

test "each part of a surprise comes up as often as it should, and each coin has its own luck" {
  set_time_limit(120s)
  coinages = List.filled_by(2000, invented_coinage)
  for count in 3..=5 {
    expect_odds(coinages, 1.0 / 3.0, it => it.coins.size == count)
  }

  rulers = coinages.map(it => it.ruler)
  expect_odds(rulers, 1.0 / 6.0, it => it.obverse_words.contains("QUEEN"))
  expect_odds(rulers, 0.6, it => it.portrait.kin == :human)
  expect_odds(rulers, 0.6, it => it.portrait.beard == :shaven)
  expect not rulers.any(it => it.obverse_words.contains("QUEEN") and it.portrait.beard != :shaven)

  coins = coinages.flat_map(it => it.coins)
  expect_odds(
    coins,
    1.0 / 3.0,
    it => it.reverse_words.starts_with("★") and it.reverse_words.ends_with("★"),
  )
  expect_odds(coins, 3.0 / 7.0, it => it.striking.shape == :hammered)
  expect_odds(coins, 0.5, it => it.striking.right != 0 or it.striking.down != 0)
  expect_odds(coins, 0.3, it => it.striking.clipping > 0)
  expect_odds(coins, 0.5, it => it.age.handled < 80)
  expect_odds(coins, 0.3, it => it.age.buried > 0)
  for metal in Metal.all {
    expect_odds(coins, 1.0 / F64(Metal.all.size), it => it.metal == metal)
  }

  expect_odds(
    coinages,
    1.0 / F64(Surround.all.size),
    it => it.coins[0].surround == it.coins[1].surround,
  )
}
