import ./denomination { Name, Worth }
import ./samples { sample_design }

fn with_worths(worths: [Worth]) -> Coinage {
  Coinage { coins: worths.map(worth => Denomination { name: "Worth {worth}", worth }) }
}

test "coins run from highest worth to lowest, oldest first on a tie" {
  expect with_worths([1, 60, 4, 10]).order() == [1, 3, 2, 0]
  expect with_worths([5, 10_000, 5, 1, 10_000, 5]).order() == [1, 4, 0, 2, 5, 3]
  expect Coinage {}.order() == [0]
}

test "a design makes a coinage of just that coin" (seed: u32) {
  design = Design { ..sample_design(seed), size: 17 }
  expect Coinage.of(design).design(0) == design and Coinage.of(Design {}) == Coinage {}
}

test "a copy has all but the name, and comes after its original" {
  var coinage = with_worths([1, 60, 4])
  coinage.coins[1].metal = :iron
  coinage.coins[1].refused_words = "½"
  expect coinage.add_copy(1) == 3 and coinage.order() == [1, 3, 2, 0]
  expect coinage.coins[3] == Denomination { worth: 60, metal: :iron, refused_words: "½" }
}

test "removing a coin leaves the rest in their order of age" {
  var coinage = with_worths([1, 60, 4, 10])
  coinage.remove(0)
  expect coinage == with_worths([60, 4, 10])
}

test "the first coin with refused words is the first that's shown, and not the oldest" {
  var coinage = with_worths([1, 4, 60])
  expect coinage.first_refused() is none
  for index in [0, 1] { coinage.coins[index].refused_words = "½" }
  expect coinage.first_refused() == some(1)
  coinage.ruler.refused_obverse_words = "Ж"
  expect coinage.first_refused() == some(2)
}

test "a name has up to 24 characters, in any script" {
  character = each("W", "Ж", "銭", "𐌰", "e\u{301}", "कि", "👨‍👩‍👧")
  expect Name.of(character.repeat(24)) is not none and Name.of(character.repeat(25)) is none
}

test "Undo shows the coin that it changed or brought back, or else the first" {
  before = with_worths([1, 60, 4])
  expect with_worths([1, 60, 5]).coin_to_show(before, 0) == 2
  expect with_worths([1, 10, 60, 4]).coin_to_show(before, 0) == 1
  expect with_worths([1, 60, 4, 4]).coin_to_show(before, 0) == 3
  expect with_worths([1, 60]).coin_to_show(before, 2) == 1
  expect with_worths([2, 3, 30, 9]).coin_to_show(before, 0) == 2
  expect Coinage { ..before, ruler: Ruler { obverse_words: "REX" } }.coin_to_show(before, 2) == 2
}
