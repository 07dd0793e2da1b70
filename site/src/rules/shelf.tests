import ./design { Design }
import ./strike { Striking }

fn seeds_after(seeds: [Int]) -> List<Int> {
  var shelf = Shelf.empty()
  for seed in seeds {
    shelf.put(Draft { design: Design { striking: Striking { seed } } })
  }

  shelf.drafts.map(draft => draft.design.striking.seed)
}

test "a coin that's put aside again moves to the front" {
  expect seeds_after([1, 2, 3, 1]) == [1, 3, 2]
}

test "a full shelf gives up its oldest coin" {
  expect seeds_after(List.filled_by(21, seed => seed)) == List.filled_by(20, place => 20 - place)
}
