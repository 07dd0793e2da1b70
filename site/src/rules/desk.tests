import ./coinage { most_coins }
import ./denomination { Denomination, Worth }

type Act = choose(u8) | add | remove | revalue(Worth) | undo | redo

// The model is every coinage that she has had, and her place among them.
test "whatever she does, a coin is chosen, and Undo and Redo go through just her changes" (
  acts: List<Act>,
) {
  var desk = Desk(Coinage {}), versions: List<Coinage> = [Coinage {}], at = 0
  for act in acts[..min(acts.size, 200)] {
    count = desk.coinage.coins.size
    match act {
      :choose(number) => desk.choose(Int(number) % count)
      :add => if count < most_coins { desk.add_coin() }
      :remove => if count > 1 { desk.remove_coin() }
      :revalue(worth) => {
        desk.end_step()
        desk.coinage.coins[desk.chosen].worth = worth
      }
      :undo => if at > 0 {
        desk.go_back()
        at -= 1
      }
      :redo => if at < versions.size - 1 {
        desk.go_forward()
        at += 1
      }
    }

    if act is :add | :remove | :revalue(_) and desk.coinage != versions[at] {
      at += 1
      versions = versions[..at] + [desk.coinage]
    }

    expect desk.coinage == versions[at] and 0 <= desk.chosen < desk.coinage.coins.size
    expect desk.can_undo() == (at > 0) and desk.can_redo() == (at < versions.size - 1)
  }
}

// The chosen coin is always at index 0.
test "the chosen coin's key changes when another takes its index, and not when it's changed" {
  var desk = Desk(Coinage { coins: List.filled(2, Denomination {}) })
  first = desk.chosen_key()
  desk.coinage.coins[0].size = 20
  desk.go_back()
  expect desk.chosen_key() == first

  desk.remove_coin()
  second = desk.chosen_key()
  desk.take_up(Coinage { coins: [Denomination { size: 20 }] }, :earlier_coins)
  expect desk.chosen == 0 and second != first and not [first, second].has(desk.chosen_key())
  desk.go_back()
  expect desk.chosen_key() == second
}
