// The coinage that she's working on, the coin that's chosen, and the steps that Undo takes back.
import extra/undo
import ./coinage { Coinage }
import ./custody { Custody, Origin }

// `lineup` goes up whenever coins are added, removed or replaced, since an index may then stand for
// another coin.
data Version { coinage: Coinage, lineup: Int = 0 }

// The controls change `coinage` in place. Whatever adds, removes or replaces coins is a method
// here, so that `chosen` is always one of them.
pub type Desk {
  pub coinage: Coinage,
  pub readonly chosen: Int,
  pub custody: Custody,

  // The coinage as it was at the end of the latest step.
  settled: Version,
  steps: undo.History<Version>,
}

pub fn Desk.new(coinage: Coinage) -> Desk {
  steps = undo.History<Version>.new(max_steps: 200)
  Desk {
    coinage,
    chosen: coinage.first(),
    custody: Custody(coinage),
    settled: Version { coinage },
    steps,
  }
}

// This changes whenever another coin comes to be chosen, even at the same index.
pub fn Desk.chosen_key(self) -> (Int, Int) { (@settled.lineup, @chosen) }

pub fn Desk.end_step(edit self) { @settle(@settled.lineup) }

fn Desk.end_step_with_new_lineup(edit self) { @settle(@settled.lineup + 1) }

fn Desk.settle(edit self, lineup: Int) {
  if @coinage != @settled.coinage {
    @steps.record(replace(edit @settled, Version { coinage: @coinage, lineup }))
  }
}

pub fn Desk.choose(edit self, index: Int) {
  require 0 <= index < @coinage.coins.size

  // Just choosing a coin isn't a change.
  claim @chosen == index and @coinage == old @coinage

  @end_step()
  @chosen = index
}

pub fn Desk.add_coin(edit self) {
  @end_step()
  @chosen = @coinage.add_copy(@chosen)
  @end_step_with_new_lineup()
}

pub fn Desk.remove_coin(edit self) {
  @end_step()
  @coinage.remove(@chosen)
  @chosen = @coinage.first()
  @end_step_with_new_lineup()
}

// Replaces the whole coinage with another.
pub fn Desk.take_up(edit self, coinage: Coinage, origin: Origin) {
  @custody.take_up(coinage, origin)
  @end_step()
  @coinage = coinage
  @chosen = coinage.first()
  @end_step_with_new_lineup()
}

pub fn Desk.can_undo(self) -> Bool { @coinage != @settled.coinage or @steps.can_undo() }

pub fn Desk.can_redo(self) -> Bool { @coinage == @settled.coinage and @steps.can_redo() }

pub fn Desk.go_back(edit self) {
  @end_step()
  @steps.undo(edit @settled)
  @show_settled()
}

pub fn Desk.go_forward(edit self) {
  @steps.redo(edit @settled)
  @show_settled()
}

fn Desk.show_settled(edit self) {
  @chosen = @settled.coinage.coin_to_show(@coinage, @chosen)
  @coinage = @settled.coinage
}
