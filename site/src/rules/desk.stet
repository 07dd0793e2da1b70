// The coinage that she's working on, the coin that's chosen, and the steps that Undo takes back.
import extra/undo
import ./coinage { Coinage }
import ./custody { Custody, Origin }

// Within one `lineup`, an index always stands for the same coin. Each step keeps its own, so Undo
// and Redo change it just when they add, remove or replace coins.
data Version { coinage: Coinage, lineup: Int = 0 }

// The controls change `coinage` in place. Whatever adds, removes or replaces coins is a method
// here, so that `chosen` is always one of them.
pub type Desk {
  pub coinage: Coinage,
  pub readonly chosen: Int,
  pub readonly custody: Custody,

  // The coinage as it was at the end of the latest step.
  settled: Version,
  steps: undo.History<Version>,
}

pub fn Desk.new(coinage: Coinage) -> Desk {
  steps = undo.History<Version>.new(max_steps: 200)
  Desk { coinage, chosen: coinage.first(), custody: Custody(), settled: Version { coinage }, steps }
}

// This changes whenever another coin comes to be chosen, even at the same index. It's what keeps a
// refused name or worth from passing to that coin (views/typing.stet).
pub fn Desk.chosen_key(self) -> (Int, Int) { (@settled.lineup, @chosen) }

pub fn Desk.end_step(edit self) { @settle(@settled.lineup) }

fn Desk.settle(edit self, lineup: Int) {
  if @coinage != @settled.coinage {
    @steps.record(replace(edit @settled, Version { coinage: @coinage, lineup }))
  }
}

pub fn Desk.choose(edit self, index: Int) {
  require 0 <= index < @coinage.coins.size

  // Just choosing a coin isn't a change.
  claim @chosen == index and @coinage == old @coinage

  @end_step()
  @chosen = index
}

pub fn Desk.add_coin(edit self) {
  var coinage = copy @coinage
  added = coinage.add_copy(@chosen)
  @change_lineup(coinage, added)
}

pub fn Desk.remove_coin(edit self) {
  var coinage = copy @coinage
  coinage.remove(@chosen)
  @change_lineup(coinage, coinage.first())
}

// Replaces the whole coinage with another.
pub fn Desk.take_up(edit self, coinage: Coinage, origin: Origin) {
  @custody.take_up(coinage, origin)
  @change_lineup(coinage, coinage.first())
}

// Adding, removing or replacing coins is always a step of its own.
fn Desk.change_lineup(edit self, coinage: Coinage, chosen: Int) {
  @end_step()
  (@coinage, @chosen) = (coinage, chosen)
  @settle(@settled.lineup + 1)
}

pub fn Desk.can_undo(self) -> Bool { @coinage != @settled.coinage or @steps.can_undo() }

pub fn Desk.can_redo(self) -> Bool { @coinage == @settled.coinage and @steps.can_redo() }

pub fn Desk.go_back(edit self) {
  @end_step()
  @steps.undo(edit @settled)
  @show_settled()
}

pub fn Desk.go_forward(edit self) {
  @steps.redo(edit @settled)
  @show_settled()
}

fn Desk.show_settled(edit self) {
  @chosen = @settled.coinage.coin_to_show(@coinage, @chosen)
  @coinage = @settled.coinage
}
