// The coinage that she's working on, the coin that's chosen, and the steps that Undo takes back.
import extra/undo
import ./coinage { Coinage }

// The controls change `coinage` in place. Whatever adds, removes or replaces coins is a method
// here, so that `chosen` is always one of them.
pub type Desk {
  pub coinage: Coinage,
  pub readonly chosen: Int,

  // The coinage as it was at the end of the latest step.
  settled: Coinage,
  steps: undo.History<Coinage>,
}

pub fn Desk.new(coinage: Coinage) -> Desk {
  steps = undo.History<Coinage>.new(max_steps: 200)
  Desk { coinage, chosen: coinage.first(), settled: coinage, steps }
}

pub fn Desk.end_step(edit self) {
  if @coinage != @settled { @steps.record(replace(edit @settled, @coinage)) }
}

pub fn Desk.choose(edit self, index: Int) {
  require 0 <= index < @coinage.coins.size

  // Just choosing a coin isn't a change.
  claim @chosen == index and @coinage == old @coinage

  @end_step()
  @chosen = index
}

pub fn Desk.add_coin(edit self) {
  @end_step()
  @chosen = @coinage.add_copy(@chosen)
  @end_step()
}

pub fn Desk.remove_coin(edit self) {
  @end_step()
  @coinage.remove(@chosen)
  @chosen = @coinage.first()
  @end_step()
}

pub fn Desk.change_to(edit self, coinage: Coinage) {
  @end_step()
  @coinage = coinage
  @chosen = coinage.first()
  @end_step()
}

pub fn Desk.can_undo(self) -> Bool { @coinage != @settled or @steps.can_undo() }

pub fn Desk.can_redo(self) -> Bool { @coinage == @settled and @steps.can_redo() }

pub fn Desk.go_back(edit self) {
  @end_step()
  @steps.undo(edit @settled)
  @show_settled()
}

pub fn Desk.go_forward(edit self) {
  @steps.redo(edit @settled)
  @show_settled()
}

fn Desk.show_settled(edit self) {
  @chosen = @settled.coin_to_show(@coinage, @chosen)
  @coinage = @settled
}
