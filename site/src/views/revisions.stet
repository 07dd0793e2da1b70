// The buttons that replace the whole design: Undo, Redo and Surprise me.
import icons { Icon }
import extra/undo
import ../rules/design { Design }
import ../rules/surprise
import ./wording { Refused }

// Changes that come closer together than this are one step, so a drag of a dial is undone at once.
const pause = 600ms

pub view Revisions(edit design: Design, edit refused: Refused) {
  var history = undo.History<Design>.new(max_steps: 200)

  // The design as it was at the end of the latest step.
  var settled = @design
  live is_mid_step = @design != @settled

  task end_step_at_pause {
    restart on @design

    await sleep(pause)
    end_step()
  }

  fn end_step() {
    if @design != @settled { @history.record(replace(edit @settled, @design)) }
  }

  // Words that were refused belong to the design that's being left.
  fn show_settled() {
    @design = @settled
    @refused = Refused {}
  }

  fn go_back() {
    end_step()
    @history.undo(edit @settled)
    show_settled()
  }

  fn go_forward() {
    @history.redo(edit @settled)
    show_settled()
  }

  fn invent() {
    end_step()
    @history.record(replace(edit @settled, surprise.invented(Random.below(1_000_000_000))))
    show_settled()
  }

  <button
    class="ghost icon"
    aria-label="Undo"
    disabled={not (@is_mid_step or @history.can_undo())}
    on.click={go_back()}
  >
    <Icon name={icons.undo_2}/>
  </button>
  <button
    class="ghost icon"
    aria-label="Redo"
    disabled={@is_mid_step or not @history.can_redo()}
    on.click={go_forward()}
  >
    <Icon name={icons.redo_2}/>
  </button>
  <button class="ghost" on.click={invent()}><Icon name={icons.dices}/>"Surprise me"</button>
}
