// The buttons that replace the whole draft: Undo, Redo and Surprise me.
import icons { Icon }
import extra/undo
import ../rules/draft { Draft }
import ../rules/surprise

// Changes that come closer together than this are one step, so a drag of a dial is undone at once.
const pause = 600ms

pub view Revisions(edit draft: Draft) {
  var history = undo.History<Draft>.new(max_steps: 200)

  // The draft as it was at the end of the latest step.
  var settled = @draft
  live is_mid_step = @draft != @settled

  task end_step_at_pause {
    restart on @draft

    await sleep(pause)
    end_step()
  }

  fn end_step() {
    if @draft != @settled { @history.record(replace(edit @settled, @draft)) }
  }

  fn go_back() {
    end_step()
    @history.undo(edit @settled)
    @draft = @settled
  }

  fn go_forward() {
    @history.redo(edit @settled)
    @draft = @settled
  }

  fn invent() {
    end_step()
    @draft = Draft { design: surprise.invented(Random.below(1_000_000_000)) }
    end_step()
  }

  <button
    class="ghost icon"
    aria-label="Undo"
    disabled={not (@is_mid_step or @history.can_undo())}
    on.click={go_back()}
  >
    <Icon name={icons.undo_2}/>
  </button>
  <button
    class="ghost icon"
    aria-label="Redo"
    disabled={@is_mid_step or not @history.can_redo()}
    on.click={go_forward()}
  >
    <Icon name={icons.redo_2}/>
  </button>
  <button class="ghost" on.click={invent()}><Icon name={icons.dices}/>"Surprise me"</button>
}
