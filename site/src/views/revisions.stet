// The buttons that replace the whole draft: Undo, Redo, Earlier coins and Surprise me.
import icons { Icon }
import extra/undo
import widgets/menus
import ../rules/draft { Draft }
import ../rules/surprise
import ./keeping

// Changes that come closer together than this are one step, so a drag of a dial is undone at once.
const pause = 600ms

pub view Revisions(edit draft: Draft) {
  var history = undo.History<Draft>.new(max_steps: 200)

  // The draft as it was at the end of the latest step.
  var settled = @draft
  live is_mid_step = @draft != @settled
  var latest_surprise: Draft? = none
  live others = keeping.earlier_coins.filter(coin => coin != @draft)

  task end_step_at_pause {
    restart on @draft

    await sleep(pause)
    end_step()
  }

  fn end_step() {
    if @draft != @settled { @history.record(replace(edit @settled, @draft)) }
  }

  fn go_back() {
    end_step()
    @history.undo(edit @settled)
    @draft = @settled
  }

  fn go_forward() {
    @history.redo(edit @settled)
    @draft = @settled
  }

  // A surprise that she hasn't touched isn't put aside, or a run of them would crowd out her coins.
  fn take_up(coin: Draft) {
    if @draft != @latest_surprise { keeping.let_go() }
    end_step()
    @draft = coin
    end_step()
  }

  fn invent() {
    take_up(Draft { design: surprise.invented(Random.below(1_000_000_000)) })
    @latest_surprise = @draft
  }

  <button
    class="ghost icon"
    aria-label="Undo"
    disabled={not (@is_mid_step or @history.can_undo())}
    on.click={go_back()}
  >
    <Icon name={icons.undo_2}/>
  </button>
  <button
    class="ghost icon"
    aria-label="Redo"
    disabled={@is_mid_step or not @history.can_redo()}
    on.click={go_forward()}
  >
    <Icon name={icons.redo_2}/>
  </button>
  <menus.Menu class="ghost" aria-label="Earlier coins" disabled={@others.is_empty()}>
    view label() {
      <Icon name={icons.coins}/><span class="optional">"Earlier coins"</span>
    }
    for place, coin in @others key place {
      <menus.MenuItem on.click={take_up(coin)}>{name_of(coin)}</menus.MenuItem>
    }
  </menus.Menu>
  <button class="ghost" aria-label="Surprise me" on.click={invent()}>
    <Icon name={icons.dices}/><span>"Surprise" <span class="optional">" me"</span></span>
  </button>
}

fn name_of(coin: Draft) -> Text {
  words = coin.design.obverse_words.trim()
  kind = "{coin.design.metal.name} {coin.design.emblem.name}"
  "{if words.is_empty() { "No inscription" } else { words }} ({kind})"
}
