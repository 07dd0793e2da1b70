// The buttons that replace the whole coinage: Undo, Redo, Earlier coins and Surprise me.
import icons { Icon }
import widgets/menus
import ../rules/coinage { Coinage }
import ../rules/denomination { Denomination }
import ../rules/desk { Desk }
import ../rules/label
import ../rules/surprise
import ./keeping

// Changes that come closer together than this are one step, so a drag of a dial is undone at once.
const pause = 600ms

pub view Revisions(edit desk: Desk) {
  live others = keeping.earlier_coinages.filter(other => other != @desk.coinage)

  task end_step_at_pause {
    restart on @desk.coinage

    await sleep(pause)
    @desk.end_step()
  }

  fn invent() {
    @desk.take_up(surprise.invented_coinage(Random.below(1_000_000_000)), :surprise)
  }

  <button
    class="ghost icon"
    aria-label="Undo"
    disabled={not @desk.can_undo()}
    on.click={@desk.go_back()}
  >
    <Icon name={icons.undo_2}/>
  </button>
  <button
    class="ghost icon"
    aria-label="Redo"
    disabled={not @desk.can_redo()}
    on.click={@desk.go_forward()}
  >
    <Icon name={icons.redo_2}/>
  </button>
  <menus.Menu class="ghost" aria-label="Earlier coins" disabled={@others.is_empty()}>
    view label() {
      <Icon name={icons.coins}/><span class="optional">"Earlier coins"</span>
    }
    for place, other in @others key place {
      <menus.MenuItem on.click={@desk.take_up(other, :earlier_coins)}>
        {summary_of(other)}
      </menus.MenuItem>
    }
  </menus.Menu>
  <button class="ghost" aria-label="Surprise me" on.click={invent()}>
    <Icon name={icons.dices}/><span>"Surprise" <span class="optional">" me"</span></span>
  </button>
}

// How a coinage is listed under Earlier coins.
fn summary_of(coinage: Coinage) -> Text {
  words = coinage.ruler.obverse_words.trim()
  coins = coinage.order().map(index => kind_of(coinage.coins[index])).join(", ")
  "{if words.is_empty() { "No inscription" } else { words }} ({coins})"
}

fn kind_of(coin: Denomination) -> Text {
  label.visible_name(coin) else "{coin.metal.name} {coin.emblem.name}"
}
