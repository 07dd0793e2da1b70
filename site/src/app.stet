import icons { Icon }
import site
import widgets/toasts
import ./picture/pose { Lamp, Pose }
import ./rules/desk { Desk }
import ./rules/label { label_for }
import ./scene { Scene }
import ./views/card { Card }
import ./views/darkroom { Darkroom }
import ./views/easel { easel }
import ./views/keeping
import ./views/links
import ./views/panel { Panel, Step }
import ./views/revisions { Revisions }
import ./views/stage { Stage }
import ./views/tray { Tray }

const config = site.Config { base: "./", wasm: ["site/src/workshop"] }

view Page() {
  var desk = Desk(keeping.first_coinage())
  var pose = Pose { turn: -8, lean: -6 }
  var lamp = Lamp {}
  var step = Step.head
  var is_photographing = false
  live scene = Scene { design: @desk.coinage.design(@desk.chosen), pose: @pose, lamp: @lamp }
  live label = label_for(@desk.coinage, @desk.chosen)
  live canvases = easel(@scene, @label)

  // While any words are refused, a coin doesn't say what she wrote, so none may leave the page.
  fn is_ready() -> Bool {
    @desk.choose(@desk.coinage.first_refused() else return true)
    @step = :words
    toasts.show("First mend the words that were refused.", kind: :warning)
    false
  }

  <div class="page dark">
    <header>
      <hgroup>
        <h1>"Coin of a Small Kingdom"</h1>
        <p>"Strike money for a realm that never was, and then spend it for a few centuries."</p>
      </hgroup>
      <div class="row">
        <Revisions desk={edit @desk}/>
        <button
          class="ghost"
          aria-label="Copy link"
          on.click={if is_ready() { links.copy_link(@desk.coinage) }}
        >
          <Icon name={icons.link}/><span class="optional">"Copy link"</span>
        </button>
        <button class="primary" on.click={@is_photographing = is_ready()}>
          <Icon name={icons.camera}/>"Photograph"
        </button>
      </div>
    </header>
    <main>
      <Tray desk={edit @desk}/>
      <Stage progress={@canvases.progress} pose={edit @pose} lamp={edit @lamp}/>
      // The key keeps a refused name or worth from passing to another coin (views/typing.stet).
      // allow(old-index): No control waits before it writes, so no coin can move meanwhile.
      <Panel
        key={@desk.chosen_key()}
        ruler={edit @desk.coinage.ruler}
        coin={edit @desk.coinage.coins[@desk.chosen]}
        step={edit @step}
        section={@canvases.section}
      />
      <Card entry={@canvases.entry}/>
    </main>
    if @is_photographing {
      <Darkroom
        coinage={@desk.coinage}
        scene={@scene}
        label={@label}
        on.close={@is_photographing = false}
      />
    }
    <keeping.Keeper coinage={@desk.coinage} custody={@desk.custody}/>
    <toasts.ToastList/>
  </div>
}
