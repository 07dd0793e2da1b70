import icons { Icon }
import site
import widgets/toasts
import ./picture/pose { Lamp, Pose }
import ./rules/draft { Refused }
import ./scene { Scene }
import ./views/card { Card }
import ./views/darkroom { Darkroom }
import ./views/easel { easel }
import ./views/keeping
import ./views/panel { Panel, Step }
import ./views/revisions { Revisions }
import ./views/stage { Stage }

const config = site.Config { base: "./", wasm: ["site/src/workshop"] }

view Page() {
  var draft = keeping.first_draft()
  var pose = Pose { turn: -8, lean: -6 }
  var lamp = Lamp {}
  var step = Step.head
  var is_photographing = false
  live scene = Scene { design: @draft.design, pose: @pose, lamp: @lamp }
  live canvases = easel(@scene)

  // While any words are refused, the coin doesn't say what she wrote, so it mustn't leave the page.
  fn is_ready() -> Bool {
    if @draft.refused == Refused {} { return true }
    @step = :words
    toasts.show("First mend the words that were refused.", kind: :warning)
    false
  }

  <div class="page dark">
    <header>
      <hgroup>
        <h1>"Coin of a Small Kingdom"</h1>
        <p>"Strike money for a realm that never was, and then spend it for a few centuries."</p>
      </hgroup>
      <div class="row">
        <Revisions draft={edit @draft}/>
        <button
          class="ghost"
          aria-label="Copy link"
          on.click={if is_ready() { keeping.copy_link(@draft.design) }}
        >
          <Icon name={icons.link}/><span class="optional">"Copy link"</span>
        </button>
        <button class="primary" on.click={@is_photographing = is_ready()}>
          <Icon name={icons.camera}/>"Photograph"
        </button>
      </div>
    </header>
    <main>
      <Stage progress={@canvases.progress} pose={edit @pose} lamp={edit @lamp}/>
      <Panel
        design={edit @draft.design}
        refused={edit @draft.refused}
        step={edit @step}
        section={@canvases.section}
      />
      <Card entry={@canvases.entry}/>
    </main>
    if @is_photographing {
      <Darkroom scene={@scene} on.close={@is_photographing = false}/>
    }
    <keeping.Keeper draft={@draft}/>
    <toasts.ToastList/>
  </div>
}
