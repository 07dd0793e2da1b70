import site
import ./wording { Refused }
import ./card { Card }
import ./design { Design }
import ./easel { Scene, easel }
import ./panel { Panel }
import ./pose { Lamp, Pose }
import ./stage { Stage }

const config = site.Config { base: "./", wasm: ["site/src/workshop"] }

view Page() {
  var design = Design {}
  var refused = Refused {}
  var pose = Pose { turn: -8, lean: -6 }
  var lamp = Lamp {}
  live canvases = easel(Scene { design: @design, pose: @pose, lamp: @lamp })

  <div class="page dark">
    <header>
      <hgroup>
        <h1>"Coin of a Small Kingdom"</h1>
        <p>"Strike money for a realm that never was, and then spend it for a few centuries."</p>
      </hgroup>
    </header>
    <main>
      <Stage progress={@canvases.progress} pose={edit @pose} lamp={edit @lamp}/>
      <Panel design={edit @design} refused={edit @refused}/>
      <Card entry={@canvases.entry}/>
    </main>
  </div>
}
