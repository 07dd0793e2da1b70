// The two sides of the coin on the cloth, to be tilted under the lamp.
import icons { Icon }
import page
import shading { Vec2, smoothstep, vec2 }
import extra/gestures
import ../picture/pose { Lamp, Pose }
import ../rules/design { Design }
import ./easel { Progress, canvas_width }

// A drag across the whole stage turns the coin this many degrees.
const degrees_per_width = 300.0
const degrees_per_key: F32 = 6.0
const turning_milliseconds = 700.0

pub view Stage(progress: Progress, edit pose: Pose, edit lamp: Lamp) {
  var pointers = gestures.Pointers.new()

  fn tilt(by: Vec2) {
    turn_over.stop()
    @pose = @pose.tilted(by.x, by.y)
  }

  fn drag(event: PointerEvent) {
    motion = @pointers.move(event) else return
    tilt(vec2(F32(motion.dx), F32(motion.dy)) * F32(degrees_per_width / event.width))
  }

  fn lay_flat() {
    turn_over.stop()
    @pose = @pose.flat()
  }

  action turn_over() {
    skip if running

    from = @pose
    if not Window.matches_media("(prefers-reduced-motion: reduce)") {
      start = await Window.next_frame()
      var done = 0.0
      while done < 1.0 {
        @pose = from.tilted(180.0 * smoothstep(0, 1, F32(done)), 0)
        done = (await Window.next_frame() - start) / turning_milliseconds
      }
    }

    @pose = from.tilted(180, 0)
  }

  <div
    id="stage"
    class="stage"
    aria-busy={progress is :starting | :rough}
    style.--lamp-x="{50.0 + 50.0 * @lamp.x}%"
    style.--lamp-y="{50.0 + 50.0 * @lamp.y}%"
  >
    <div
      class="coins"
      role="group"
      tabindex="0"
      aria-label="The coin, which the arrow keys tilt"
      on.pointerdown={@pointers.press(event)}
      on.pointermove={drag(event)}
      on.pointerup={@pointers.lift(event)}
      on.pointercancel={@pointers.cancel(event)}
      on.keydown={if take_arrow(event) is some(arrow) { tilt(arrow * degrees_per_key) }}
    >
      <CoinView id="left" pose={@pose}/>
      <CoinView id="right" pose={@pose.turned_over()}/>
    </div>
    <footer>
      <p>
        "Drag the coin to tilt it"
        <span class="wide-only">", or drag the lamp to move the light"</span> "."
      </p>
      <button class="small ghost" on.click={turn_over()}>"Turn over"</button>
      <button class="small ghost" disabled={@pose == @pose.flat()} on.click={lay_flat()}>
        "Lay flat"
      </button>
    </footer>
    <LampHandle lamp={edit @lamp}/>
    if progress == :failed {
      <p class="notice" role="alert">"The mint couldn't be loaded. Try reloading the page."</p>
    } else if progress == :starting {
      <p class="notice">"Cutting the dies…"</p>
    }
  </div>
}

view CoinView(id: HtmlName, pose: Pose) {
  title = pose.side_showing().title

  <figure>
    <canvas
      id={id}
      width={canvas_width}
      height={canvas_width}
      role="img"
      aria-label={title}
    ></canvas>
    <figcaption>{title}</figcaption>
  </figure>
}

view LampHandle(edit lamp: Lamp) {
  var pointers = gestures.Pointers.new()

  fn drag(event: PointerEvent) {
    if @pointers.move(event) is none { return }
    stage = page.rect("#stage") else return
    @lamp = Lamp(
      F32(2.0 * (event.client_x - stage.x) / stage.width - 1.0),
      F32(2.0 * (event.client_y - stage.y) / stage.height - 1.0),
    )
  }

  fn nudge(by: Vec2) { @lamp = Lamp(@lamp.x + by.x, @lamp.y + by.y) }

  <div
    class="lamp"
    role="group"
    tabindex="0"
    aria-label="The lamp, which the arrow keys move"
    on.pointerdown={@pointers.press(event)}
    on.pointermove={drag(event)}
    on.pointerup={@pointers.lift(event)}
    on.pointercancel={@pointers.cancel(event)}
    on.keydown={if take_arrow(event) is some(arrow) { nudge(arrow * 0.1) }}
  >
    <Icon name={icons.lightbulb}/>
  </div>
}

// The direction of an arrow key, which then doesn't scroll the page.
fn take_arrow(event: KeyEvent) -> Vec2? {
  if event.alt or event.ctrl or event.meta { return none }
  arrow = match event.key {
    "ArrowLeft" => vec2(-1, 0)
    "ArrowRight" => vec2(1, 0)
    "ArrowUp" => vec2(0, -1)
    "ArrowDown" => vec2(0, 1)
    else => return none
  }

  event.prevent_default()
  arrow
}
