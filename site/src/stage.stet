// The two sides of the coin, on the cloth.
import ./design { Design }
import ./easel { Scene, canvas_size }
import ./pose { Lamp, Pose }

pub view Stage(design: Design) {
  live pose = Pose { turn: -10, lean: -8 }
  live canvases = easel.easel(Scene { design, pose: @pose, lamp: Lamp {} })

  <div class="stage" aria-busy={not @canvases.is_sharp}>
    <CoinView id="left" pose={@pose}/>
    <CoinView id="right" pose={@pose.turned_over()}/>
    if @canvases.has_failed {
      <p class="notice" role="alert">"The mint couldn't be loaded. Try reloading the page."</p>
    } else if @canvases.painted is none {
      <p class="notice">"Cutting the dies…"</p>
    }
  </div>
}

view CoinView(id: HtmlName, pose: Pose) {
  title = pose.side_showing().title

  <figure>
    <canvas id={id} width={canvas_size} height={canvas_size} role="img" aria-label={title}></canvas>
    <figcaption>{title}</figcaption>
  </figure>
}
