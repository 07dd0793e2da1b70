// The two sides of the coin, on the cloth.
import browser
import worker
import ./coin { Side }
import ./design { Design }
import ./paint { Spotlight, paint_coin }
import ./pose { Lamp, Pose }
import ./workshop { Picture, Workshop }

const grid_size = 720
const canvas_size = 800

// A canvas is a little larger than the coin's grid, to leave room for its shadow.
const pixels_per_unit = 370.0

data Scene { design: Design, pose: Pose, lamp: Lamp }

fn pictures_of(edit workshop: Workshop, wanted: Scene) -> (Picture, Picture) {
  workshop.make(wanted.design)
  (
    workshop.picture(wanted.pose, wanted.lamp),
    workshop.picture(wanted.pose.turned_over(), wanted.lamp),
  )
}

fn paint_side(side: Side, picture: Picture, lamp: Lamp) {
  canvas = document.get_element_by_id(side.name)?.as<HTMLCanvasElement>() else return
  pen = canvas.get_context("2d") else return
  middle = F64(canvas_size) / 2.0
  pen.clear_rect(0, 0, canvas_size, canvas_size)
  paint_coin(pen, picture, lamp, Spotlight { x: middle, y: middle, scale: pixels_per_unit })
}

pub view Stage(design: Design) {
  live scene = Scene { design, pose: Pose { turn: -10, lean: -8 }, lamp: Lamp {} }

  // However fast the scene changes, the worker is only ever asked for the latest one.
  task keep_painted {
    first = @scene.design
    var workshop = await worker.keep(() => Workshop(grid_size, first)) else return
    loop {
      wanted = @scene
      (obverse, reverse) = await workshop.run((edit it) => pictures_of(edit it, wanted))
      paint_side(:obverse, obverse, wanted.lamp)
      paint_side(:reverse, reverse, wanted.lamp)
      await until @scene != wanted
    }
  }

  <div class="stage">
    for side in Side.all {
      <figure>
        <canvas
          id={side.name}
          width={canvas_size}
          height={canvas_size}
          role="img"
          aria-label={side.title}
        ></canvas>
        <figcaption>{side.title}</figcaption>
      </figure>
    }
  </div>
}
