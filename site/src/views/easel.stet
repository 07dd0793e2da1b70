// Keeps the stage's two canvases painted.
import browser
import worker
import ../picture/paint { CanvasPlace, paint_coin }
import ../picture/pose { Lamp }
import ../rules/assay { Assay, Section }
import ../rules/catalog { Entry, entry_for }
import ../rules/label { Label }
import ../scene { Scene, both_sides, rough_grid_size, sharp_grid_size }
import ../workshop { Picture, Workshop }

pub type Progress = starting | rough | sharp | failed

pub const canvas_width = 800

// A canvas is a little larger than the coin's grid, to leave room for its shadow.
const pixels_per_unit = 370.0

// A rough picture is quick enough to follow a drag, and a sharp one replaces it once the scene is
// still. Each has a worker of its own, which is only ever asked for the latest scene.
pub helper easel(scene: Scene, label: Label) {
  // What the canvases show.
  var painted: Scene? = none
  pub var entry: Entry? = none
  pub var section: Section? = none
  pub var progress = Progress.starting

  task paint_roughly {
    first = scene.design
    var workshop = await worker.keep(() => Workshop(rough_grid_size, first)) else {
      @progress = :failed
      return
    }

    var weighed: Assay? = none
    loop {
      // These are taken together, so one coin's name is never put on another's entry.
      (wanted, labeled) = (scene, label)
      if @painted != wanted {
        // Weighing a clipped coin means striking it again, which is too slow to do for every tilt.
        is_new = @painted?.design != wanted.design
        (pictures, measures) = await workshop.run((edit it) => {
          (
            both_sides(edit it, wanted),
            if is_new { some((it.assay(), it.section())) } else { none },
          )
        })

        paint(pictures, wanted.lamp)
        if measures is some((assay, cut)) {
          weighed = assay
          @section = cut
        }

        @painted = wanted
        @progress = :rough
      }

      @entry = weighed.map(assay => entry_for(wanted.design, labeled, assay))
      await until scene != wanted or label != labeled
    }
  }

  task paint_sharply {
    first = scene.design
    var workshop = await worker.keep(() => Workshop(sharp_grid_size, first)) else return
    loop {
      await until @painted == scene and @progress == :rough
      wanted = scene
      await sleep(120ms)
      if scene != wanted { continue }
      pictures = await workshop.run((edit it) => both_sides(edit it, wanted))
      if @painted == wanted {
        paint(pictures, wanted.lamp)
        @progress = :sharp
      }
    }
  }
}

fn paint(pictures: (Picture, Picture), lamp: Lamp) {
  paint_canvas("left", pictures.0, lamp)
  paint_canvas("right", pictures.1, lamp)
}

fn paint_canvas(id: Str, picture: Picture, lamp: Lamp) {
  canvas = document.get_element_by_id(id)?.as<HTMLCanvasElement>() else return
  pen = canvas.get_context("2d") else return
  middle = F64(canvas_width) / 2.0
  pen.clear_rect(0, 0, canvas_width, canvas_width)
  paint_coin(pen, picture, lamp, CanvasPlace { x: middle, y: middle, scale: pixels_per_unit })
}
