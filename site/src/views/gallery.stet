// The emblems, to be chosen by their pictures.
import browser
import worker
import ../picture/pose { Lamp, Pose }
import ../rules/design { Design }
import ../rules/emblem { Emblem }
import ../workshop { Workshop }

// A sample is the middle of a small coin, without its rim. It has a pixel for each cell.
const grid_size = 200
const sample_width = 132

// The pixels of each emblem's coin, which are made the first time that the gallery is shown.
var samples = List<List<u8>>()

fn strike_samples() -> List<List<u8>> {
  plain = Design { surround: :open, obverse_words: "", reverse_words: "" }
  var workshop = Workshop(grid_size, plain), struck = List<List<u8>>()
  for emblem in Emblem.all {
    workshop.make(Design { ..plain, emblem })
    struck.push(workshop.picture(Pose { turn: 174, lean: -4 }, Lamp {}).pixels)
  }

  struck
}

fn paint_sample(canvas: HTMLCanvasElement, emblem: Emblem) {
  await until not @samples.is_empty()
  pen = canvas.get_context("2d") else return
  corner = (sample_width - grid_size) / 2
  pen.put_image_data(ImageData(Uint8ClampedArray(@samples[Int(emblem)]), grid_size), corner, corner)
}

pub view Gallery(edit chosen: Emblem) {
  task load_samples {
    if @samples.is_empty() {
      @samples = await worker.run(() => strike_samples()) else return
    }
  }

  <fieldset class="choice">
    <legend>"Emblem"</legend>
    <div class="chips gallery">
      for emblem in Emblem.all {
        <label>
          <input
            type="radio"
            name="Emblem"
            checked={emblem == @chosen}
            on.change={@chosen = emblem}
          />
          <canvas
            width={sample_width}
            height={sample_width}
            aria-hidden="true"
            on.mount={await paint_sample(element, emblem)}
          ></canvas>
          {emblem.title}
        </label>
      }
    </div>
  </fieldset>
}
