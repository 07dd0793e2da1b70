// The small pictures that choose a coin.
import browser
import worker
import ../picture/pose { Lamp, Pose }
import ../rules/coinage { Coinage }
import ../rules/design { Design }
import ../rules/label { title_of }
import ../rules/sizing { largest_size }
import ../workshop { Workshop }

const grid_size = 128

pub view Tray(coinage: Coinage, chosen: Int, on.choose: Int) {
  <section class="tray" aria-label="Coinage">
    <div class="chips" role="radiogroup" aria-label="Coins">
      for index in coinage.order() {
        <label>
          <input type="radio" name="Coin" checked={index == chosen} on.change={on.choose(index)}/>
          <SmallPicture design={coinage.design(index)}/>
          <bdi>{title_of(coinage.coins[index])}</bdi>
        </label>
      }
    </div>
  </section>
}

// This shows the reverse, since every coin has the same head.
view SmallPicture(design: Design) {
  // So a change to the ruler doesn't have all six struck again.
  live headless = Design { ..design, portrait: Design {}.portrait, obverse_words: "" }

  fn keep_painted(canvas: HTMLCanvasElement) {
    pen = canvas.get_context("2d") else return
    loop {
      wanted = @headless
      pixels = await worker.run(() => reverse_of(wanted)) else return
      pen.put_image_data(ImageData(Uint8ClampedArray(pixels), grid_size), 0, 0)
      await until @headless != wanted
    }
  }

  <span class="bed">
    <canvas
      width={grid_size}
      height={grid_size}
      style.width="{100.0 * F64(design.size) / F64(largest_size)}%"
      aria-hidden="true"
      on.mount={await keep_painted(element)}
    ></canvas>
  </span>
}

fn reverse_of(design: Design) -> List<u8> {
  Workshop(grid_size, design).picture(Pose {}.turned_over(), Lamp {}).pixels
}
