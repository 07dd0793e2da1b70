// The small pictures that choose a coin, and the buttons that add and remove one.
import browser
import icons { Icon }
import worker
import ../picture/pose { Lamp, Pose }
import ../rules/coinage { most_coins }
import ../rules/design { Design }
import ../rules/desk { Desk }
import ../rules/label { title_of }
import ../rules/sizing { largest_size }
import ../workshop { Workshop }

const grid_size = 128

// A browser counts the clicks of a double click, but not always the taps of a double tap.
const double_tap_milliseconds = 500.0

pub view Tray(edit desk: Desk) {
  var last_press = -F64.infinity()
  live coinage = @desk.coinage

  // A button that has reached its limit is disabled, so it passes the focus to the chosen coin.
  fn add() {
    @desk.add_coin()
    if @coinage.coins.size == most_coins { Window.focus("chosen-coin") }
  }

  // Removing a coin chooses another, which the rest of a double click mustn't take too.
  fn remove(click: PointerEvent) {
    since_last = click.time_stamp - replace(edit @last_press, click.time_stamp)
    if click.click_count > 1 or (click.touch and since_last < double_tap_milliseconds) { return }
    @desk.remove_coin()
    if @coinage.coins.size == 1 { Window.focus("chosen-coin") }
  }

  <section class="tray" aria-label="Coinage">
    <div class="chips" role="radiogroup" aria-label="Coins">
      for index in @coinage.order() {
        <label>
          <input
            id={if index == @desk.chosen { "chosen-coin" } else { none }}
            type="radio"
            name="Coin"
            checked={index == @desk.chosen}
            on.change={@desk.choose(index)}
          />
          <SmallPicture design={@coinage.design(index)}/>
          <bdi>{title_of(@coinage.coins[index])}</bdi>
        </label>
      }
    </div>
    <div class="buttons">
      <button class="small" disabled={@coinage.coins.size == most_coins} on.click={add()}>
        <Icon name={icons.plus}/>"Add a coin"
      </button>
      <button class="small" disabled={@coinage.coins.size == 1} on.click={remove(event)}>
        <Icon name={icons.minus}/>"Remove"
      </button>
    </div>
  </section>
}

// This shows the reverse, since every coin has the same head.
view SmallPicture(design: Design) {
  // So a change to the ruler doesn't have all six struck again.
  live headless = Design { ..design, portrait: Design {}.portrait, obverse_words: "" }

  fn keep_painted(canvas: HTMLCanvasElement) {
    pen = canvas.get_context("2d") else return
    loop {
      wanted = @headless
      pixels = await worker.run(() => reverse_of(wanted)) else return
      pen.put_image_data(ImageData(Uint8ClampedArray(pixels), grid_size), 0, 0)
      await until @headless != wanted
    }
  }

  <span class="bed">
    <canvas
      width={grid_size}
      height={grid_size}
      style.width="{100.0 * F64(design.size) / F64(largest_size)}%"
      aria-hidden="true"
      on.mount={await keep_painted(element)}
    ></canvas>
  </span>
}

fn reverse_of(design: Design) -> List<u8> {
  Workshop(grid_size, design).picture(Pose {}.turned_over(), Lamp {}).pixels
}
