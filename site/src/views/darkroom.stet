// The dialog in which the photograph is developed and saved.
import browser
import unicode
import worker
import widgets/dialog
import widgets/toasts
import ../picture/print { Backdrop }
import ../rules/label { Label }
import ../scene { Scene, expose }
import ./controls { Choice }

var backdrop = Backdrop.velvet

pub view Darkroom(scene: Scene, label: Label, on.close) {
  var is_developed = false
  var problem: Text? = none

  task develop {
    (taken, labeled) = (scene, label)
    negative = await worker.run(() => expose(taken, labeled)) else {
      @problem = "The photograph couldn't be developed. Try reloading the page."
      return
    }

    loop {
      wanted = @backdrop
      pen = photograph()?.get_context("2d") else return
      print.print(pen, negative, wanted)
      @is_developed = true
      await until @backdrop != wanted
    }
  }

  <dialog.Dialog class="darkroom" aria-label="Collector's photograph" on.close={on.close()}>
    <div class="print">
      <canvas
        id="photograph"
        width={print.width}
        height={print.height}
        role="img"
        aria-label="Both sides of the coin"
      ></canvas>
      if not @is_developed and @problem is none { <p>"Developing…"</p> }
    </div>
    if @problem is some(problem) { <p class="danger" role="alert">{problem}</p> }
    <div class="beneath">
      <Choice
        name="Backdrop"
        options={Backdrop.all}
        title={it => it.title}
        chosen={edit @backdrop}
      />
      <div class="row">
        <button class="ghost" on.click={on.close()}>"Close"</button>
        <button
          class="primary"
          disabled={not @is_developed}
          aria-busy={save.running}
          on.click={save(file_name(scene.design.obverse_words))}
        >
          "Save as PNG"
        </button>
      </div>
    </div>
  </dialog.Dialog>
}

// This isn't the dialog's own action, so the file is still saved if that's closed meanwhile.
action save(name: Text) {
  skip if running

  canvas = photograph() else return
  png = await canvas.blob("image/png") else {
    toasts.show("This browser wouldn't make the file.", kind: :error)
    return
  }

  Files.download(Files.from_bytes(name, "image/png", (await png.array_buffer()).list()))
}

fn photograph() -> HTMLCanvasElement? {
  document.get_element_by_id("photograph")?.as<HTMLCanvasElement>()
}

// The file is named for the first few words round the head.
fn file_name(inscription: Str) -> Text {
  lowered = unicode.lower(inscription)
  words = unicode
    .split_where(lowered, letter => not unicode.is_word_char(letter))
    .filter(word => not word.is_empty())
  (["coin"] + words[..min(words.size, 3)]).join("-") + ".png"
}

expect file_name("✠ ÉOWYN II · QUEEN OF ROHAN") == "coin-éowyn-ii-queen.png"
expect file_name("") == "coin.png"
