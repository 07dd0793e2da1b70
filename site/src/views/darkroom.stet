// The dialog in which the photograph is developed and saved.
import browser
import unicode
import worker
import widgets/dialog
import widgets/toasts
import ../picture/photograph { print_photograph }
import ../picture/plate { Plate, print_plate }
import ../picture/print { Backdrop, Negative }
import ../rules/coinage { Coinage }
import ../rules/label { Label }
import ../scene { Scene, expose, expose_plate }
import ./controls { Choice }

var backdrop = Backdrop.velvet

table Subject | title: Str      | description: Str           | file_word: Str {
  coin        | "This coin"     | "Both sides of the coin"   | "coin"
  coinage     | "Whole coinage" | "Both sides of every coin" | "coinage"
}

type Film = coin(Negative) | coinage(Plate)

// `scene` and `label` are the chosen coin's.
pub view Darkroom(coinage: Coinage, scene: Scene, label: Label, on.close) {
  var subject = Subject.coin

  // What the canvas shows.
  var printed: Subject? = none
  live is_developed = @printed == @subject
  var problem: Text? = none

  task develop {
    restart on @subject

    (asked, coins, taken, labeled) = (@subject, coinage, scene, label)
    @printed = none
    @problem = none
    film = await worker.run(() => match asked {
      :coin => Film.coin(expose(taken, labeled, photograph.grid_size))
      :coinage => Film.coinage(expose_plate(coins, taken.lamp))
    }) else {
      @problem = "The photograph couldn't be developed. Try reloading the page."
      return
    }

    loop {
      wanted = @backdrop
      pen = find_canvas()?.get_context("2d") else return
      match film {
        :coin(negative) => print_photograph(pen, negative, wanted)
        :coinage(plate) => print_plate(pen, plate, wanted)
      }

      @printed = asked
      await until @backdrop != wanted
    }
  }

  <dialog.Dialog class="darkroom" aria-label="Collector's photograph" on.close={on.close()}>
    <div class="print">
      <canvas
        key={@subject}
        id="photograph"
        width={print.width}
        height={print.height}
        role="img"
        aria-label={@subject.description}
      ></canvas>
      if not @is_developed and @problem is none { <p>"Developing…"</p> }
    </div>
    if @problem is some(problem) { <p class="danger" role="alert">{problem}</p> }
    <div class="beneath">
      if coinage.coins.size > 1 {
        <Choice name="Subject" options={Subject.all} title={it => it.title} chosen={edit @subject}/>
      }
      <Choice
        name="Backdrop"
        options={Backdrop.all}
        title={it => it.title}
        chosen={edit @backdrop}
      />
      <div class="row">
        <button class="ghost" on.click={on.close()}>"Close"</button>
        <button
          class="primary"
          disabled={not @is_developed}
          aria-busy={save.running}
          on.click={save(file_name(@subject, scene.design.obverse_words))}
        >
          "Save as PNG"
        </button>
      </div>
    </div>
  </dialog.Dialog>
}

// This isn't the dialog's own action, so the file is still saved if that's closed meanwhile.
action save(name: Text) {
  skip if running

  canvas = find_canvas() else return
  png = await canvas.blob("image/png") else {
    toasts.show("This browser wouldn't make the file.", kind: :error)
    return
  }

  Files.download(Files.from_bytes(name, "image/png", (await png.array_buffer()).list()))
}

fn find_canvas() -> HTMLCanvasElement? {
  document.get_element_by_id("photograph")?.as<HTMLCanvasElement>()
}

// The file is named for the first few words round the head.
fn file_name(subject: Subject, inscription: Str) -> Text {
  lowered = unicode.lower(inscription)
  words = unicode
    .split_where(lowered, letter => not unicode.is_word_char(letter))
    .filter(word => not word.is_empty())
  ([subject.file_word] + words[..min(words.size, 3)]).join("-") + ".png"
}

expect file_name(:coin, "✠ ÉOWYN II · QUEEN OF ROHAN") == "coin-éowyn-ii-queen.png"
expect file_name(:coin, "") == "coin.png"
