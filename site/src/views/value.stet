// What sets a coin apart as money: its name, its worth and its size.
import ../rules/denomination { Denomination, Name, Worth, read_worth }
import ../rules/verdicts { name_verdict, worth_verdict }
import ./controls { Dial }
import ./wording { most_characters }

pub view ValueChoices(edit coin: Denomination) {
  <NameField name={edit @coin.name}/>
  <WorthField worth={edit @coin.worth}/>
  <Dial
    id="size"
    label="Size"
    reading="{@coin.size} mm"
    low={12}
    high={45}
    setting={@coin.size}
    on.turn={@coin.size = value}
  />
  <p class="muted">"A coin of any size fills the stage, and the same words fit it."</p>
}

view NameField(edit name: Name) {
  var refused: Text? = none

  task follow_undo {
    restart on @name

    @refused = none
  }

  fn enter(text: Str) {
    if Name.of(text) is some(accepted) {
      @name = accepted
      @refused = none
    } else {
      @refused = text
    }
  }

  <div class="field">
    <label for="name">"Name"</label>
    <input
      id="name"
      dir="auto"
      autocomplete="off"
      spellcheck="false"
      maxlength={most_characters}
      aria-invalid={@refused is not none}
      aria-describedby="name-note"
      value={@refused else @name}
      on.input={enter(value)}
    />
    <p id="name-note" role="status" class.danger={@refused is not none}>
      {name_verdict(@refused is not none, @name)}
    </p>
  </div>
}

// 2.5 is typed by way of 2, so a refusal puts back the worth from `before` she began.
data Typing { text: Text, before: Worth }

fn Typing.worth(self) -> Worth { read_worth(@text) else @before }

view WorthField(edit worth: Worth) {
  var typing: Typing? = none
  live is_refused = @typing is some(entry) and read_worth(entry.text) is none

  task follow_undo {
    restart on @worth

    if @typing?.worth() != @worth { @typing = none }
  }

  fn enter(text: Str) {
    entry = Typing { text, before: @typing?.before else @worth }
    @typing = entry
    @worth = entry.worth()
  }

  <div class="field">
    <label for="worth">"Worth"</label>
    <input
      id="worth"
      inputmode="numeric"
      autocomplete="off"
      aria-invalid={@is_refused}
      aria-describedby="worth-note"
      value={@typing?.text else "{@worth}"}
      on.input={enter(value)}
      on.change={if not @is_refused { @typing = none }}
    />
    <p id="worth-note" role="status" class.danger={@is_refused}>
      {worth_verdict(@is_refused, @worth)}
    </p>
  </div>
}
