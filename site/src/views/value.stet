// What sets a coin apart as money: its name, its worth and its size.
import ../rules/denomination { Denomination, Name, Worth, read_worth }
import ../rules/verdicts { name_verdict, worth_verdict }
import ./controls { Dial }
import ./field { Field, most_characters }

pub view ValueChoices(edit coin: Denomination) {
  <NameField name={edit @coin.name}/>
  <WorthField worth={edit @coin.worth}/>
  <Dial
    id="size"
    label="Size"
    reading="{@coin.size} mm"
    low={12}
    high={45}
    setting={@coin.size}
    on.turn={@coin.size = value}
  />
  <p class="muted">"A coin of any size fills the stage, and the same words fit it."</p>
}

view NameField(edit name: Name) {
  var refused: Text? = none

  task follow_undo {
    restart on @name

    @refused = none
  }

  fn enter(text: Str) {
    if Name.of(text) is some(accepted) {
      @name = accepted
      @refused = none
    } else {
      @refused = text
    }
  }

  <Field
    id="name"
    note_id="name-note"
    label="Name"
    typed={@refused else @name}
    note={name_verdict(@refused is not none, @name)}
    is_refused={@refused is not none}
    dir="auto"
    spellcheck="false"
    maxlength={most_characters}
    on.enter={enter(value)}
  />
}

// 2.5 is typed by way of 2, so a refusal puts back the worth from `before` she began.
data Typing { text: Text, before: Worth }

fn Typing.worth(self) -> Worth { read_worth(@text) else @before }

view WorthField(edit worth: Worth) {
  var typing: Typing? = none
  live is_refused = @typing is some(entry) and read_worth(entry.text) is none

  task follow_undo {
    restart on @worth

    if @typing?.worth() != @worth { @typing = none }
  }

  fn enter(text: Str) {
    entry = Typing { text, before: @typing?.before else @worth }
    @typing = entry
    @worth = entry.worth()
  }

  <Field
    id="worth"
    note_id="worth-note"
    label="Worth"
    typed={@typing?.text else "{@worth}"}
    note={worth_verdict(@is_refused, @worth)}
    is_refused={@is_refused}
    inputmode="numeric"
    on.enter={enter(value)}
    on.change={if not @is_refused { @typing = none }}
  />
}
