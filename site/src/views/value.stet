// What sets a coin apart as money: its name, its worth and its size.
import ../rules/denomination { Denomination, Name, Worth, read_worth }
import ../rules/verdicts { name_verdict, worth_verdict }
import ./controls { Dial }
import ./field { Field, most_characters }
import ./typing { typing }

pub view ValueChoices(edit coin: Denomination) {
  <NameField name={edit @coin.name}/>
  <WorthField worth={edit @coin.worth}/>
  <Dial
    id="size"
    label="Size"
    reading="{@coin.size} mm"
    low={12}
    high={45}
    setting={@coin.size}
    on.turn={@coin.size = value}
  />
  <p class="muted">"A coin of any size fills the stage, and the same words fit it."</p>
}

view NameField(edit name: Name) {
  live typed = typing(@name)
  live is_refused = @typed.text is some(text) and Name.of(text) is none

  fn enter(text: Str) {
    if Name.of(text) is some(accepted) { @name = accepted }
    @typed.hold(text, @name)
  }

  <Field
    id="name"
    note_id="name-note"
    label="Name"
    typed={@typed.text else @name}
    note={name_verdict(@is_refused, @name)}
    is_refused={@is_refused}
    dir="auto"
    spellcheck="false"
    maxlength={most_characters}
    on.enter={enter(value)}
  />
}

view WorthField(edit worth: Worth) {
  live typed = typing(@worth)
  live is_refused = @typed.text is some(text) and read_worth(text) is none

  // 2.5 is typed by way of 2, so a refusal puts back the worth from before she began.
  var before: Worth = @worth

  fn enter(text: Str) {
    if @typed.text is none { @before = @worth }
    @worth = read_worth(text) else @before
    @typed.hold(text, @worth)
  }

  <Field
    id="worth"
    note_id="worth-note"
    label="Worth"
    typed={@typed.text else "{@worth}"}
    note={worth_verdict(@is_refused, @worth)}
    is_refused={@is_refused}
    inputmode="numeric"
    on.enter={enter(value)}
    on.change={if not @is_refused { @typed.drop() }}
  />
}
