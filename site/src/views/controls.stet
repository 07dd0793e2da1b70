// The kinds of control that the panel is made of.

// A row of radio buttons, one for each of `options`.
pub view Choice<T: Equal + Owned + Copy>(
  name: HtmlName,
  options: [T],
  title: fn(T) -> Str,
  edit chosen: T,
) {
  <fieldset class="choice">
    <legend>{name}</legend>
    <div class="chips">
      for index, option in options key index {
        <label>
          <input type="radio" name={name} checked={option == @chosen} on.change={@chosen = option}/>
          {title(option)}
        </label>
      }
    </div>
  </fieldset>
}

// A slider, with what its value comes to in words.
pub view Dial(
  id: HtmlName,
  label: Str,
  reading: Str,
  low: Int,
  high: Int,
  step: Int = 1,
  setting: Int,
  on.turn: Int,
) {
  <div class="dial">
    <label for={id}>{label}</label>
    <output for={id} aria-hidden="true">{reading}</output>
    <input
      id={id}
      type="range"
      min={low}
      max={high}
      step={step}
      aria-valuetext={reading}
      value={setting}
      on.input={on.turn(value)}
    />
  </div>
}
