// The kinds of control that the panel is made of.

// A row of radio buttons, one for each of `options`.
pub view Choice<T: Equal + Owned + Copy>(
  name: HtmlName,
  options: [T],
  title: fn(T) -> Str,
  edit chosen: T,
) {
  <fieldset class="choice">
    <legend>{name}</legend>
    <div class="chips">
      for index, option in options key index {
        <label>
          <input type="radio" name={name} checked={option == @chosen} on.change={@chosen = option}/>
          {title(option)}
        </label>
      }
    </div>
  </fieldset>
}
