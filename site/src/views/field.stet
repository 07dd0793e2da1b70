// A field to type in, with a note under it. What's refused stays in the field, and is marked.

// Refused words are saved, so a stray paste is cut off here. That's still far too long to fit.
pub const most_characters = 1000

// `children` go beside the note.
pub view Field(
  id: HtmlName,
  note_id: HtmlName,
  label: Str,
  typed: Str,
  note: Str,
  is_refused: Bool,
  children: view(),
  on.enter: Text,
  ...input,
) {
  <div class="field">
    <label for={id}>{label}</label>
    <input
      id={id}
      autocomplete="off"
      aria-invalid={is_refused}
      aria-describedby={note_id}
      value={typed}
      on.input={on.enter(value)}
      ...
    />
    <div class="beneath">
      <p id={note_id} role="status" class.danger={is_refused}>{note}</p>
      children()
    </div>
  </div>
}
