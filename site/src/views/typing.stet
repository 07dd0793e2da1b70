// What she has typed for a name or a worth, which the coin may have refused. Unlike refused words,
// that's no part of the coinage, so Undo can't put it right. It has to be dropped in two cases.
//
// - The same coin gets another name or worth, by Undo or Redo. The helper here sees that, and drops
//   just that field's text.
// - Another coin is chosen. It may have the same name and worth, so the helper can't tell. For
//   that, app.stet keys the panel by `Desk.chosen_key`, which starts both fields afresh.

// `kept` is what the coin has.
pub helper typing<T: Equal + Copy + Owned>(kept: T) {
  pub var text: Text? = none

  // What the coin was left with when that was typed.
  var left: T? = none

  task follow_undo {
    restart on kept

    if @left != kept { drop() }
  }

  pub fn hold(text: Str, left: T) { (@text, @left) = (text, left) }

  pub fn drop() { @text = none }
}
