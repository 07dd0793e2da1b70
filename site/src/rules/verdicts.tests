test "a character is shown if it can be seen, and called unseen only if it can't" {
  for seen in ["Ⅳ", "½", "²", "Ж", "😀"] {
    expect words_verdict(seen, "") == "The mint has no punch for “{seen}”. The rim stays blank."
  }

  expect words_verdict("Q\u{301}", "").contains("“◌\u{301}”")
  for unseen in "\t\u{a0}\u{ad}\u{200b}\u{202e}\u{3164}\u{fe0f}".chars {
    expect words_verdict("{unseen}", "").contains("the unseen character U+")
  }
}
