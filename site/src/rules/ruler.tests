test "words that can't be struck are refused while the head keeps its own, until they're mended" {
  words = each("REX Ж", "W".repeat(60))
  var ruler = Ruler { obverse_words: "REX" }
  ruler.inscribe(words)
  expect ruler == Ruler { obverse_words: "REX", refused_obverse_words: words }

  mended = each("REX", " Regina ", "")
  ruler.inscribe(mended)
  expect ruler == Ruler { obverse_words: mended }
}
