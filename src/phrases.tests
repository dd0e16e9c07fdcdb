import ./sentence

// Reads the words back as a writer's sentence. Three forms are only ever shown, and are first put
// into ones that can be written.
fn read_back(words: Str) -> Span {
  if words == "any time before or after" { return Span {} }
  if words.strip_prefix("no earlier than ") is some(rest) {
    return Span { least: read_back(rest).least }
  }

  if words.strip_prefix("no later than ") is some(rest) {
    return Span { most: read_back(rest).most }
  }

  if words.cut_text(" before to ") is (first, some(last)) {
    return Span { least: read_back("{first} before").least, most: read_back(last).most }
  }

  sentence.parse("war {words} flood").gap
}

test "the words for a gap mean that gap" {
  ends: List<Years?> = [none, -12, -2, -1, 0, 1, 2, 12]
  (least, most) = (each(ends), each(ends))
  if least is some(low) and most is some(high) and low > high { return }

  span = Span { least, most }
  expect read_back(gap(span)) == span
}
