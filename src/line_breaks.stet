// Text comes from many programs, which end their lines in different ways.

// CR LF is one break, so it comes before CR.
const other_breaks = ["\r\n", "\r", "\x0b", "\x0c", "\u{85}", "\u{2028}", "\u{2029}"]

// Returns the text with LF for each of its line breaks.
pub fn with_lf(text: Str) -> Text {
  var plain = copy text
  for other in other_breaks { plain = plain.replace(other, "\n") }
  plain
}

// Returns the text with a space for each of its line breaks.
pub fn on_one_line(text: Str) -> Text { with_lf(text).replace("\n", " ") }
