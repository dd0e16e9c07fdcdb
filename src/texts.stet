// The forms in which people's words are compared and saved. Every comparison overlooks invisible
// characters, and spaces at the ends.
//
// - Use `trimmed` to tell whether two titles, or the words of two decisions, are exactly the same.
// - Use `appearance` to tell whether titles look alike, or a box's words are blank or
//   unchanged.
// - Use `folded` to search, as Find and --report do, and for the words of an event's name.
import unicode

// This overlooks nothing else.
pub fn trimmed(text: Str) -> Text { unicode.trim(visible(text)) }

// This also overlooks the spacing between words, but not capitals.
pub fn appearance(text: Str) -> Text { tidy(visible(text)) }

// This also overlooks capitals, curly apostrophes and how an accent is encoded, but not spacing.
pub fn folded(text: Str) -> Text { unicode.name_key(visible(text)).replace("’", "'") }

// Leaves out the characters that don't show, such as a byte-order mark or a soft hyphen.
pub fn visible(text: Str) -> Text {
  if text.is_ascii() { return text }
  unicode.split_where(text, char => unicode.is_default_ignorable(char)).join("")
}

// Puts the text on one line, with single spaces between its words. Typed words are saved in this
// form, since it keeps their invisible characters, which may hold an emoji together.
pub fn tidy(text: Str) -> Text { spaced_words(text).join(" ") }

pub fn spaced_words(text: Str) -> List<Str> {
  unicode.split_where(text, char => char.is_space()).filter(word => not word.is_empty())
}

test "each comparison overlooks just its own differences" {
  title = "Ìyá's Ferry"
  (other, matches) = each(
    (" Ìyá's Fer\u{ad}ry ", (true, true, true)),
    ("Ìyá's \u{a0}Ferry", (false, true, false)),
    ("ìya\u{301}’s FERRY", (false, false, true)),
    ("Iya's Ferry", (false, false, false)),
  )
  expect (trimmed(other) == trimmed(title)) == matches.0
  expect (appearance(other) == appearance(title)) == matches.1
  expect (folded(other) == folded(title)) == matches.2
}
