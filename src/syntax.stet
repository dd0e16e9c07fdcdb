// What each line of a world's file is:
//
//     # Salt Water, by Ngozi Eze
//     // A note, which the program ignores.
//     [canon] The Great Flood is in 2071
//     Adaeze is born twenty to thirty years before the Great Flood
import unicode
import ./claims { Status }
import ./texts { trimmed, visible }

pub type Line =
  | blank_or_note
  | heading(title: Text)
  | claim(status: Status, wording: Str)
  | malformed(reason: Text)

pub fn read_line(line: Str) -> Line {
  content = trimmed(line)
  if content.is_empty() or content.starts_with("//") { return :blank_or_note }
  if title_of(content) is some(title) { return :heading(title) }
  if content.starts_with("#") {
    return :malformed("put a space after the # for a heading, or [waiting] in front for a claim")
  }

  (status, wording) = split_mark(line)
    else return :malformed("a mark has to be [canon], [legend], [rejected] or [waiting]")
  :claim(status, wording)
}

// A heading has a space, or the line's end, after its # signs.
fn title_of(line: Str) -> Str? {
  (signs, title) = unicode.split_prefix_where(line, char => not char.is_space())
  if signs.starts_with("#") and signs.trim_chars("#").is_empty() {
    unicode.trim(title)
  } else {
    none
  }
}

// A claim that has no mark is waiting. Its words are saved again, so they keep any invisible
// characters, which may hold an emoji together.
fn split_mark(line: Str) -> (Status, Str)? {
  (_, content) =
    unicode.split_prefix_where(line, char => char.is_space() or unicode.is_default_ignorable(char))
  inside = content.strip_prefix("[") else return (:waiting, unicode.trim(content))
  (mark, rest) = inside.cut(']')
  (try Status.from_name(visible(mark).lower_ascii()), unicode.trim(try rest))
}

pub fn marked(status: Status, wording: Str) -> Text { "[{status.name}] {wording}" }

pub fn heading(title: Str) -> Text { "# {title}" }
