// Keeps a writer's text from acting as Markdown, or on a terminal.
import printf

pub fn escaped(text: Str) -> Text {
  var safe = ""
  for char in printf.replace_control_chars(text).chars {
    if char is '\\' | '`' | '*' | '_' | '[' | ']' | '<' | '>' | '&' | '~' { safe.push('\\') }
    safe.push_char(char)
  }

  safe
}

// Markdown would also drop # signs from the end of a heading.
pub fn escaped_heading(text: Str) -> Text {
  if text.strip_suffix("#") is some(rest) { "{escaped(rest)}\\#" } else { escaped(text) }
}
