// What a terminal sends for the keys that tests press.

pub const up = "\x1b[A"
pub const down = "\x1b[B"
pub const home = "\x1b[H"
pub const end = "\x1b[F"
pub const shift_tab = "\x1b[Z"
pub const escape = "\x1b"
pub const backspace = "\x7f"
pub const ctrl_c = "\x03"

// In a field, Ctrl-A goes to the start, Ctrl-U deletes all that's before the cursor, and Ctrl-W
// deletes a word.
pub const ctrl_a = "\x01"
pub const ctrl_u = "\x15"
pub const ctrl_w = "\x17"

// A paste costs one frame, where typing costs one for each key.
pub fn pasted(text: Str) -> Text { "\x1b[200~{text}\x1b[201~" }
