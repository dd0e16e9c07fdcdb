// Puts another name in a sentence, and leaves the rest of it as its writer typed it.
part of sentence

// Which of a sentence's two names is meant.
pub type Role = event | anchor

// Reads a name that's typed by itself.
pub fn parse_name(spelling: Str) -> Name { read_name(split_words(visible(spelling))) }

// The name as this sentence writes it, with its quotes and any "the" in front.
pub fn spelling_in(wording: Str, role: Role) -> Text {
  (start, end) = find_name(wording, role)
  wording[start..end]
}

// Returns the sentence with this spelling in place of one of its names. It fails unless that then
// says the same of the new name as it did of the old.
pub fn respelled(wording: Str, role: Role, spelling: Str) -> Text {
  name = parse_name(spelling)
  (start, end) = find_name(wording, role)
  changed = spaced_apart(spaced_apart(wording[..start], spelling), wording[end..])

  // A name can run into the relation, as "Pier twenty" does before "five years after".
  (before, after) = (parse(wording), parse(changed))
  keys = match role {
    :event => (name.key, before.anchor?.key)
    :anchor => (before.event.key, some(name.key))
  }

  if (after.event.key, after.anchor?.key) != keys or after.gap != before.gap {
    fail Problem.unclear(name.text)
  }

  changed
}

// Joins two texts, with a space if their words would otherwise run together. That happens where
// only a quotation mark parted the old name from its neighbor.
fn spaced_apart(left: Str, right: Str) -> Text {
  are_touching = visible(left).chars.last() is some(last)
    and visible(right).chars.first() is some(next)
    and not (last.is_space()
      or is_quote(last)
      or next.is_space()
      or is_quote(next)
      or is_stop(next))
  if are_touching { "{left} {right}" } else { "{left}{right}" }
}

fn is_quote(char: Char) -> Bool { char is '"' | '“' | '”' }

// Where a name starts and ends in the wording, along with any invisible characters that touch it.
fn find_name(wording: Str, role: Role) -> (Size, Size) {
  (plain, offsets) = plain_with_offsets(wording)
  words = split_words(plain)
  (relation_at, relation) = find_relation(words) else fail Problem.no_relation
  (first, last) = match role {
    :event => (0, last_of_name(words[..relation_at]))
    :anchor => (relation.anchor_at, relation.anchor_at + last_of_name(words[relation.anchor_at..]))
  }

  var start = 0, end = 0
  for index, word in words[..=last] {
    (word_start, word_end) = find_word(plain, end, word)
    if index == first { start = word_start }
    end = word_end
  }

  before = unicode.split_suffix_where(
    wording[..offsets[start]],
    char => unicode.is_default_ignorable(char),
  )
  (before.0.size, offsets[end])
}

// Where the next word starts and ends, with its quotes but without a stop that follows it.
fn find_word(plain: Str, from: Size, word: Word) -> (Size, Size) {
  if word.term.is_empty() {
    open = from + plain[from..].find_or_end('"')
    return (open, open + plain[open + 1..].find_or_end('"') + 2)
  }

  start = from + (plain[from..].find_bytes(word.text) else panic("the word came from this text"))
  (start, start + word.term.size)
}

// The wording as the grammar sees it, with straight quotes and nothing invisible. `offsets` has the
// place in the wording of each of its bytes, and of its end.
fn plain_with_offsets(wording: Str) -> (Text, List<Size>) {
  var plain = "", offsets = List<Size>()
  for (at, char) in unicode.char_indices(wording) {
    if unicode.is_default_ignorable(char) { continue }
    plain.push_char(if is_quote(char) { '"' } else { char })
    offsets.grow_to(plain.size, at)
  }

  offsets.push(wording.size)
  (plain, offsets)
}
