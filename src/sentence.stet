// Reads a claim as a writer words it, such as "Adaeze is born twenty to thirty years before the
// flood". A sentence is an event's name, a relation, and perhaps another event's name.
//
// Names are free text, so words that aren't understood could pass for part of one, and change the
// claim's meaning unseen. Where that's likely, the sentence is refused.
part misreadings, respelling

import unicode
import ./claims { Span, Years }
import ./texts { folded, spaced_words, tidy, visible }

// Two names with the same key are the same event.
pub data Name { text: Text, key: Text }

// Says that `event` is `gap` years after `anchor`, or after year 0 if there's no anchor.
pub data Sentence { event: Name, anchor: Name?, gap: Span }

pub type Problem =
  | no_relation
  | no_name
  | open_quote
  | too_large
  | short_year
  | same_event
  | run_on
  | unclear(Text)

pub fn Problem.message(self) -> Text {
  match self {
    :no_relation => `it doesn't say when, as in "in 2071" or "20 to 30 years before the flood"`
    :no_name => "an event's name is missing"
    :open_quote => "a quotation mark isn't closed"
    :too_large => "a number is too large"
    :short_year => `write the years in full, as in "between 2080 and 2090" or "in the 2070s"`
    :same_event => "it dates an event by itself"
    :run_on =>
      "a heading or a note needs a line of its own. If it's part of a name, put that in quotes"
    :unclear(name) => "can't make out \"{name}\". If that's an event's name, put it in quotes"
  }
}

pub fn parse(wording: Str) -> Sentence {
  words = split_words(visible(wording))
  if words.any(word => is_too_large(word.term)) { fail Problem.too_large }

  (start, relation) = find_relation(words) else fail Problem.no_relation
  if relation.has_short_year { fail Problem.short_year }

  // What comes before a stop isn't part of the relation, as in "turns twenty, five years after".
  for at in start..min(relation.anchor_at, words.size - 1) {
    if words[at].has_stop { fail Problem.unclear(read_name(words[..=at]).text) }
  }

  event = read_name(words[..start])

  // Capitals say nothing in a sentence that has them throughout.
  heeds_capitals = words[start..relation.anchor_at].all(word => word.text.starts_with(word.term))
  event_terms = terms_of(words[..start], heeds_capitals, starts_sentence: true)
  if is_unclear(event_terms)
      or is_left_dangling(event_terms, words[start].term)
      or find_relation(words[..start]) is not none {
    fail Problem.unclear(event.text)
  }

  anchor_words = words[relation.anchor_at..]
  if anchor_words.is_empty() { return Sentence { event, anchor: none, gap: relation.gap } }

  anchor = read_name(anchor_words)
  anchor_terms = terms_of(anchor_words, heeds_capitals, starts_sentence: false)
  if is_unclear(anchor_terms)
      or has_afterthought(anchor_terms)
      or find_relation(anchor_words) is not none {
    fail Problem.unclear(anchor.text)
  }

  if anchor.key == event.key { fail Problem.same_event }
  Sentence { event, anchor, gap: relation.gap }
}

// Words

// `term` is what the grammar sees. It's empty for a phrase in quotes, which counts as one word.
// `has_stop` means that punctuation such as a comma follows it.
data Word { text: Text, term: Text, has_stop: Bool = false }

fn split_words(wording: Str) -> List<Word> {
  parts = split_at_quotes(wording)
  if parts.size % 2 == 0 { fail Problem.open_quote }

  var words = List<Word>()
  for index, part in parts {
    if index % 2 == 1 {
      words.push(Word { text: tidy(part), term: "" })
      continue
    }

    for text in spaced_words(part) {
      if starts_heading(text) or text.contains("//") { fail Problem.run_on }

      term = without_punctuation(text).lower_ascii()
      if not term.is_empty() { words.push(Word { text, term }) }
      if term.size < text.size and not words.is_empty() { words[words.size - 1].has_stop = true }
    }
  }

  words
}

// Every second part is in quotes.
fn split_at_quotes(wording: Str) -> List<Text> {
  wording.replace("“", `"`).replace("”", `"`).split('"').map(part => copy part)
}

// Finds the start of a heading, as when a story is appended to a file that has no last newline.
// "#5" and "#EndSARS" are only names.
fn starts_heading(word: Str) -> Bool { word == "#" or word.trim_prefix("#").has('#') }

// Whether a heading may have run into this sentence, whatever else is wrong with it.
pub fn may_hide_heading(wording: Str) -> Bool {
  parts = split_at_quotes(visible(wording))

  // With a quotation mark left open, there's no telling which parts are in quotes.
  are_quotes_closed = parts.size % 2 == 1
  for index, part in parts {
    if are_quotes_closed and index % 2 == 1 { continue }
    if spaced_words(part).any(word => starts_heading(word)) { return true }
  }

  false
}

fn without_punctuation(word: Str) -> Str {
  unicode.split_suffix_where(word, char => is_stop(char)).0
}

fn is_stop(char: Char) -> Bool { char is '.' | ',' | ';' | '!' }

fn is_too_large(term: Str) -> Bool {
  digits = term.trim_prefix("-")
  not digits.is_empty() and digits.bytes.all(byte => byte.is_digit()) and term.to_int() is none
}

// Names

// These can be left out of a name without making it another event.
const fillers = ["the", "is", "was"]

// An "is" or a "was" that follows a name isn't part of it.
fn last_of_name(words: [Word]) -> Size {
  words.find_last_where(word => not fillers.has(word.term)) else fail Problem.no_name
}

fn read_name(words: [Word]) -> Name {
  last = last_of_name(words)
  joined = words[..=last].map(word => word.text).join(" ")
  text = if words[last].term.is_empty() { joined[..] } else { without_punctuation(joined) }
  key = key_of(text)
  if key.is_empty() { fail Problem.no_name }

  // A date that wasn't understood mustn't become an event.
  is_date = starts_with_digit(words[0].term)
    or (last == 1 and words[0].term == "the" and starts_with_digit(words[1].term))
  if is_date { fail Problem.unclear(text) }
  Name { text, key }
}

fn starts_with_digit(term: Str) -> Bool {
  term.trim_prefix("-").get(0) is some(byte) and byte.is_digit()
}

fn key_of(name: Str) -> Text {
  plain = folded(name)
  terms = spaced_words(plain).map(word => without_punctuation(word))
  terms.filter(term => not term.is_empty() and not fillers.has(term)).join(" ")
}

// Relations

// `anchor_at` is where the anchor's name begins. It's the end of the words if the claim is a date.
data Relation { gap: Span, anchor_at: Size, has_short_year: Bool = false }

// Returns the first relation, and where it begins.
fn find_relation(words: [Word]) -> (Size, Relation)? {
  for start in 0..words.size {
    if relation_at(words, start) is some(relation) { return (start, relation) }
  }

  none
}

fn relation_at(words: [Word], start: Size) -> Relation? {
  var dated = Reader { words, at: start }
  if dated.date() is some(years) and dated.is_done() {
    return Relation {
      gap: years,
      anchor_at: words.size,
      has_short_year: has_short_year(words[start..]),
    }
  }

  var reader = Reader { words, at: start }
  gap = try reader.offset()
  if reader.is_done() { return none }

  anchor_at = reader.at
  if reader.year() is some(year) and reader.is_done() {
    years = Span { least: gap.least.map(n => year + n), most: gap.most.map(n => year + n) }
    return Relation { gap: years, anchor_at: words.size }
  }

  Relation { gap, anchor_at }
}

// Whether a date seems to leave out a century, as "in the 70s" and "between 2080 and 90" do.
fn has_short_year(date: [Word]) -> Bool {
  last = date[date.size - 1].term
  if digit_count(last) > 2 { return false }

  is_decade = last.ends_with("s")
  is_decade or (not last.starts_with("-") and date.any(word => digit_count(word.term) >= 4))
}

fn digit_count(term: Str) -> Int { term.bytes.count(byte => byte.is_digit()) }

type Reader { words: [Word], at: Size }

fn Reader.is_done(self) -> Bool { @at == @words.size }

// Moves past this phrase, if it comes next.
fn Reader.skip(edit self, phrase: Str) -> Bool {
  var at = @at
  for term in phrase.words() {
    if not (at < @words.size and @words[at].term == term) { return false }
    at += 1
  }

  @at = at
  true
}

// Reads "in 2071", "in the 2070s" or "between 2060 and 2070".
fn Reader.date(edit self) -> Span? {
  if @skip("between") {
    first = try @year()
    if not @skip("and") { return none }
    return spanning(first, try @year())
  }

  if not @skip("in") { return none }
  if @year() is some(year) { return spanning(year, year) }
  if not @skip("the") { return none }

  decade: Years = try (try (try @next_term()).strip_suffix("s")).to_int()
  if decade >= 0 and decade % 10 == 0 { spanning(decade, decade + 9) } else { none }
}

// Reads what comes before an anchor, such as "before" or "20 to 30 years after".
fn Reader.offset(edit self) -> Span? {
  if @skip("before") { return Span { most: -1 } }
  if @skip("after") { return Span { least: 1 } }
  if @skip("no later than") { return Span { most: 0 } }
  if @skip("no earlier than") { return Span { least: 0 } }
  if @skip("in the same year as") or @skip("the same year as") { return spanning(0, 0) }
  if @skip("within") {
    most = try @count()
    return if @skip("years of") or @skip("year of") { spanning(-most, most) } else { none }
  }

  amount = try @amount()
  if not (@skip("years") or @skip("year")) { return none }
  if @skip("after") { return amount }
  if not @skip("before") { return none }
  Span { least: amount.most.map(n => -n), most: amount.least.map(n => -n) }
}

// Reads a number of years, such as "5", "20 to 30" or "at least 5".
fn Reader.amount(edit self) -> Span? {
  if @skip("at least") { return Span { least: try @count() } }
  if @skip("at most") {
    // "Before" and "after" always mean another year, unless the writer says 0.
    most = try @count()
    return spanning(min(most, 1), most)
  }

  if @skip("between") {
    first = try @count()
    if not @skip("and") { return none }
    return spanning(first, try @count())
  }

  _ = @skip("exactly")
  first = @count() else return dashed_range(try @next_term())
  spanning(first, if @skip("to") { try @count() } else { first })
}

fn Reader.next_term(edit self) -> Text? {
  word = try @words.get(@at)
  @at += 1
  word.term
}

// Reads a year, and doesn't move if there isn't one.
fn Reader.year(edit self) -> Years? {
  start = @at
  _ = @skip("the year")
  if @next_term() is some(term) and term.to_int() is some(year) { return year }
  @at = start
  none
}

// Reads a number that isn't negative, and doesn't move if there isn't one.
fn Reader.count(edit self) -> Years? {
  term = (try @words.get(@at)).term
  if @words.get(@at + 1) is some(next) and spelled_number("{term}-{next.term}") is some(number) {
    @at += 2
    return number
  }

  number = if term == "a" { 1 } else { try number_of(term) }
  @at += 1
  number
}

// Numbers

fn spanning(a: Years, b: Years) -> Span { Span { least: min(a, b), most: max(a, b) } }

// Reads "20-30".
fn dashed_range(term: Str) -> Span? {
  plain = term.replace("–", "-")
  (first, last) = plain.cut('-')
  spanning(try number_of(first), try number_of(try last))
}

fn number_of(term: Str) -> Int? {
  if term.to_int() is some(number) and number >= 0 { number } else { spelled_number(term) }
}

const units = [
  "zero", "one", "two", "three", "four", "five", "six", "seven", "eight", "nine", "ten", "eleven",
  "twelve", "thirteen", "fourteen", "fifteen", "sixteen", "seventeen", "eighteen", "nineteen",
]

const tens = ["twenty", "thirty", "forty", "fifty", "sixty", "seventy", "eighty", "ninety"]

// Reads "zero" to "ninety-nine".
fn spelled_number(term: Str) -> Int? {
  if units.find(term) is some(number) { return number }

  (first, rest) = term.cut('-')
  round = ((try tens.find(first)) + 2) * 10
  unit = try units.find(rest else return round)
  if 1 <= unit <= 9 { round + unit } else { none }
}
