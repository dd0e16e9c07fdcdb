// Spots the words that would change a sentence's meaning if they were taken for part of a name.
part of sentence

// A word as the lists below spell it: in lower case, with no apostrophe or other punctuation. A
// phrase in quotes is one empty term, which no list has. `is_proper` means that a capital letter
// marks the word as part of a name, as in "Founders' Day".
data Term { text: Text, is_proper: Bool = false }

fn terms_of(words: [Word], heeds_capitals: Bool, starts_sentence: Bool) -> List<Term> {
  var terms = List<Term>()
  for word in words {
    if word.term.is_empty() {
      terms.push(Term { text: "" })
      continue
    }

    // Most words are plain, and a large file has many.
    if word.text.bytes.all(byte => byte is 'a'..='z' | '0'..='9') {
      terms.push(Term { text: word.text })
      continue
    }

    // A word that's all punctuation, such as "~" or "–", counts as a dash.
    pieces = pieces_of(word.text)
    if pieces.is_empty() { terms.push(Term { text: "-" }) }
    for piece in pieces {
      text = piece.lower_ascii()
      is_capitalized = piece[0] != text[0] and piece.bytes[1..] == text.bytes[1..]
      is_first = starts_sentence and terms.is_empty()
      terms.push(Term { text, is_proper: heeds_capitals and is_capitalized and not is_first })
    }
  }

  terms
}

fn Term.is_one_of(self, list: Set<Text>) -> Bool { not @is_proper and list.has(@text) }

// Splits a word at its punctuation, as in "born—not", but not at a hyphen or an apostrophe.
fn pieces_of(word: Str) -> List<Text> {
  var spaced = ""
  for char in word.chars {
    if char is '\'' | '’' | '‘' | 'ʼ' | '`' | '´' | '′' { continue }
    spaced.push_char(
      if char != '-' and unicode.is_punctuation_or_symbol(char) { ' ' } else { char }
    )
  }

  spaced.words().map(piece => copy piece.trim_chars("-")).filter(piece => not piece.is_empty())
}

// Anywhere in a name

const negations = Set<Text>.of([
  "no", "not", "never", "neither", "nor", "none", "nobody", "no-one", "nothing", "cannot", "aint",
  "arent", "cant", "couldnt", "darent", "didnt", "doesnt", "dont", "hadnt", "hasnt", "havent",
  "isnt", "mightnt", "mustnt", "neednt", "oughtnt", "shant", "shouldnt", "wasnt", "werent", "wont",
  "wouldnt",
])

const hedges = Set<Text>.of([
  "or", "either", "if", "unless", "except", "maybe", "perhaps", "possibly", "probably", "roughly",
  "approximately", "approx",
])

const time_units = Set<Text>.of([
  "year", "years", "yr", "yrs", "decade", "decades", "century", "centuries", "millennium",
  "millennia", "generation", "generations", "month", "months", "week", "weeks", "day", "days",
  "hour", "hours",
])

// One of these before a year makes it a date, as in "by 2060" or "the end of 2071".
const date_lead_ins = Set<Text>.of([
  "in", "by", "about", "around", "circa", "c", "ca", "between", "during", "from", "since", "till",
  "until", "year", "ad", "early", "mid", "late", "beginning", "start", "middle", "end", "spring",
  "summer", "autumn", "winter", "january", "february", "march", "april", "may", "june", "july",
  "august", "september", "october", "november", "december",
])

// Whether the name has words that negate the claim, hedge it or give it another time.
fn is_unclear(terms: [Term]) -> Bool {
  for at in 0..terms.size {
    if is_negation(terms, at)
        or is_hedge(terms, at)
        or is_duration(terms, at)
        or is_year_of_date(terms, at) {
      return true
    }
  }

  is_only_a_date(terms)
}

fn text_at(terms: [Term], at: Int) -> Str { terms.get(at)?.text else "" }

// Looks past an "of" or a "the".
fn word_before(terms: [Term], at: Size) -> Str {
  text_at(terms, if text_at(terms, at - 1) is "of" | "the" { at - 2 } else { at - 1 })
}

// "Pier No. 5" has none.
fn is_negation(terms: [Term], at: Size) -> Bool {
  negations.has(terms[at].text)
    and not (terms[at].text == "no" and starts_with_digit(text_at(terms, at + 1)))
}

fn is_hedge(terms: [Term], at: Size) -> Bool {
  match terms[at].text {
    "least" | "most" | "earliest" | "latest" => word_before(terms, at) == "at"
    "may" | "might" => text_at(terms, at + 1) is "be" | "have"
    else => terms[at].is_one_of(hedges)
  }
}

// Finds the unit in "20 years or more" or "by a decade", but not in "seven years of famine".
fn is_duration(terms: [Term], at: Size) -> Bool {
  if not terms[at].is_one_of(time_units) { return false }

  before = text_at(terms, at - 1)
  (terms[at].text.ends_with("s") or before is "a" | "an" or number_of(before) is not none)
    and text_at(terms, at + 1) is not "of" | "old"
}

// Finds the year in "born by 2060" or "born mid-2060", but not in "the flood of 2071". A short
// number is likelier to be a count, as in "riots in 12 cities".
fn is_year_of_date(terms: [Term], at: Size) -> Bool {
  text = terms[at].text
  (is_long_number(text) and date_lead_ins.has(word_before(terms, at)))
    or (text.cut('-') is (lead_in, some(rest))
      and is_long_number(rest)
      and date_lead_ins.has(lead_in))
}

fn is_long_number(text: Str) -> Bool { text.size >= 4 and starts_with_digit(text) }

// As the whole of a name

// These can follow the number in a date.
const date_endings = Set<Text>.of(["bc", "bce", "ad", "ce", "century", "millennium"])

// These, the lead-ins and the endings are all that a date has besides its numbers.
const date_words = Set<Text>.of(["the", "of", "pre", "post", "christmas", "easter"])

const ordinals = Set<Text>.of([
  "first", "second", "third", "fourth", "fifth", "sixth", "seventh", "eighth", "ninth", "twentieth",
])

// Finds "(2030)", "June 1, 2030" or "the twenty-second century", but not "the 2071 march".
fn is_only_a_date(terms: [Term]) -> Bool {
  var has_number = false, has_ending = false
  for term in terms {
    if term.text == "-" { continue }
    for part in term.text.split('-') {
      if starts_with_digit(part) or ordinals.has(part) or number_of(part) is not none {
        has_number = true
      } else if not (date_lead_ins.has(part) or date_words.has(part) or date_endings.has(part)) {
        return false
      }

      has_ending = starts_with_digit(part) or date_endings.has(part)
    }
  }

  has_number and has_ending
}

// At the end of a name

const qualifiers = Set<Text>.of([
  "-", "about", "around", "nearly", "almost", "some", "over", "under", "just", "shortly", "soon",
  "long", "well", "right", "immediately", "directly", "slightly", "exactly", "precisely",
  "sometime", "anytime", "somewhere", "anywhere", "within", "to", "and", "than", "least", "most",
  "hundred", "thousand", "million", "half",
])

// These only mislead before "before" or "after", as in "the night before".
const vague_gaps = Set<Text>.of([
  "moment", "moments", "seconds", "minute", "minutes", "morning", "evening", "night", "nights",
  "season", "seasons", "spring", "summer", "summers", "autumn", "winter", "winters", "lifetime",
  "ages", "while", "bit", "little", "much", "far",
])

// These only mislead before a number of years, as in "up to a maximum of 5 years".
const amount_lead_ins = Set<Text>.of([
  "by", "from", "of", "circa", "c", "ca", "only", "barely", "good", "max", "maximum", "min",
  "minimum", "plus", "minus", "through", "thru", "till", "until", "upto", "between", "inside",
])

// Whether the event's last word looks like the start of the relation that begins with `next`.
fn is_left_dangling(terms: [Term], next: Str) -> Bool {
  last = terms.last() else return false
  if last.is_one_of(time_units) or last.is_one_of(qualifiers) { return true }

  match next {
    "in" | "no" => false
    "before" | "after" => last.is_one_of(vague_gaps)
    else => last.is_one_of(amount_lead_ins)
      or (number_of(last.text) is not none and number_of(next) is not none)
  }
}

const afterthoughts =
  Set<Text>.of(["earlier", "later", "sooner", "exactly", "max", "minimum", "maximum"])

// Whether the anchor's last word looks like more of the relation.
fn has_afterthought(terms: [Term]) -> Bool {
  terms.last() is some(last) and last.is_one_of(afterthoughts)
}
