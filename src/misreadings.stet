// Spots the words that would change a sentence's meaning if they were taken for part of a name.
part of sentence

// A word as the lists below spell it: in lower case, with no apostrophe or other punctuation. A
// phrase in quotes is one empty term, which no list has.
data Term { text: Text }

fn terms_of(words: [Word]) -> List<Term> {
  var terms = List<Term>()
  for word in words {
    if word.term.is_empty() {
      terms.push(Term { text: "" })
      continue
    }

    for piece in pieces_of(word.text) { terms.push(Term { text: piece.lower_ascii() }) }
  }

  terms
}

// Splits a word at its punctuation, as in "born—not", but not at a hyphen or an apostrophe.
fn pieces_of(word: Str) -> List<Text> {
  var spaced = ""
  for char in word.chars {
    if char is '\'' | '’' | '‘' | 'ʼ' | '`' | '´' | '′' { continue }
    spaced.push_char(
      if char != '-' and unicode.is_punctuation_or_symbol(char) { ' ' } else { char }
    )
  }

  spaced.words().map(piece => copy piece.trim_chars("-")).filter(piece => not piece.is_empty())
}

const negations = Set<Text>.of([
  "no", "not", "never", "neither", "nor", "none", "nobody", "no-one", "nothing", "cannot", "aint",
  "arent", "cant", "couldnt", "darent", "didnt", "doesnt", "dont", "hadnt", "hasnt", "havent",
  "isnt", "mightnt", "mustnt", "neednt", "oughtnt", "shant", "shouldnt", "wasnt", "werent", "wont",
  "wouldnt",
])

fn is_negated(terms: [Term]) -> Bool {
  for at, term in terms {
    // As in "Pier No. 5".
    is_numbering = term.text == "no" and starts_with_digit(terms.get(at + 1)?.text else "")
    if negations.has(term.text) and not is_numbering { return true }
  }

  false
}
