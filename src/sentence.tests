// Returns the event, the anchor and the ends of the gap, as in "birth | flood | -30..-20".
fn meaning(wording: Str) -> Text {
  read = parse(wording)
  least = read.gap.least.map(n => "{n}") else ""
  most = read.gap.most.map(n => "{n}") else ""
  "{read.event.text} | {read.anchor?.text else "calendar"} | {least}..{most}"
}

test "the spec's example" {
  expect meaning("Adaeze is born twenty to thirty years before the Great Flood.")
    == "Adaeze is born | the Great Flood | -30..-20"
}

test "dates" {
  expect meaning("The flood is in 2071") == "The flood | calendar | 2071..2071"
  expect meaning("flood in the year -5") == "flood | calendar | -5..-5"
  expect meaning("flood in the 2070s") == "flood | calendar | 2070..2079"
  expect meaning("flood between 2080 and 2060") == "flood | calendar | 2060..2080"
  expect meaning("flood before 2071") == "flood | calendar | ..2070"
  expect meaning("flood after the year 2071") == "flood | calendar | 2072.."
  expect meaning("flood no later than 2071") == "flood | calendar | ..2071"
  expect meaning("flood within 2 years of 2071") == "flood | calendar | 2069..2073"
  expect meaning("flood after 9223372036854775807") == "flood | calendar | 9223372036854775808.."
}

test "a range of years is taken as it's written, unless that would guess a century" {
  years = [0, 9, 70, 79, 90, 99, 100, 999, 1000, 2080, 2090, 12080, -9, -90, -999, -2080]
  (first, second) = (each(years), each(years))
  wording = each(
    "X is between {first} and {second}",
    "X is BETWEEN the year {first} and the year {second}.",
  )
  is_abbreviated = first.abs() >= 1000 and 0 <= second <= 99
  read = meaning(wording) catch problem {
    expect is_abbreviated and problem.message().contains("years in full")
    return
  }

  expect not is_abbreviated
  expect read == "X | calendar | {min(first, second)}..{max(first, second)}"
}

test "a decade is taken just when it has its century" {
  decade = 10 * each(0..=220)
  written = each("{decade}", decade.zero_pad(2), "+{decade}")
  read = meaning("X is in the {written}s") catch problem {
    expect decade < 100 and problem.message().contains("years in full")
    return
  }

  expect decade >= 100 and read == "X | calendar | {decade}..{decade + 9}"
}

test "a short number is still a year by itself, or a gap" {
  expect meaning("X is in 71") == "X | calendar | 71..71"
  expect meaning("X between 1000 and 20 years after Y") == "X | Y | 20..1000"
  expect meaning("X between 1000 and 20 years after 50") == "X | calendar | 70..1050"
}

test "a short date doesn't become part of a name" {
  date = each("in the 70s", "between 2080 and 90")
  expect parse(each("X {date} before Y", "X before Y {date}")) fails Problem.unclear(_)
}

test "orderings and gaps" {
  expect meaning("war before flood") == "war | flood | ..-1"
  expect meaning("war AFTER flood") == "war | flood | 1.."
  expect meaning("war no later than flood") == "war | flood | ..0"
  expect meaning("war no earlier than flood") == "war | flood | 0.."
  expect meaning("war in the same year as flood") == "war | flood | 0..0"
  expect meaning("war the same year as flood") == "war | flood | 0..0"
  expect meaning("war a year after flood") == "war | flood | 1..1"
  expect meaning("war exactly ninety-nine years before flood") == "war | flood | -99..-99"
  expect meaning("war twenty five years after flood") == "war | flood | 25..25"
  expect meaning("war 20–30 years after flood") == "war | flood | 20..30"
  expect meaning("war between 3 and five years before flood") == "war | flood | -5..-3"
  expect meaning("war at least 5 years before flood") == "war | flood | ..-5"
  expect meaning("war at most 5 years before flood") == "war | flood | -5..-1"
  expect meaning("war within a year of flood") == "war | flood | -1..1"
}

test "names may hold the grammar's words where that's clear, or in quotes" {
  expect meaning("riots in Yaba, in 2071") == "riots in Yaba | calendar | 2071..2071"
  expect meaning("Founders' Day after the 2071 vote") == "Founders' Day | the 2071 vote | 1.."
  expect meaning(`"the night before rain" after “2071 in review”.`)
    == "the night before rain | 2071 in review | 1.."
}

test "spellings of one event have one key, but accents count" {
  key = parse("Ọlá's ferry is launched in 1").event.key
  expect parse("the  ỌLÁ’S Ferry was launched in 1").event.key == key
  expect parse("Ola's ferry is launched in 1").event.key != key
}

test "a sentence that could be misread is refused" {
  wording = each(
    "war about 20 years before flood",
    "war 20 or 30 years before flood",
    "war more than 5 years before flood",
    "war three months before flood",
    "war one hundred twenty years before flood",
    "war 1,000 years before flood",
    "war 1 000 years before flood",
    "war -5 years before flood",
    "war in or before 2071",
    "war is not fought before 2071",
    "war before the 2070s",
    "war before 2071 or 2072",
    "war before the flood in 2071",
    "war in 2071, before the flood",
    "the night before rain in 2071",
    "2071 before flood",
  )
  expect parse(wording) fails Problem.unclear(_)
}

test "a negation is refused however it's typed, and wherever it is" {
  negation = each(
    "isn't",
    "doesn't",
    "didn't",
    "can't",
    "won't",
    "hasn't",
    "weren't",
    "couldn't",
    "cannot",
    "not",
    "never",
    "no longer",
    "neither",
    "nobody",
  )
  typed = each(
    copy negation,
    negation.replace("'", "’"),
    negation.replace("'", "ʼ"),
    negation.replace("'", "´"),
    negation.replace("'", ""),
    negation.upper_ascii(),
    "({negation})",
    "*{negation}*",
    "then—{negation}",
  )
  wording = each(
    "Adaeze {typed} born before the flood",
    "Adaeze is {typed} in 2071",
    "{typed} born 5 years after the flood",
    "Adaeze is born before the city {typed} floods",
  )
  expect parse(wording) fails Problem.unclear(_)
}

test "a negated sentence isn't read as its opposite" {
  wording = each(
    "Adaeze isn’t born before the flood",
    "Adaeze cannot be born before the flood",
    "Adaeze doesn't die before the flood",
    "No ship sails before the flood",
  )
  expect parse(wording) fails Problem.unclear(_)
}

test "names that only look like negations are taken" {
  name =
    each("Pier No. 5 opens", "the forget-me-not blooms", "Ngozi's aunt dies", "the knot is cut")
  expect meaning("{name} in 2071") == "{name} | calendar | 2071..2071"
  expect meaning(`"the rain that doesn’t stop" in 2071`)
    == "the rain that doesn’t stop | calendar | 2071..2071"
}

fn capitalized(word: Str) -> Text {
  first = word.first_bytes(1)
  first.upper_ascii() + word.trim_prefix(first)
}

test "words that alter a gap are refused, whatever their case" {
  wording = each(
    "Adaeze is born within five years after the flood",
    "Adaeze is born within a year before the flood",
    "Adaeze is born 20 years or more before the flood",
    "Adaeze is born two decades or so before the flood",
    "Adaeze is born 20 years, give or take, before the flood",
    "Adaeze is born 20 years at least before the flood",
    "Adaeze is born a maximum of 5 years after the flood",
    "Adaeze is born from 5 to 10 years after the flood",
    "Adaeze is born 20 through 30 years after the flood",
    "Adaeze is born 20 — 30 years after the flood",
    "Adaeze is born 20- 30 years after the flood",
    "Adaeze is born < 5 years after the flood",
    "Adaeze is born c. 5 years after the flood",
    "Adaeze is born (about) 5 years after the flood",
    "Adaeze is born three months before the flood",
    "Adaeze is born the night before the flood",
    "Adaeze is probably born before the flood",
    "Adaeze may be born before the flood",
    "Adaeze is born by 2060, after the flood",
    "About 20 years before the flood, Adaeze is born",
    "Adaeze is born before the flood by 20 years",
    "Adaeze is born before the flood, by a decade",
    "Adaeze is born before the flood, a little earlier",
    "Adaeze is born before or during the flood",
    "Adaeze is born before the flood or the war",
    "Adaeze is born before the flood, unless it rains",
    "Adaeze is born 5 years after the flood or later",
    "Adaeze is born 5 years after the flood, at most",
    "Adaeze is born 5 years after the flood at the latest",
    "Adaeze is born 5 years after the flood (roughly)",
    "Adaeze is born after the flood, around 2075",
    "Adaeze is born before year 2071",
    "Adaeze is born before June 2071",
    "Adaeze is born before the end of 2071",
  )
  titled = wording.words().map(word => capitalized(word)).join(" ")
  expect parse(each(copy wording, wording.upper_ascii(), titled)) fails Problem.unclear(_)
}

test "an age isn't added to the gap that follows it" {
  expect parse("Adaeze turns twenty, five years after the flood") fails Problem.unclear(_)
}

test "a name that's set off by punctuation is read whole, or the sentence is refused" {
  ending =
    each("forty", "20", "20 to", "5 years", "a", "in", "no", "at least", "ever after", "home")
  stop = each(",", ".", ";", "!", " ,", " ...")
  relation = each(
    "in 2071",
    "before the flood",
    "five years after the flood",
    "30 years before the flood",
    "the same year as the flood",
    "later than the flood",
    "2071",
  )
  read = parse("Adaeze gives {ending}{stop} {relation}") catch _ {
    expect ending != "home" or relation is "later than the flood" | "2071"
    return
  }

  expect read.event.text == "Adaeze gives {ending}" and read.gap == parse("war {relation}").gap
}

test "a date isn't taken for an event" {
  date = each("the mid-2030s", "**2030**", "June 1, 2030", "the 22nd century")
  expect parse("Adaeze is born before {date}") fails Problem.unclear(_)
}

test "however a date is dressed, it's read as a date or refused" {
  lead = each(
    "",
    "the ",
    "mid-",
    "the mid-",
    "pre-",
    "year ",
    "the year ",
    "AD ",
    "June 1, ",
    "Christmas ",
    "~",
    "−",
    "’",
  )
  date = each("2030", "300", "2030s", "300 BC", "2030-35", "22nd century", "twenty-second century")
  (open, close) = each(("", ""), ("(", ")"), ("**", "**"), ("‘", "’"), ("", "?"))
  written = "{open}{lead}{date}{close}"
  read = parse(
    each("war before {written}", "war 5 years after {written}", "{written} before war")
  ) catch _ {
    return
  }

  expect read.anchor is none and read.event.text == "war"
}

test "a hyphen doesn't hide a date inside a name" {
  date = each("in mid-2030", "in the late-2030s")
  expect parse("Adaeze is born {date}, after the flood") fails Problem.unclear(_)
}

test "ordinary names are taken, on either side of any relation" {
  name = each(
    "the Thirty Years War ends",
    "the seven years of famine end",
    "Adaeze turns 20 years old",
    "the flood of 2071 recedes",
    "riots in 12 cities",
    "Ada and Bola marry",
    "the Do Or Die march",
    "the ferry sails for the first time",
    "the Longest Night",
    "Apollo 31 lands",
    "COVID-19",
    "the 2071 march",
    "the Second Spring",
    "the Storm of the Century",
    "the post-2071 settlement",
    "Ọlá’s ferry (the second) sinks",
  )
  relation = each("before", "no later than", "5 years after", "within a year of")
  expect parse("{name} in 2071").event.text == name
  expect parse("{name} {relation} war").event.text == name
  expect parse("war {relation} {name}").anchor?.text == name
}

test "quotes make any words a name" {
  name = each("born within", "20 years or more", "by 2060", "not now")
  read = parse("“{name}” 5 years after “{name} again”")
  expect read.event.text == name and read.anchor?.text == "{name} again"
}

test "other mistakes are named" {
  expect parse(each("", "a flood", "war before", "war in Yaba")) fails Problem.no_relation
  expect parse(each("in 2071", "war before the", `"" in 2071`)) fails Problem.no_name
  expect parse(`"war in 2071`) fails Problem.open_quote
  expect parse("war in 9223372036854775808") fails Problem.too_large
  expect parse("The War before war") fails Problem.same_event
}

test "any gap can be written" (low: u32, high: u32) {
  expect meaning("war {low} to {high} years before flood")
    == "war | flood | {-Int(max(low, high))}..{-Int(min(low, high))}"
}

const vocabulary = [
  "war",
  "the",
  "in",
  "between",
  "and",
  "to",
  "before",
  "after",
  "years",
  "at most",
  "within",
  "of",
  "0",
  "5",
  "-9223372036854775808",
  "9223372036854775807",
  "twenty",
  `"`,
  "3-4",
  "10s",
]

test "no mix of words causes a panic" (choices: List<u8>, other: Text) {
  wording = choices.map(choice => vocabulary[choice % vocabulary.size]).join(" ")
  _ = parse(each(wording, other)) catch _ { return }
}

// Respelling

test "a name is replaced with its quotes and its article, and what follows it stays" {
  (wording, role, expected) = each(
    ("The flood was in 2071", Role.event, "The surge was in 2071"),
    ("Ada was born,  in 2071.", Role.event, "The surge,  in 2071."),
    (
      "flood is the same year as flood wall",
      Role.event,
      "The surge is the same year as flood wall",
    ),
    ("The flood wall falls after FLOOD!", Role.anchor, "The flood wall falls after The surge!"),
    ("after-party after after-party ends", Role.anchor, "after-party after The surge"),
    ("war before the flood is.", Role.anchor, "war before The surge is."),
    (`the “night before rain” is before "x"`, Role.event, `The surge is before "x"`),
    (`“a” 5 years after the "b," riots.`, Role.anchor, "“a” 5 years after The surge."),
    (`war after"the flood".`, Role.anchor, "war after The surge."),
    (`"the flood"in 2071`, Role.event, "The surge in 2071"),
    (
      "👩\u{200d}🚀 lands be\u{ad}fore ☀\u{fe0f}",
      Role.anchor,
      "👩\u{200d}🚀 lands be\u{ad}fore The surge",
    ),
    ("\u{2068}flo\u{ad}od\u{2069} i\u{ad}s in 1", Role.event, "The surge i\u{ad}s in 1"),
  )
  expect respelled(wording, role, "The surge") == expected
}

test "a new name is written as it's typed" {
  name = each("THE  SURGE", `"the day after rain"`, "“C#”", "Wake Up!", "Ọlá’s ☀\u{fe0f}")
  expect respelled("war after the flood", :anchor, name) == "war after {name}"
  expect parse(respelled(`war after"flood"`, :anchor, name)).anchor == parse_name(name)
}

test "a name that would change what a sentence says is refused" {
  (wording, role, name) = each(
    ("war before flood", Role.event, "peace 5 years"),
    ("war five years before flood", Role.event, "Pier twenty"),
    ("war the same year as flood", Role.event, "peace in"),
    ("war before flood", Role.anchor, "2071"),
    ("war before flood", Role.anchor, "the year 2071"),
    ("war in 2071", Role.event, "the day after rain"),
    ("war in 2071", Role.event, "war probably"),
    ("war before flood", Role.anchor, "... surge"),
  )
  expect respelled(wording, role, name) fails Problem.unclear(_)
  expect respelled("war before flood", :event, "The Flood") fails Problem.same_event
  expect respelled("war before flood", :event, "the") fails Problem.no_name
  expect respelled("war before flood", :event, `"peace`) fails Problem.open_quote
}

const name_pieces = [
  "flood",
  "the",
  "was",
  "Ọlá",
  " ",
  " ",
  "\t",
  ",",
  ".",
  `"`,
  "“",
  "”",
  "\u{ad}",
  "5",
  "in",
]

fn pieced(choices: [u8]) -> Text {
  choices.first_items(6).map(choice => name_pieces[choice % name_pieces.size]).join("")
}

test "in any sentence that can be read, each name is found, and can be replaced" (
  event: List<u8>,
  anchor: List<u8>,
) {
  middle = each("", " war ") + each("before", "in the same year as") + each("", " peace ")
  wording = pieced(event) + middle + pieced(anchor)
  read = parse(wording) catch _ { return }
  other = read.anchor else return
  (role, name) = each((Role.event, read.event), (Role.anchor, other))
  spelling = spelling_in(wording, role)
  expect parse_name(spelling) == name and respelled(wording, role, spelling) == wording
  expect spelling_in(respelled(wording, role, "The surge"), role) == "The surge"
}
