import ./claims { Span }
import ./model { Draft, drafted_world }
import ./samples { breaks }
import ./titles { title_for }

const story = """
  // Kept by the collective.
  # Salt Water, by Ngozi Eze
  [canon] The Great Flood is in 2071

    Adaeze is born 20 to 30 years before the great flood
  ## Danfo Ghosts
  [Legend]  Adaeze was born in 2060

  """

test "claims are read with their stories and marks" {
  world = World.read(story)
  expect world.events == ["year 0", "The Great Flood", "Adaeze is born"]
  expect world.history.claims.map(entry => entry.status) == [:canon, :waiting, :legend]
  expect world.history.claims[1]
    == Claim { event: 2, anchor: 1, gap: Span { least: -30, most: -20 } }
  expect world.sources[1].story == "Salt Water, by Ngozi Eze"
  expect world.sources[2]
    == Source { story: "Danfo Ghosts", wording: "Adaeze was born in 2060", line: 6 }
}

test "a decision rewrites only its own line" {
  var world = World.read(story)
  expect world.text() == story
  expect world.decide(1, :canon) is none
  expect world.text() == story.replace("  Adaeze is", "[canon] Adaeze is")
}

test "what's saved reads back the same" (steps: List<(u8, Status)>) {
  var world = World.read(story)
  for (choice, status) in steps {
    before = world.text()
    if world.decide(choice % 3, status) is not none { expect world.text() == before }

    saved = World.read(world.text())
    expect saved.history.claims == world.history.claims and saved.sources == world.sources
  }
}

test "several statuses are given just when the file could hold them all" (
  drafts: List<Draft>,
  changes: List<(u8, Status)>,
) {
  world = drafted_world(drafts)
  if world.sources.is_empty() { return }

  statuses = Map.of(changes, ((choice, status)) => (Size(choice % world.sources.size), status))
  var lines = copy world.lines
  for place, status in statuses {
    lines[world.sources[place].line] = "[{status.name}] {world.sources[place].wording}"
  }

  by_hand = World.read(joined(lines)) catch _ {
    expect world.with_statuses(statuses) fails Refused { .. }
    return
  }

  decided = world.with_statuses(statuses)
  expect decided.text() == by_hand.text() and decided.readings == by_hand.readings
  expect decided.history.claims == by_hand.history.claims
}

test "a claim that's leaving the canon doesn't block one that's entering it" {
  world = World.read("war in 2080\n[canon] war in 2090\n")
  expect world.with_statuses(Map.of_pairs([(0, :canon), (1, :legend)])).text()
    == "[canon] war in 2080\n[legend] war in 2090\n"
}

// What may be written where a claim should be.
const doubtful_lines = [
  "The war is over in 2080",
  "Adaeze is born between 2080 and 90",
  "[waiting] #EndSARS",
  "[waiting] // a note",
  "[waiting] [canon] flood",
  "[rejected]",
  `[rejected] "flood in 2000`,
]

test "whatever is decided, a doubtful sentence is kept, and stays out of the history" (
  insertions: List<(u8, u8)>,
  steps: List<(u8, Status)>,
) {
  var plain = World.read(story), lines = copy plain.lines
  for (line, choice) in insertions {
    lines.insert(line % (lines.size + 1), doubtful_lines[choice % doubtful_lines.size])
  }

  var world = World.read(joined(lines))
  sources = copy world.sources
  expect sources.size == 3 + insertions.size
  for (choice, status) in steps {
    place = choice % sources.size
    is_allowed = match plain.sources.find_where(
      source => source.wording == sources[place].wording
    ) {
      some(same) => plain.decide(same, status) is none
      none => status is :waiting | :rejected
    }

    before = world.status(place)
    expect (world.decide(place, status) is none) == is_allowed
    expect world.status(place) == if is_allowed { status } else { before }

    saved = World.read(world.text())
    expect saved.sources == sources and saved.readings == world.readings
    expect saved.history.claims == plain.history.claims and saved.events == plain.events
  }
}

test "a conflict in the canon is reported by its own lines, among doubtful ones" {
  expect World.read("hm\n[canon] war in 1\nhm\n[canon] war in 2") fails BadLine {
    number: 4,
    reason: """
      these claims are marked [canon], but can't all be true:
        line 2: war in 1
        line 4: war in 2
      """,
  }
}

test "a file from Windows, or with no heading or last newline, is read" {
  world = World.read("\u{feff}flood in 2071\r\n[canon] war after flood")
  expect world.sources.map(source => source.story) == ["no story given", "no story given"]
  expect world.text() == "flood in 2071\n[canon] war after flood\n"
}

// Some of these break the file, alone or together.
const kinds_of_line = [
  "", " ", "# Sun", "#", "// a note", "rain in 1", "It rained", "[legend] hail in 2",
  "[canon] war in 1", "[canon] war in 2", "[canon] war",
]

test "whatever ends each line, a file is read or refused as it is with LF" (
  choices: List<(u8, u8)>,
) {
  var mixed: Text = each("", "\u{feff}"), plain = ""
  for (kind, ending) in choices {
    line = kinds_of_line[kind % kinds_of_line.size]
    ended = line + breaks[ending % breaks.size]
    completes_cr_lf = mixed.ends_with("\r") and ended == "\n"
    if not completes_cr_lf { plain.add("{line}\n") }
    mixed.add(ended)
  }

  expected = World.read(plain) catch bad {
    expect (World.read(mixed).text() catch same { same.message() }) == bad.message()
    return
  }

  world = World.read(mixed)
  expect world.text() == plain and world.sources == expected.sources
  expect world.readings == expected.readings and world.history.claims == expected.history.claims
}

test "a story that was saved with a byte-order mark can be appended" {
  world = World.read("# Rain\nflood in 2071\n\u{feff}# Life After Rain\r\nwar in 2080\r\n")
  expect world.sources.map(source => source.story) == ["Rain", "Life After Rain"]
}

test "a name that was pasted with an invisible character is still that event" {
  expect World.read("[canon] flood in 2071\n[canon] flood\u{200e} in 2080\n") fails BadLine { .. }
}

test "a file that looks the same is read the same" {
  text = "// x in 1\n# After Rain\n\n [canon] the war in 20\r\nAda dies 5 years after war\n"
  offset = each(0..=text.size)
  hidden = each("\u{feff}", "\u{200b}", "\u{200e}", "\u{ad}", "\u{2060} \u{2060}")

  // A space shows in a word.
  if hidden.has(' ') and offset > 0 and text[offset - 1] != '\n' { return }

  (plain, world) = (World.read(text), World.read("{text[..offset]}{hidden}{text[offset..]}"))
  expect world.history.claims == plain.history.claims and world.events == plain.events
  expect world.sources.all(source => source.story == "After Rain")
}

test "a decision keeps the invisible characters in a writer's words" {
  wording = "👩\u{200d}🚀 lands before ☀\u{fe0f}"
  var world = World.read(wording)
  expect world.decide(0, :canon) is none and world.text() == "[canon] {wording}\n"
}

test "a story that's appended to an unfinished line isn't credited to the one above" {
  expect World.read("# Rain\nwar after flood# Sun, by Ada\npeace in 2080\n") fails BadLine {
    number: 2,
    ..,
  }
}

test "no line that runs on from a claim is taken for part of it" {
  first = each("war in 2071", "[canon] war after flood", "war after flood.", `war after "flood"`)
  space = each("", " ")
  next = each(
    "# Sun",
    "## Life After Rain",
    "// a note",
    "//note",
    "[canon] peace in 9",
    "peace after war",
  )
  text = "{first}{space}{next}\n"
  if first.starts_with("[canon]") or next.starts_with("#") {
    expect World.read(text) fails BadLine { number: 1, .. }
  } else {
    expect World.read(text).readings is [:unreadable(_, _)]
  }
}

test "a hidden heading keeps the file from opening, whatever else is wrong with its line" {
  mark = each("", "[waiting] ", "[rejected] ")
  first = each(
    "war is probably",
    "war in 99999999999999999999",
    "war in 2071 // a note",
    `war after "flood`,
    "war after “flood",
    `"C#" after`,
  )
  heading = each("# Sun", " ## Sun", "#", "#Sun", "#\u{200b} Sun", `# The "Sun", by Ada`)
  expect World.read("# Rain\n{mark}{first}{heading}\npeace in 2080") fails BadLine { number: 2, .. }
}

test "a number sign in a name doesn't make a doubtful sentence a heading" {
  name = each("Danfo #5", "#EndSARS", `"C#"`, "“Pier # 5”")
  expect World.read("[waiting] {name} is probably in 2071").readings is [:unreadable(_, _)]
}

test "a claim that begins with a number sign isn't taken for a heading" {
  start = "# Salt Water\n[canon] The flood is in 2071\n"
  expect World.read("{start}#EndSARS returns in 2071") fails BadLine {
    number: 3,
    reason: "put a space after the # for a heading, or [waiting] in front for a claim",
  }

  expect World.read("{start}[waiting] #EndSARS returns in 2071").sources[1]
    == Source { story: "Salt Water", wording: "#EndSARS returns in 2071", line: 2 }
}

test "a line is a note, a heading or a listed claim, or else the file is refused" {
  indent = each("", " \t", "\u{feff}")
  sign = each("", "#", "##", "#\u{200b}", "/", "//", "[waiting]", "[rejected] #", "-", ">")
  space = each("", " ", "\t", "\u{a0}")
  words = each("", "EndSARS returns in 2071", "Sun, by Ada", "5 sinks before war", "#Sun")
  is_blank = sign.is_empty() and words.is_empty()
  is_note = sign == "//"
  is_heading = sign.starts_with("#") and (words.is_empty() or not space.is_empty())

  world = World.read("# Rain\n{indent}{sign}{space}{words}\npeace in 2080\n") catch bad {
    expect bad.number == 2 and not (is_blank or is_note or is_heading)
    return
  }

  listed = world.sources.map(source => source.line)
  expect listed == if is_blank or is_note or is_heading { [2] } else { [1, 2] }

  title = if not is_heading { "Rain" } else if words.is_empty() { unknown_story } else { words }
  expect world.sources.all(source => source.story == title)
}

test "a name can have a number sign" {
  name = each("Danfo #5", "the #EndSARS march", `"C#"`, `"lagos://home"`)
  expect World.read("war after {name}").events[2] == name.trim_chars(`"`)
}

test "a bad mark, or canon or a legend that can't be read, is reported by its line" {
  expect World.read(
    "# A\n" + each("[cannon] flood in 1", "[canon flood in 1", "[canon] flood", "[legend] flood")
  ) fails BadLine { number: 2, .. }
}

test "a short year isn't taken for one in the first century" {
  date = each("between 2080 and 90", "in the 70s")
  expect World.read("[canon] X is in 2072\n[canon] Y is {date}") fails BadLine {
    number: 2,
    reason: `write the years in full, as in "between 2080 and 2090" or "in the 2070s"`,
  }
}

test "a canon that was edited into a contradiction is refused, with its chain" {
  edited = story.replace("  Adaeze is", "[canon] Adaeze is").replace("[Legend]", "[canon]")
  expect World.read(edited) fails BadLine {
    number: 7,
    reason: """
      these claims are marked [canon], but can't all be true:
        line 3: The Great Flood is in 2071
        line 5: Adaeze is born 20 to 30 years before the great flood
        line 7: Adaeze was born in 2060
      """,
  }
}

test "a new claim goes at the end, under its story's heading" {
  var world = World.read("")
  for (title, wording) in [
    ("Rain", "flood in 1"),
    (" Rain ", "war  in 2"),
    ("Sun", "drought in 3"),
  ] {
    world = world.with_new_claim(title_for(world, title), wording)
  }

  expect world.text()
    == "# Rain\n[waiting] flood in 1\n[waiting] war in 2\n\n# Sun\n[waiting] drought in 3\n"
}

test "typed text can't add a line or a mark, or disturb other claims" (title: Text, name: Text) {
  before = World.read(story)
  wording = each("{name} in 5", "[canon] x\n[canon] y in 5", "// x in 5", "# x in 5")
  after = before.with_new_claim(title_for(before, title), wording) catch _ { return }
  expect after.text().starts_with(story) and after.history.claims[..3] == before.history.claims
  expect after.history.claims[3..].map(entry => entry.status) == [:waiting]
  expect after.sources.size == 4
}

test "rewording changes only that claim's line" {
  expect World.read(story).with_rewording(1, "Adaeze born in 2040").text() == story.replace(
    "  Adaeze is born 20 to 30 years before the great flood",
    "[waiting] Adaeze born in 2040",
  )
}

fn World.rewritten(self, wordings: [(Size, Str)]) -> World {
  @with_lines(Map.of(wordings, ((place, wording)) => (place, @line_with(place, wording))))
}

test "rewriting keeps each line's mark and spacing" {
  world =
    World.read(story + "war in 1 \t\n").rewritten([(1, "a in 1"), (2, "b in 2"), (3, "c in 3")])
  expect world.text().ends_with("\n\n  a in 1\n## Danfo Ghosts\n[Legend]  b in 2\nc in 3 \t\n")
  expect world.events == ["year 0", "The Great Flood", "a", "b", "c"]
}

test "a rewritten line gets a mark just when it needs one" {
  wording = each("#EndSARS in 1", "[canon] war in 1", "\u{200b}war in 1")
  expect World.read("a in 1\n[Legend]b in 1\n").rewritten([(0, wording), (1, wording)]).text()
    == "[waiting] {wording}\n[Legend]{wording}\n"
}

test "a line from before a decision doesn't bring back the old mark" {
  var world = World.read("a in 1\n")
  earlier = world.line_with(0, "b in 1")
  expect world.decide(0, :legend) is none
  expect world.with_lines(Map.of_pairs([(0, earlier)])).text() == "[legend] b in 1\n"
}

test "rewriting is refused by the places of the claims in the way" {
  world = World.read("hm\n[canon] war in 1\nhm\n[canon] peace in 2\n")
  expect world.rewritten([(3, "war in 2")]) fails Obstacle.conflict([1, 3])
  expect world.rewritten([(3, "war after war")]) fails Obstacle.misread(3, :same_event)
}

test "claims are rewritten just when the file could hold them all" (
  drafts: List<Draft>,
  changes: List<(u8, u8)>,
) {
  world = drafted_world(drafts)
  if world.places.is_empty() { return }

  // Each change gives one claim another's words.
  var wordings = List<(Size, Str)>(), lines = copy world.lines
  for (choice, other) in changes {
    place = world.places[choice % world.places.size]
    wording = world.sources[world.places[other % world.places.size]].wording[..]
    wordings.push((place, wording))
    source = world.sources[place]
    lines[source.line] = world.lines[source.line].replace(source.wording, wording)
  }

  by_hand = World.read(joined(lines)) catch _ {
    expect world.rewritten(wordings) fails Obstacle.conflict(_)
    return
  }

  rewritten = world.rewritten(wordings)
  expect rewritten.text() == by_hand.text() and rewritten.sources == by_hand.sources
  expect rewritten.events == by_hand.events and rewritten.event_numbers == by_hand.event_numbers
  expect rewritten.history.claims == by_hand.history.claims
}
