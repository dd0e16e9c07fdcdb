import ./claims { Span }
import ./samples { breaks }

const story = """
  // Kept by the collective.
  # Salt Water, by Ngozi Eze
  [canon] The Great Flood is in 2071

    Adaeze is born 20 to 30 years before the great flood
  ## Danfo Ghosts
  [Legend]  Adaeze was born in 2060

  """

test "claims are read with their stories and marks" {
  world = World.read(story)
  expect world.events == ["year 0", "The Great Flood", "Adaeze is born"]
  expect world.history.claims.map(entry => entry.status) == [:canon, :waiting, :legend]
  expect world.history.claims[1]
    == Claim { event: 2, anchor: 1, gap: Span { least: -30, most: -20 } }
  expect world.sources[1].story == "Salt Water, by Ngozi Eze"
  expect world.sources[2]
    == Source { story: "Danfo Ghosts", wording: "Adaeze was born in 2060", line: 6 }
}

test "a conflict in the canon is reported by its own lines, among doubtful ones" {
  expect World.read("hm\n[canon] war in 1\nhm\n[canon] war in 2") fails BadLine {
    number: 4,
    reason: """
      these claims are marked [canon], but can't all be true:
        line 2: war in 1
        line 4: war in 2
      """,
  }
}

test "a file from Windows, or with no heading or last newline, is read" {
  world = World.read("\u{feff}flood in 2071\r\n[canon] war after flood")
  expect world.sources.map(source => source.story) == ["no story given", "no story given"]
  expect world.text() == "flood in 2071\n[canon] war after flood\n"
}

// Some of these break the file, alone or together.
const kinds_of_line = [
  "", " ", "# Sun", "#", "// a note", "rain in 1", "It rained", "[legend] hail in 2",
  "[canon] war in 1", "[canon] war in 2", "[canon] war",
]

test "whatever ends each line, a file is read or refused as it is with LF" (
  choices: List<(u8, u8)>,
) {
  var mixed: Text = each("", "\u{feff}"), plain = ""
  for (kind, ending) in choices {
    line = kinds_of_line[kind % kinds_of_line.size]
    ended = line + breaks[ending % breaks.size]
    completes_cr_lf = mixed.ends_with("\r") and ended == "\n"
    if not completes_cr_lf { plain.add("{line}\n") }
    mixed.add(ended)
  }

  expected = World.read(plain) catch bad {
    expect (World.read(mixed).text() catch same { same.message() }) == bad.message()
    return
  }

  world = World.read(mixed)
  expect world.text() == plain and world.sources == expected.sources
  expect world.readings == expected.readings and world.history.claims == expected.history.claims
}

test "a story that was saved with a byte-order mark can be appended" {
  world = World.read("# Rain\nflood in 2071\n\u{feff}# Life After Rain\r\nwar in 2080\r\n")
  expect world.sources.map(source => source.story) == ["Rain", "Life After Rain"]
}

test "a name that was pasted with an invisible character is still that event" {
  expect World.read("[canon] flood in 2071\n[canon] flood\u{200e} in 2080\n") fails BadLine { .. }
}

test "a file that looks the same is read the same" {
  text = "// x in 1\n# After Rain\n\n [canon] the war in 20\r\nAda dies 5 years after war\n"
  offset = each(0..=text.size)
  hidden = each("\u{feff}", "\u{200b}", "\u{200e}", "\u{ad}", "\u{2060} \u{2060}")

  // A space shows in a word.
  if hidden.has(' ') and offset > 0 and text[offset - 1] != '\n' { return }

  (plain, world) = (World.read(text), World.read("{text[..offset]}{hidden}{text[offset..]}"))
  expect world.history.claims == plain.history.claims and world.events == plain.events
  expect world.sources.all(source => source.story == "After Rain")
}

test "a story that's appended to an unfinished line isn't credited to the one above" {
  expect World.read("# Rain\nwar after flood# Sun, by Ada\npeace in 2080\n") fails BadLine {
    number: 2,
    ..,
  }
}

test "no line that runs on from a claim is taken for part of it" {
  first = each("war in 2071", "[canon] war after flood", "war after flood.", `war after "flood"`)
  space = each("", " ")
  next = each(
    "# Sun",
    "## Life After Rain",
    "// a note",
    "//note",
    "[canon] peace in 9",
    "peace after war",
  )
  text = "{first}{space}{next}\n"
  if first.starts_with("[canon]") or next.starts_with("#") {
    expect World.read(text) fails BadLine { number: 1, .. }
  } else {
    expect World.read(text).readings is [:unreadable(_, _)]
  }
}

test "a hidden heading keeps the file from opening, whatever else is wrong with its line" {
  mark = each("", "[waiting] ", "[rejected] ")
  first = each(
    "war is probably",
    "war in 99999999999999999999",
    "war in 2071 // a note",
    `war after "flood`,
    "war after “flood",
    `"C#" after`,
  )
  heading = each("# Sun", " ## Sun", "#", "#Sun", "#\u{200b} Sun", `# The "Sun", by Ada`)
  expect World.read("# Rain\n{mark}{first}{heading}\npeace in 2080") fails BadLine { number: 2, .. }
}

test "a number sign in a name doesn't make a doubtful sentence a heading" {
  name = each("Danfo #5", "#EndSARS", `"C#"`, "“Pier # 5”")
  expect World.read("[waiting] {name} is probably in 2071").readings is [:unreadable(_, _)]
}

test "a claim that begins with a number sign isn't taken for a heading" {
  start = "# Salt Water\n[canon] The flood is in 2071\n"
  expect World.read("{start}#EndSARS returns in 2071") fails BadLine {
    number: 3,
    reason: "put a space after the # for a heading, or [waiting] in front for a claim",
  }

  expect World.read("{start}[waiting] #EndSARS returns in 2071").sources[1]
    == Source { story: "Salt Water", wording: "#EndSARS returns in 2071", line: 2 }
}

test "a line is a note, a heading or a listed claim, or else the file is refused" {
  indent = each("", " \t", "\u{feff}")
  sign = each("", "#", "##", "#\u{200b}", "/", "//", "[waiting]", "[rejected] #", "-", ">")
  space = each("", " ", "\t", "\u{a0}")
  words = each("", "EndSARS returns in 2071", "Sun, by Ada", "5 sinks before war", "#Sun")
  is_blank = sign.is_empty() and words.is_empty()
  is_note = sign == "//"
  is_heading = sign.starts_with("#") and (words.is_empty() or not space.is_empty())

  world = World.read("# Rain\n{indent}{sign}{space}{words}\npeace in 2080\n") catch bad {
    expect bad.number == 2 and not (is_blank or is_note or is_heading)
    return
  }

  listed = world.sources.map(source => source.line)
  expect listed == if is_blank or is_note or is_heading { [2] } else { [1, 2] }

  title = if not is_heading { "Rain" } else if words.is_empty() { unknown_story } else { words }
  expect world.sources.all(source => source.story == title)
}

test "a name can have a number sign" {
  name = each("Danfo #5", "the #EndSARS march", `"C#"`, `"lagos://home"`)
  expect World.read("war after {name}").events[2] == name.trim_chars(`"`)
}

test "a bad mark, or canon or a legend that can't be read, is reported by its line" {
  expect World.read(
    "# A\n" + each("[cannon] flood in 1", "[canon flood in 1", "[canon] flood", "[legend] flood")
  ) fails BadLine { number: 2, .. }
}

test "a short year isn't taken for one in the first century" {
  date = each("between 2080 and 90", "in the 70s")
  expect World.read("[canon] X is in 2072\n[canon] Y is {date}") fails BadLine {
    number: 2,
    reason: `write the years in full, as in "between 2080 and 2090" or "in the 2070s"`,
  }
}

test "a canon that was edited into a contradiction is refused, with its chain" {
  edited = story.replace("  Adaeze is", "[canon] Adaeze is").replace("[Legend]", "[canon]")
  expect World.read(edited) fails BadLine {
    number: 7,
    reason: """
      these claims are marked [canon], but can't all be true:
        line 3: The Great Flood is in 2071
        line 5: Adaeze is born 20 to 30 years before the great flood
        line 7: Adaeze was born in 2060
      """,
  }
}
