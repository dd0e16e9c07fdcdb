// Rewrites the lines of many claims at once, whatever their statuses, for a rename or its undo.
part of world

// A claim's words, and the whole line of the file that holds them.
pub data ClaimLine { wording: Text, text: Text }

// The line to give each of some claims, by place.
pub type ClaimLines = Map<Size, ClaimLine>

// Why claims can't be given new lines. A conflict has the places of claims in the canon that
// couldn't then all be true.
pub type Obstacle = misread(place: Size, problem: sentence.Problem) | conflict(places: List<Size>)

// The claim's line as it would be with these words, and with its mark and spacing as they are.
pub fn World.line_with(self, place: Size, wording: Str) -> ClaimLine {
  source = @sources[place]
  (content, spaces) = unicode.split_suffix_where(@lines[source.line], char => char.is_space())
  start = content.strip_suffix(source.wording) else panic("a claim's words end its line")
  ClaimLine { wording, text: "{start}{wording}{spaces}" }
}

// Returns the world with all of these claims on new lines, as for a rename, and with the statuses
// that they have now. Only claims that can be read may be given.
pub fn World.with_lines(self, new_lines: ClaimLines) -> World fails Obstacle {
  require new_lines.all((place, _) => @readings.get(place) is some(:understood(_)))

  claim if succeeds {
    differs_only_in(result, self, new_lines.keys()) and every place, new_line in new_lines {
      result.sources.get(place)?.wording == new_line.wording
    }
  }

  var lines = copy @lines, sources = copy @sources
  for place, new_line in new_lines {
    sources[place].wording = new_line.wording
    lines[sources[place].line] = text_to_save(new_line, @status(place))
  }

  // Events may have joined or parted, so they're numbered afresh.
  var names = Names.new(), claims = List<Claim>()
  for position, place in @places {
    parsed = sentence.parse(sources[place].wording) catch e { fail Obstacle.misread(place, e) }
    claims.push(names.claim_for(parsed, @history.claims[position].status))
  }

  // Keeping the history saves a search, and keeps the order of the undated events.
  history = if claims == @history.claims {
    copy @history
  } else {
    History.of(names.spellings.size, claims) catch found {
      fail Obstacle.conflict((found.chain + [found.refused]).map(position => @places[position]))
    }
  }

  World { ..self, lines, sources, event_numbers: names.numbers, events: names.spellings, history }
}

// A line's own text is used if it would be read back as these words with this status. It may
// have an old mark, or need one in front of a # or a [.
fn text_to_save(new_line: ClaimLine, status: Status) -> Text {
  is_right = read_line(new_line.text) == :claim(status, new_line.wording)
  if is_right { copy new_line.text } else { marked(status, new_line.wording) }
}

// Every claim has the number, status and story that it had. Only those at these places have other
// words, and only their lines of the file are different.
pub spec fn differs_only_in(after: World, before: World, changed: [Size]) -> Bool {
  after.readings == before.readings
    and after.places == before.places
    and after.lines.size == before.lines.size
    and (every position, entry in before.history.claims {
      after.history.claims.get(position)?.status == entry.status
    })
    and (every place, source in before.sources {
      after.sources.get(place) is some(now)
        and now.story == source.story
        and now.line == source.line
        and (now.wording == source.wording or changed.has(place))
    })
    and every index, line in before.lines {
      after.lines.get(index) == line
        or any place in changed { before.sources.get(place)?.line == index }
    }
}
