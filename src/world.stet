// A shared world: its claims, their history, and the lines of the file that holds them. People edit
// that file too, so a change rewrites only the lines that it's about.
import unicode
import ./claims { Claim, Dating, Status, calendar, can_join, is_true }
import ./history { Contradiction, History }
import ./line_breaks { on_one_line, with_lf }
import ./sentence { Name, Sentence }
import ./syntax { heading, marked, read_line }
import ./texts { tidy }

// Where a claim came from. `line` is its position among the file's lines.
pub data Source { story: Text, wording: Text, line: Size }

// What was made of a claim's words. Only one that was understood has a `position` in the history,
// so no other can affect a date.
pub type Reading = understood(position: Size) | unreadable(reason: Text, is_rejected: Bool)

// A claim's *place* counts all the claims in the file, and its *position* just those in the
// history. `sources` and `readings` have an item for each place, `places` has one for each
// position, and `events` has a name for each event.
pub type World {
  lines: List<Text>,
  // Each heading's title, whether or not it has a claim.
  pub readonly headings: List<Text>,
  // The story that a claim at the end of the file would belong to.
  pub readonly last_story: Text,
  pub readonly sources: List<Source>,
  pub readonly readings: List<Reading>,
  pub readonly places: List<Size>,
  pub readonly events: List<Text>,
  // Each event, by the key of its name.
  pub readonly event_numbers: Map<Text, Size>,
  pub readonly history: History,
}
  // Each of the history's claims was understood at one place, and nothing else is in the history.
  claim @readings.size == @sources.size and @places.size == @history.claims.size
  claim every position, place in @places { @readings.get(place) == :understood(position) }
  claim every place, reading in @readings {
    if reading is :understood(position) { @places.get(position) == place }
  }

pub data BadLine { number: Int, reason: Text }

pub fn BadLine.message(self) -> Text { "line {@number}: {@reason}" }

// Why a claim can't be given a status.
pub type Refusal = contradicted | unreadable(reason: Text)

pub data Refused { place: Size, refusal: Refusal }

// The status to give each of some claims, by place.
pub type Statuses = Map<Size, Status>

// A claim's words, and the whole line of the file that holds them.
pub data ClaimLine { wording: Text, text: Text }

// The line to give each of some claims, by place.
pub type ClaimLines = Map<Size, ClaimLine>

// Why claims can't be given new lines. A conflict has the places of claims in the canon that
// couldn't then all be true.
pub type Obstacle = misread(place: Size, problem: sentence.Problem) | conflict(places: List<Size>)

pub const unknown_story = "no story given"

pub fn World.read(text: Str) -> World fails BadLine {
  lines = with_lf(text).lines().map(line => copy line)
  var names = Names.new(), sources = List<Source>(), claims = List<Claim>()
  var readings = List<Reading>(), places = List<Size>()
  var story: Text = unknown_story, headings = List<Text>()
  for index, line in lines {
    (status, wording) = match read_line(line) {
      :blank_or_note => continue
      :heading(title) => {
        story = if title.is_empty() { unknown_story } else { title }
        headings.push(story)
        continue
      }
      :claim(mark, words) => (mark, words)
      :malformed(reason) => fail BadLine { number: index + 1, reason }
    }

    sources.push(Source { story, wording, line: index })
    parsed = sentence.parse(wording) catch problem {
      // A hidden heading would credit the claims below it to the wrong story.
      if needs_meaning(status) or sentence.may_hide_heading(wording) {
        fail BadLine { number: index + 1, reason: problem.message() }
      }

      readings.push(:unreadable(problem.message(), status is :rejected))
      continue
    }

    places.push(readings.size)
    readings.push(:understood(claims.size))
    claims.push(names.claim_for(parsed, status))
  }

  history = History.of(names.spellings.size, claims) catch found {
    fail inconsistency(found, places.map(place => sources[place]))
  }

  World {
    lines,
    event_numbers: names.numbers,
    headings,
    last_story: story,
    sources,
    readings,
    places,
    events: names.spellings,
    history,
  }
}

pub fn World.text(self) -> Text { joined(@lines) }

pub fn World.status(self, place: Size) -> Status {
  claim (result is :waiting) == waits(self, place)

  match @readings[place] {
    :understood(position) => @history.claims[position].status
    :unreadable(_, is_rejected) => if is_rejected { :rejected } else { :waiting }
  }
}

pub spec fn waits(world: World, place: Size) -> Bool {
  match world.readings.get(place) {
    some(:understood(position)) => world.history.claims.get(position)?.status == :waiting
    some(:unreadable(_, is_rejected)) => not is_rejected
    none => false
  }
}

// The places of a story's claims, wherever they stand.
pub fn World.claims_of(self, title: Str) -> List<Size> {
  claim every place in result { place < @sources.size and @sources[place].story == title }
  claim every place, source in @sources { source.story != title or result.has(place) }

  var places = List<Size>()
  for place, source in @sources {
    if source.story == title { places.push(place) }
  }

  places
}

// Gives the claim at this place a new status, or returns why it can't have it.
pub fn World.decide(edit self, place: Size, status: Status) -> Refusal? {
  match @readings[place] {
    :understood(position) => if @history.decide(position, status) is not none {
      return :contradicted
    }
    :unreadable(reason, _) => {
      if needs_meaning(status) { return :unreadable(reason) }
      @readings[place] = :unreadable(reason, status is :rejected)
    }
  }

  source = @sources[place]
  @lines[source.line] = marked(status, source.wording)
  none
}

// Returns the world with all of these statuses given, or fails with a claim that can't have its
// own. Admissions are tried in the order given.
pub fn World.with_statuses(self, statuses: Statuses) -> World fails Refused {
  require statuses.all((place, _) => place < @sources.size)

  claim if succeeds { is_decided(result, self, statuses) } else { not can_decide(self, statuses) }

  // Admissions come last, so that a claim that's leaving the canon can't block one.
  changes = statuses.entry_list()
  ordered = changes.filter(change => change.value is not :canon)
    + changes.filter(change => change.value is :canon)

  var world = copy self
  for done, change in ordered {
    invariant world.sources == @sources and world.places == @places
    invariant every place in 0..@sources.size {
      if any earlier in ordered[..done] { earlier.key == place } {
        is_given(world, self, place, statuses.get(place))
      } else {
        is_given(world, self, place, none)
      }
    }

    (place, status) = (change.key, change.value)
    prove statuses.get(place) == status
    proof admits_if_decidable(world, self, statuses, place)

    // One claim can afford a search of the whole canon, but each claim of a long story can't.
    if status is :canon and statuses.size > 1 and world.readings[place] is :understood(position) {
      _ = world.history.ease(position)
    }

    if world.decide(place, status) is some(refusal) { fail Refused { place, refusal } }
  }

  world
}

// These claims have these statuses, and all the others are as they were.
pub spec fn is_decided(after: World, before: World, statuses: Statuses) -> Bool {
  after.sources == before.sources
    and after.places == before.places
    and every place in 0..before.sources.size {
      is_given(after, before, place, statuses.get(place))
    }
}

// The claim at this place is as it was, but for any new status. One that can't be read is only ever
// waiting or rejected.
spec fn is_given(after: World, before: World, place: Size, new_status: Status?) -> Bool {
  match before.readings.get(place) {
    some(:understood(position)) => before.history.claims.get(position) is some(entry)
      and after.readings.get(place) == before.readings.get(place)
      and after.history.claims.get(position)
        == Claim { ..entry, status: new_status else entry.status }
    some(:unreadable(reason, _)) => match new_status {
      some(status) => status is :waiting | :rejected
        and after.readings.get(place) == :unreadable(reason, status is :rejected)
      none => after.readings.get(place) == before.readings.get(place)
    }
    none => false
  }
}

// All that's in the canon partway through will be in it once these statuses are given.
spec fn is_canon_kept(partway: World, before: World, statuses: Statuses) -> Bool {
  every position, entry in partway.history.claims {
    before.places.get(position) is some(place)
      and before.history.claims.get(position) is some(first)
      and entry == Claim { ..first, status: entry.status }
      and (entry.status is not :canon or (statuses.get(place) else first.status) is :canon)
  }
}

// So an admission can only be refused if the statuses as a whole are impossible.
proof fn admits_if_decidable(partway: World, before: World, statuses: Statuses, place: Size) {
  claim if is_canon_kept(partway, before, statuses)
      and statuses.get(place) == :canon
      and can_decide(before, statuses)
      and before.readings.get(place) is some(:understood(position))
      and partway.history.claims.get(position) is some(entry) {
    can_join(entry, partway.history.claims)
  }
}

// With these statuses, the canon and the legends could all be read, and the canon could be true.
pub spec fn can_decide(world: World, statuses: Statuses) -> Bool {
  any dating: Dating {
    every place, reading in world.readings {
      match reading {
        :understood(position) => world.history.claims.get(position) is some(entry)
          and ((statuses.get(place) else entry.status) is not :canon
            or is_true(entry, dating.years))
        :unreadable(_, _) => statuses.get(place) is not some(:canon | :legend)
      }
    }
  }
}

// Returns the world with one more claim in its queue, at the end of the file and under exactly this
// title.
pub fn World.with_new_claim(self, title: Str, wording: Str) -> World fails BadLine {
  require title == on_one_line(title)

  var text = @text()
  if title != @last_story {
    if not text.is_empty() { text.add("\n") }
    text.add("{heading(title)}\n")
  }

  read_typed("{text}{marked(:waiting, tidy(wording))}", @sources.size)
}

// Returns the world with a waiting claim in the words that the editor has typed for it.
pub fn World.with_rewording(self, place: Size, wording: Str) -> World fails BadLine {
  require @status(place) is :waiting

  var lines = copy @lines
  lines[@sources[place].line] = marked(:waiting, tidy(wording))
  read_typed(joined(lines), place)
}

// The claim's line as it would be with these words, and with its mark and spacing as they are.
pub fn World.line_with(self, place: Size, wording: Str) -> ClaimLine {
  source = @sources[place]
  (content, spaces) = unicode.split_suffix_where(@lines[source.line], char => char.is_space())
  start = content.strip_suffix(source.wording) else panic("a claim's words end its line")
  ClaimLine { wording, text: "{start}{wording}{spaces}" }
}

// Returns the world with all of these claims on new lines, as for a rename, and with the statuses
// that they have now. Only claims that can be read may be given.
pub fn World.with_lines(self, new_lines: ClaimLines) -> World fails Obstacle {
  require new_lines.all((place, _) => @readings.get(place) is some(:understood(_)))

  claim if succeeds {
    differs_only_in(result, self, new_lines.keys()) and every place, new_line in new_lines {
      result.sources.get(place)?.wording == new_line.wording
    }
  }

  var lines = copy @lines, sources = copy @sources
  for place, new_line in new_lines {
    sources[place].wording = new_line.wording
    lines[sources[place].line] = text_to_save(new_line, @status(place))
  }

  // Events may have joined or parted, so they're numbered afresh.
  var names = Names.new(), claims = List<Claim>()
  for position, place in @places {
    parsed = sentence.parse(sources[place].wording) catch e { fail Obstacle.misread(place, e) }
    claims.push(names.claim_for(parsed, @history.claims[position].status))
  }

  // Keeping the history saves a search, and keeps the order of the undated events.
  history = if claims == @history.claims {
    copy @history
  } else {
    History.of(names.spellings.size, claims) catch found {
      fail Obstacle.conflict((found.chain + [found.refused]).map(position => @places[position]))
    }
  }

  World { ..self, lines, sources, event_numbers: names.numbers, events: names.spellings, history }
}

// Every claim has the number, status and story that it had. Only those at these places have other
// words, and only their lines of the file are different.
pub spec fn differs_only_in(after: World, before: World, changed: [Size]) -> Bool {
  after.readings == before.readings
    and after.places == before.places
    and after.lines.size == before.lines.size
    and (every position, entry in before.history.claims {
      after.history.claims.get(position)?.status == entry.status
    })
    and (every place, source in before.sources {
      after.sources.get(place) is some(now)
        and now.story == source.story
        and now.line == source.line
        and (now.wording == source.wording or changed.has(place))
    })
    and every index, line in before.lines {
      after.lines.get(index) == line
        or any place in changed { before.sources.get(place)?.line == index }
    }
}

// A line's own text is used if it would be read back as these words with this status. It may
// have an old mark, or need one in front of a # or a [.
fn text_to_save(new_line: ClaimLine, status: Status) -> Text {
  is_right = read_line(new_line.text) == :claim(status, new_line.wording)
  if is_right { copy new_line.text } else { marked(status, new_line.wording) }
}

// Reads a world in which the claim at this place has just been typed, and so has to be readable.
fn read_typed(text: Str, place: Size) -> World fails BadLine {
  world = World.read(text)
  if world.readings[place] is :unreadable(reason, _) {
    fail BadLine { number: world.sources[place].line + 1, reason }
  }

  world
}

// The event that has this name, in a claim of any status.
pub fn World.event_named(self, name: Name) -> Size? { @event_numbers.get(name.key) }

// Whether the canon has yet to name this event.
pub fn World.is_new(self, name: Name) -> Bool {
  event = @event_named(name) else return true
  @history.is_new(event)
}

// Whether only a sentence that can be read may have this status.
fn needs_meaning(status: Status) -> Bool { status is :canon | :legend }

fn joined(lines: [Text]) -> Text {
  var text = ""
  for line in lines { text.add("{line}\n") }
  text
}

// `sources` has an item for each of the history's claims.
fn inconsistency(found: Contradiction, sources: [Source]) -> BadLine {
  var reason = "these claims are marked [canon], but can't all be true:"
  for place in found.chain + [found.refused] {
    reason.add("\n  line {sources[place].line + 1}: {sources[place].wording}")
  }

  BadLine { number: sources[found.refused].line + 1, reason }
}

// Numbers the events in order of first mention, and keeps the first spelling of each.
type Names { numbers: Map<Text, Size>, spellings: List<Text> }

fn Names.new() -> Names { Names { numbers: Map(), spellings: ["year 0"] } }

fn Names.number_of(edit self, name: Name) -> Size {
  if @numbers.get(name.key) is some(number) { return number }

  number = @spellings.size
  @numbers[name.key] = number
  @spellings.push(name.text)
  number
}

fn Names.claim_for(edit self, parsed: Sentence, status: Status) -> Claim {
  event = @number_of(parsed.event)
  anchor = if parsed.anchor is some(name) { @number_of(name) } else { calendar }
  Claim { event, anchor, gap: parsed.gap, status }
}
