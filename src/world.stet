// A shared world: its claims, their history, and the lines of the file that holds them. People edit
// that file too, so a change rewrites only the lines that it's about.
part world/deciding, world/rewriting, world/typing

import unicode
import ./claims { Claim, Dating, Status, calendar, can_join, is_true }
import ./history { Contradiction, History }
import ./line_breaks { on_one_line, with_lf }
import ./sentence { Name, Sentence }
import ./syntax { heading, marked, read_line }
import ./texts { tidy }

// Where a claim came from. `line` is its index among the file's lines.
pub data Source { story: Text, wording: Text, line: Size }

// What was made of a claim's words. Only one that was understood has a `position` in the history,
// so no other can affect a date.
pub type Reading = understood(position: Size) | unreadable(reason: Text, is_rejected: Bool)

// A claim's *place* counts all the claims in the file, and its *position* just those in the
// history. `sources` and `readings` have an item for each place, `places` has one for each
// position, and `events` has a name for each event.
pub type World {
  lines: List<Text>,
  // Each heading's title, whether or not it has a claim.
  pub readonly headings: List<Text>,
  // The story that a claim at the end of the file would belong to.
  pub readonly last_story: Text,
  pub readonly sources: List<Source>,
  pub readonly readings: List<Reading>,
  pub readonly places: List<Size>,
  pub readonly events: List<Text>,
  // Each event, by the key of its name.
  pub readonly event_numbers: Map<Text, Size>,
  pub readonly history: History,
}
  // Each of the history's claims was understood at one place, and nothing else is in the history.
  claim @readings.size == @sources.size and @places.size == @history.claims.size
  claim every position, place in @places { @readings.get(place) == :understood(position) }
  claim every place, reading in @readings {
    if reading is :understood(position) { @places.get(position) == place }
  }

pub data BadLine { number: Int, reason: Text }

pub fn BadLine.message(self) -> Text { "line {@number}: {@reason}" }

pub const unknown_story = "no story given"

pub fn World.read(text: Str) -> World fails BadLine {
  lines = with_lf(text).lines().map(line => copy line)
  var names = Names.new(), sources = List<Source>(), claims = List<Claim>()
  var readings = List<Reading>(), places = List<Size>()
  var story: Text = unknown_story, headings = List<Text>()
  for index, line in lines {
    (status, wording) = match read_line(line) {
      :blank_or_note => continue
      :heading(title) => {
        story = if title.is_empty() { unknown_story } else { title }
        headings.push(story)
        continue
      }
      :claim(mark, words) => (mark, words)
      :malformed(reason) => fail BadLine { number: index + 1, reason }
    }

    sources.push(Source { story, wording, line: index })
    parsed = sentence.parse(wording) catch problem {
      // A hidden heading would credit the claims below it to the wrong story.
      if needs_meaning(status) or sentence.may_hide_heading(wording) {
        fail BadLine { number: index + 1, reason: problem.message() }
      }

      readings.push(:unreadable(problem.message(), status is :rejected))
      continue
    }

    places.push(readings.size)
    readings.push(:understood(claims.size))
    claims.push(names.claim_for(parsed, status))
  }

  history = History.of(names.spellings.size, claims) catch found {
    fail inconsistency(found, places.map(place => sources[place]))
  }

  World {
    lines,
    event_numbers: names.numbers,
    headings,
    last_story: story,
    sources,
    readings,
    places,
    events: names.spellings,
    history,
  }
}

pub fn World.text(self) -> Text { joined(@lines) }

pub fn World.status(self, place: Size) -> Status {
  claim (result is :waiting) == waits(self, place)

  match @readings[place] {
    :understood(position) => @history.claims[position].status
    :unreadable(_, is_rejected) => if is_rejected { :rejected } else { :waiting }
  }
}

pub spec fn waits(world: World, place: Size) -> Bool {
  match world.readings.get(place) {
    some(:understood(position)) => world.history.claims.get(position)?.status == :waiting
    some(:unreadable(_, is_rejected)) => not is_rejected
    none => false
  }
}

// The places of a story's claims, wherever they stand.
pub fn World.claims_of(self, title: Str) -> List<Size> {
  claim every place in result { place < @sources.size and @sources[place].story == title }
  claim every place, source in @sources { source.story != title or result.has(place) }

  var places = List<Size>()
  for place, source in @sources {
    if source.story == title { places.push(place) }
  }

  places
}

// The event that has this name, in a claim of any status.
pub fn World.event_named(self, name: Name) -> Size? { @event_numbers.get(name.key) }

// Whether the canon has yet to name this event.
pub fn World.is_new(self, name: Name) -> Bool {
  event = @event_named(name) else return true
  @history.is_new(event)
}

// Whether only a sentence that can be read may have this status.
fn needs_meaning(status: Status) -> Bool { status is :canon | :legend }

fn joined(lines: [Text]) -> Text {
  var text = ""
  for line in lines { text.add("{line}\n") }
  text
}

// `sources` has an item for each of the history's claims.
fn inconsistency(found: Contradiction, sources: [Source]) -> BadLine {
  var reason = "these claims are marked [canon], but can't all be true:"
  for position in found.chain + [found.refused] {
    reason.add("\n  line {sources[position].line + 1}: {sources[position].wording}")
  }

  BadLine { number: sources[found.refused].line + 1, reason }
}

// Numbers the events in order of first mention, and keeps the first spelling of each.
type Names { numbers: Map<Text, Size>, spellings: List<Text> }

fn Names.new() -> Names { Names { numbers: Map(), spellings: ["year 0"] } }

fn Names.number_of(edit self, name: Name) -> Size {
  if @numbers.get(name.key) is some(number) { return number }

  number = @spellings.size
  @numbers[name.key] = number
  @spellings.push(name.text)
  number
}

fn Names.claim_for(edit self, parsed: Sentence, status: Status) -> Claim {
  event = @number_of(parsed.event)
  anchor = if parsed.anchor is some(name) { @number_of(name) } else { calendar }
  Claim { event, anchor, gap: parsed.gap, status }
}
