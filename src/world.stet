// A shared world, and the text file that holds it:
//
//     # Salt Water, by Ngozi Eze
//     // A note, which the program ignores.
//     [canon] The Great Flood is in 2071
//     Adaeze is born twenty to thirty years before the Great Flood
//
// People edit this file too, so a change rewrites only the line that it's about.
import unicode
import ./claims { Claim, Status, calendar }
import ./history { Contradiction, History }
import ./sentence { Name, Sentence }

// Where a claim came from. `line` is its position among the file's lines.
pub data Source { story: Text, wording: Text, line: Size }

// `sources` has an item for each of the history's claims, and `events` a name for each event.
pub type World {
  lines: List<Text>,
  numbers: Map<Text, Size>,
  // The story that a claim at the end of the file would belong to.
  pub readonly last_story: Text,
  pub readonly sources: List<Source>,
  pub readonly events: List<Text>,
  pub readonly history: History,
}

pub data BadLine { number: Int, reason: Text }

pub fn BadLine.message(self) -> Text { "line {@number}: {@reason}" }

pub const unknown_story = "no story given"

pub fn World.read(text: Str) -> World fails BadLine {
  lines = text.lines().map(line => copy line)
  var names = Names.new(), sources = List<Source>(), claims = List<Claim>()
  var story: Text = unknown_story
  for index, line in lines {
    shown = sentence.visible(line)
    content = unicode.trim(shown)
    if content.is_empty() or content.starts_with("//") { continue }
    if title_of(content) is some(title) {
      story = if title.is_empty() { unknown_story } else { title }
      continue
    }

    if content.starts_with("#") {
      fail BadLine {
        number: index + 1,
        reason: "put a space after the # for a heading, or [waiting] in front for a claim",
      }
    }

    (status, wording) = split_mark(line) else fail BadLine {
      number: index + 1,
      reason: "a mark has to be [canon], [legend], [rejected] or [waiting]",
    }

    parsed = sentence.parse(wording) catch problem {
      fail BadLine { number: index + 1, reason: problem.message() }
    }

    claims.push(names.claim_for(parsed, status))
    sources.push(Source { story, wording, line: index })
  }

  history = History.of(names.spellings.size, claims) catch found {
    fail inconsistency(found, sources)
  }

  World {
    lines,
    numbers: names.numbers,
    last_story: story,
    sources,
    events: names.spellings,
    history,
  }
}

pub fn World.text(self) -> Text { joined(@lines) }

// Gives a claim a new status, or returns the contradiction that keeps it out of the canon.
pub fn World.decide(edit self, at: Size, status: Status) -> Contradiction? {
  if @history.decide(at, status) is some(found) { return found }

  source = @sources[at]
  @lines[source.line] = marked(status, source.wording)
  none
}

// Returns the world with one more claim in its queue, at the end of the file.
pub fn World.with_claim(self, story: Str, wording: Str) -> World fails BadLine {
  var text = @text()
  title = sentence.tidy(story)
  if title != @last_story {
    text.add(if text.is_empty() { "# {title}\n" } else { "\n# {title}\n" })
  }

  World.read("{text}{marked(:waiting, sentence.tidy(wording))}")
}

// Returns the world with a waiting claim in other words.
pub fn World.with_wording(self, at: Size, wording: Str) -> World fails BadLine {
  require @history.claims.get(at)?.status == :waiting

  var lines = copy @lines
  lines[@sources[at].line] = marked(:waiting, sentence.tidy(wording))
  World.read(joined(lines))
}

// Whether the canon has yet to name this event.
pub fn World.is_new(self, name: Name) -> Bool {
  event = @numbers.get(name.key) else return true
  @history.is_new(event)
}

// Finds a claim of an earlier version of this world by its words. Of several, it prefers one with
// the same story, then one with the same status, and then the nearest.
pub fn World.find_claim(self, earlier: World, at: Size) -> Size? {
  source = try earlier.sources.get(at)
  var matches = List<Size>()
  for position, other in @sources {
    if other.wording == source.wording { matches.push(position) }
  }

  matches.min_by(
    position => (
      @sources[position].story != source.story,
      @history.claims[position].status != earlier.history.claims[at].status,
      (position - at).abs(),
    )
  )
}

// Finds an event of an earlier version of this world by its name.
pub fn World.find_event(self, earlier: World, event: Size) -> Size? {
  for key, number in earlier.numbers {
    if number == event { return @numbers.get(key) }
  }

  none
}

fn joined(lines: [Text]) -> Text {
  var text = ""
  for line in lines { text.add("{line}\n") }
  text
}

// A heading has a space, or the line's end, after its # signs.
fn title_of(line: Str) -> Str? {
  (signs, title) = unicode.split_prefix_where(line, char => not char.is_space())
  if signs.starts_with("#") and signs.trim_chars("#").is_empty() {
    unicode.trim(title)
  } else {
    none
  }
}

// A claim that has no mark is waiting. Its words are saved again, so they keep any invisible
// characters, which may hold an emoji together.
fn split_mark(line: Str) -> (Status, Str)? {
  (_, content) =
    unicode.split_prefix_where(line, char => char.is_space() or unicode.is_default_ignorable(char))
  inside = content.strip_prefix("[") else return (:waiting, unicode.trim(content))
  (mark, rest) = inside.cut(']')
  (try Status.from_name(sentence.visible(mark).lower_ascii()), unicode.trim(try rest))
}

fn marked(status: Status, wording: Str) -> Text { "[{status.name}] {wording}" }

fn inconsistency(found: Contradiction, sources: [Source]) -> BadLine {
  var reason = "these claims are marked [canon], but can't all be true:"
  for at in found.chain + [found.refused] {
    reason.add("\n  line {sources[at].line + 1}: {sources[at].wording}")
  }

  BadLine { number: sources[found.refused].line + 1, reason }
}

// Numbers the events in order of first mention, and keeps the first spelling of each.
type Names { numbers: Map<Text, Size>, spellings: List<Text> }

fn Names.new() -> Names { Names { numbers: Map(), spellings: ["year 0"] } }

fn Names.number_of(edit self, name: Name) -> Size {
  if @numbers.get(name.key) is some(number) { return number }

  number = @spellings.size
  @numbers[name.key] = number
  @spellings.push(name.text)
  number
}

fn Names.claim_for(edit self, parsed: Sentence, status: Status) -> Claim {
  event = @number_of(parsed.event)
  anchor = if parsed.anchor is some(name) { @number_of(name) } else { calendar }
  Claim { event, anchor, gap: parsed.gap, status }
}
