// The report on one story, in Markdown, for a writer who has never seen the program.
import ./claims { Claim, Status }
import ./clash { Clash, is_waiting, waiting_link }
import ./escaping { escaped, escaped_heading }
import ./phrases
import ./texts { folded, visible }
import ./trial { Mark, Trial }
import ./world { World }

// An exact title wins. Otherwise these are the titles that have this part, whatever its case.
pub fn matching(titles: [Text], typed: Str) -> List<Text> {
  exact = visible(typed)
  if titles.has(exact) { return [exact] }
  part = search_key(typed)
  titles.filter(title => search_key(title).contains(part))
}

// The bars keep `folded` from trimming a space that tells "Sun King" from "Sunrise".
fn search_key(text: Str) -> Text { folded("|{text}|").trim_prefix("|").trim_suffix("|") }

pub fn markdown(world: World, title: Str) -> Text {
  trial = Trial.of(world, title)
  heading = escaped_heading(title)
  var text = "# {heading}\n\n**Verdict:** {verdict(trial.mark(world))}\n\n{introduction}\n"
  problems = Set.of(trial.problems)
  for place in world.claims_of(title) {
    status = world.status(place)
    text.add("\n## #{place + 1}: {status.name}\n\n“{escaped(world.sources[place].wording)}”\n\n")
    text.add("{meaning(status)}")
    text.add(match world.readings[place] {
      :unreadable(reason, _) => " It can't be read: {escaped(reason)}.\n"
      :understood(position) => {
        entry = world.history.claims[position]
        match status {
          :canon => "\n"
          :waiting if problems.has(place) => explanation(world, entry, trial.clash(position))
          :waiting => " It passes: it fits the canon and the claims that passed before it.\n"
          :legend | :rejected => match Clash.of(world.history, position) {
            some(clash) => explanation(world, entry, clash)
            none => " It fits the canon as it stands today.\n"
          }
        }
      }
    })
  }

  text
}

const introduction = """
  The canon is our world's accepted history. Any claim that's still undecided is tried in order,
  against the canon and those of this story's claims that passed before it. A claim's number is its
  place among the claims of all the stories.
  """

table verdict(mark: Mark) -> Str {
  :nothing_waiting => "Every claim has been decided."
  :passes          => "✓ Its waiting claims can all be true together with the canon."
  :unreadable      => "? It can't be admitted until every waiting claim can be read."
  :clashes         => "✗ Its waiting claims can't all be true together with the canon."
}

table meaning(status: Status) -> Str {
  :waiting  => "The editor has yet to decide on this."
  :canon    => "This is accepted history."
  :legend   => "This is kept as a tale that people tell, and sets no dates."
  :rejected => "The editor has turned this down."
}

fn explanation(world: World, entry: Claim, clash: Clash) -> Text {
  var text = " {clash.summary(world)}.\n\n"
  for (title, span) in [("Claimed", entry.gap), ("Allowed", clash.allowed)] {
    when = phrases.when(span, entry.anchor, world.events)
    text.add("- {title} for “{escaped(world.events[entry.event])}”: {escaped(when)}\n")
  }

  text.add("\nIt can't be true along with the following:\n\n")
  for step in clash.steps {
    place = world.places[step.position]
    source = world.sources[place]
    note = if is_waiting(world, step) { " {waiting_link}" } else { "" }
    text.add("- #{place + 1} {escaped(source.wording)}{note} — *{escaped(source.story)}*\n")
    conclusion = phrases.when(step.span, step.anchor, world.events)
    text.add("  - So for “{escaped(world.events[step.event])}”: {escaped(conclusion)}\n")
  }

  text
}
