// The world's events in order, each with its years and its sources.
import ./claims { Claim, Span, Status, calendar }
import ./escaping { escaped }
import ./history { History }
import ./phrases
import ./ranges { Dates, dates_of_all, is_exact, range_of }
import ./steps { Step, explain }
import ./world { World }

pub table Section | title: Str {
  dated           | "Dated"
  undated         | "Not yet dated"
  legendary       | "Only in legend"
}

// `canon` and `legends` are the positions of the claims that name the event.
pub data Entry { event: Size, dates: Dates, canon: List<Size>, legends: List<Size> }

pub fn Entry.section(self) -> Section {
  if @canon.is_empty() { return :legendary }
  if @dates.span.least is none and @dates.span.most is none { :undated } else { :dated }
}

// Lists the events that the canon or a legend names. Within a section, an event never comes after
// one that the canon says is later.
pub fn entries(history: History) -> List<Entry> {
  claim is_right_timeline(result, history)

  var found = List<Entry>()
  for event, dates in dates_of_all(history) {
    invariant every source in history.claims {
      if source.status is :canon | :legend {
        (source.event >= event or is_listed(source.event, found))
          and (source.anchor >= event or is_listed(source.anchor, found))
      }
    }

    canon = naming(history, event, :canon)
    legends = naming(history, event, :legend)
    if event != calendar and canon.size + legends.size > 0 {
      found.push(Entry { event, dates, canon, legends })
    }
  }

  // Open ends tie, and then the history's own years give an order that fits the canon.
  found.sort_by(entry => {
    span = entry.dates.span
    start = (span.least is not none, span.least else 0)
    end = (span.most is none, span.most else 0)
    (
      Int(entry.section()),
      start,
      end,
      if entry.canon.is_empty() { 0 } else { history.years[entry.event] },
    )
  })

  found
}

fn naming(history: History, event: Size, status: Status) -> List<Size> {
  require event < history.mentions.size

  claim are_sources(result, history.claims, event, status)

  history.mentions[event].filter(position => history.claims[position].status == status)
}

// Each entry has its exact years and all its sources, and no event that has a source is left out.
pub spec fn is_right_timeline(listed: [Entry], history: History) -> Bool {
  (every entry in listed {
    is_exact(entry.dates.span, history.claims, entry.event, calendar)
      and are_sources(entry.canon, history.claims, entry.event, :canon)
      and are_sources(entry.legends, history.claims, entry.event, :legend)
      and entry.canon.size + entry.legends.size > 0
  })
    and every source in history.claims {
      if source.status is :canon | :legend {
        is_listed(source.event, listed) and is_listed(source.anchor, listed)
      }
    }
}

spec fn is_listed(event: Size, listed: [Entry]) -> Bool {
  event == calendar or any entry in listed { entry.event == event }
}

// These are the positions of just the claims with this status that name the event.
spec fn are_sources(positions: [Size], claims: [Claim], event: Size, status: Status) -> Bool {
  (every position in positions { position < claims.size }) and every position, source in claims {
    positions.has(position)
      == (source.status == status and (source.event == event or source.anchor == event))
  }
}

// A line of the answer to "why then?".
pub type Reason = heading(Text) | step(Step) | source(position: Size)

// The chains that set an event's years, and then the other claims that name it.
pub fn reasons(history: History, entry: Entry) -> List<Reason> {
  range = range_of(history, entry.event, calendar)
  earliest = explain(history.claims, calendar, range.earliest, :earlier)
  latest = explain(history.claims, calendar, range.latest, :later)

  var found = List<Reason>()
  if range.earliest == range.latest {
    steps = List.filled_by(latest.size, index => Step {
      ..latest[index],
      span: Span { least: earliest[index].span.least, most: latest[index].span.most },
    })

    add_group(edit found, "Its years follow from", steps.map(step => Reason.step(step)))
  } else {
    add_group(edit found, "Its earliest year follows from", earliest.map(step => Reason.step(step)))
    add_group(edit found, "Its latest year follows from", latest.map(step => Reason.step(step)))
  }

  others = entry.canon.filter(
    position => entry.dates.earliest != position and entry.dates.latest != position
  )
  title = if found.is_empty() { "In the canon" } else { "Also in the canon" }
  add_group(edit found, title, others.map(position => Reason.source(position)))
  add_group(edit found, "Legend has it", entry.legends.map(position => Reason.source(position)))
  found
}

fn add_group(edit found: List<Reason>, heading: Str, items: [Reason]) {
  if items.is_empty() { return }
  found.push(:heading(heading))
  found.extend(items)
}

pub fn markdown(world: World) -> Text {
  var text = "# Timeline\n", section: Section? = none
  for entry in entries(world.history) {
    if section != entry.section() { text.add("\n## {entry.section().title}\n\n") }
    section = entry.section()

    years = if section == :dated { "{phrases.dates(entry.dates.span)}: " } else { "" }
    text.add("- **{years}{escaped(world.events[entry.event])}**\n")
    for position in entry.canon {
      text.add("  - Claim {citation(world, position)}{role(entry.dates, position)}\n")
    }

    for position in entry.legends { text.add("  - Legend {citation(world, position)}\n") }
  }

  text
}

fn citation(world: World, position: Size) -> Text {
  place = world.places[position]
  source = world.sources[place]
  "{place + 1}: {escaped(source.wording)} — *{escaped(source.story)}*"
}

fn role(dates: Dates, position: Size) -> Str {
  match (dates.earliest == position, dates.latest == position) {
    (true, true) => " (sets the date)"
    (true, false) => " (sets the earliest year)"
    (false, true) => " (sets the latest year)"
    (false, false) => ""
  }
}
