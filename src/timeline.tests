import ./model { canon_of, empty_history, model_span, take_step }
import ./claims { Claim }

test "the timeline has each event's years and sources" {
  world = World.read("""
    # Salt Water
    [canon] the flood in 2071
    [canon] Ada is born 20 to 30 years before the flood
    [legend] Olokun rises before the flood
    # Danfo Ghosts
    [canon] Ada is born after 2044
    [canon] the last run after the first run
    [rejected] the war in 2000
    the peace in 2001
    """)
  expect markdown(world) == """
    # Timeline

    ## Dated

    - **2045 to 2051: Ada is born**
      - Claim 2: Ada is born 20 to 30 years before the flood — *Salt Water* (sets the latest year)
      - Claim 4: Ada is born after 2044 — *Danfo Ghosts* (sets the earliest year)
    - **2071: the flood**
      - Claim 1: the flood in 2071 — *Salt Water* (sets the date)
      - Claim 2: Ada is born 20 to 30 years before the flood — *Salt Water*
      - Legend 3: Olokun rises before the flood — *Salt Water*

    ## Not yet dated

    - **the first run**
      - Claim 5: the last run after the first run — *Danfo Ghosts*
    - **the last run**
      - Claim 5: the last run after the first run — *Danfo Ghosts*

    ## Only in legend

    - **Olokun rises**
      - Legend 3: Olokun rises before the flood — *Salt Water*

    """
}

test "no event is listed after one that has to be later" (steps: List<model.Step>) {
  var history = empty_history()
  for step in steps { take_step(edit history, step) }

  listed = entries(history)
  for index, entry in listed {
    expect entry.dates.span == model_span(canon_of(history), entry.event, calendar)
    for above in listed[..index] {
      gap = model_span(canon_of(history), entry.event, above.event)
      expect above.section() != entry.section() or not (gap.most is some(most) and most < 0)
    }
  }
}

// The steps that come under this heading.
fn steps_under(found: [Reason], title: Str) -> List<Step> {
  var steps = List<Step>()
  start = found.find(:heading(title)) else return steps
  for reason in found[start + 1..] {
    :step(step) = reason else break
    steps.push(step)
  }

  steps
}

// Checks that the steps add up to these years for the event, and that each follows from those so
// far.
fn check_chain(history: History, steps: [Step], event: Size, years: Span) {
  var used = List<Claim>()
  for step in steps {
    expect history.claims[step.position].status is :canon and step.anchor == calendar
    used.push(history.claims[step.position])
    implied = model_span(used, step.event, calendar)
    expect step.span.least == if years.least is none { none } else { implied.least }
    expect step.span.most == if years.most is none { none } else { implied.most }
  }

  expect (steps.last()?.event else event) == event and (steps.last()?.span else Span {}) == years
}

test "an event's reasons lead to its years, and cite all its sources" (steps: List<model.Step>) {
  var history = empty_history()
  for step in steps { take_step(edit history, step) }

  for entry in entries(history) {
    found = reasons(history, entry)
    years = model_span(canon_of(history), entry.event, calendar)
    both = steps_under(found, "Its years follow from")
    if both.is_empty() {
      earliest = steps_under(found, "Its earliest year follows from")
      latest = steps_under(found, "Its latest year follows from")
      check_chain(history, earliest, entry.event, Span { least: years.least })
      check_chain(history, latest, entry.event, Span { most: years.most })
    } else {
      check_chain(history, both, entry.event, years)
    }

    for position, source in history.claims {
      if not source.mentions(entry.event) { continue }
      is_cited = found.any(
        reason => reason == :source(position)
          or (reason is :step(step) and step.position == position)
      )
      expect is_cited == (source.status is :canon | :legend)
    }
  }
}

test "a writer's text can't inject markup or escape codes" {
  text = markdown(World.read("# *A*\n[canon] <b>\x1b war in 1"))
  expect text.contains(`\<b\>`) and text.contains(`*\*A\**`) and not text.contains("\x1b")
}
