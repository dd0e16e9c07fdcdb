import ../model { Draft, drafted_world }

// What may be written where a claim should be.
const doubtful_lines = [
  "The war is over in 2080",
  "Adaeze is born between 2080 and 90",
  "[waiting] #EndSARS",
  "[waiting] // a note",
  "[waiting] [canon] flood",
  "[rejected]",
  `[rejected] "flood in 2000`,
]

test "a decision rewrites only its own line" {
  var world = World.read(story)
  expect world.text() == story
  expect world.decide(1, :canon) is none
  expect world.text() == story.replace("  Adaeze is", "[canon] Adaeze is")
}

test "what's saved reads back the same" (steps: List<(u8, Status)>) {
  var world = World.read(story)
  for (choice, status) in steps {
    before = world.text()
    if world.decide(choice % 3, status) is not none { expect world.text() == before }

    saved = World.read(world.text())
    expect saved.history.claims == world.history.claims and saved.sources == world.sources
  }
}

test "several statuses are given just when the file could hold them all" (
  drafts: List<Draft>,
  changes: List<(u8, Status)>,
) {
  world = drafted_world(drafts)
  if world.sources.is_empty() { return }

  statuses = Map.of(changes, ((choice, status)) => (Size(choice % world.sources.size), status))
  var lines = copy world.lines
  for place, status in statuses {
    lines[world.sources[place].line] = "[{status.name}] {world.sources[place].wording}"
  }

  by_hand = World.read(joined(lines)) catch _ {
    expect world.with_statuses(statuses) fails Refused { .. }
    return
  }

  decided = world.with_statuses(statuses)
  expect decided.text() == by_hand.text() and decided.readings == by_hand.readings
  expect decided.history.claims == by_hand.history.claims
}

test "a claim that's leaving the canon doesn't block one that's entering it" {
  world = World.read("war in 2080\n[canon] war in 2090\n")
  expect world.with_statuses(Map.of_pairs([(0, :canon), (1, :legend)])).text()
    == "[canon] war in 2080\n[legend] war in 2090\n"
}

test "whatever is decided, a doubtful sentence is kept, and stays out of the history" (
  insertions: List<(u8, u8)>,
  steps: List<(u8, Status)>,
) {
  var plain = World.read(story), lines = copy plain.lines
  for (line, choice) in insertions {
    lines.insert(line % (lines.size + 1), doubtful_lines[choice % doubtful_lines.size])
  }

  var world = World.read(joined(lines))
  sources = copy world.sources
  expect sources.size == 3 + insertions.size
  for (choice, status) in steps {
    place = choice % sources.size
    is_allowed = match plain.sources.find_where(
      source => source.wording == sources[place].wording
    ) {
      some(same) => plain.decide(same, status) is none
      none => status is :waiting | :rejected
    }

    before = world.status(place)
    expect (world.decide(place, status) is none) == is_allowed
    expect world.status(place) == if is_allowed { status } else { before }

    saved = World.read(world.text())
    expect saved.sources == sources and saved.readings == world.readings
    expect saved.history.claims == plain.history.claims and saved.events == plain.events
  }
}

test "a decision keeps the invisible characters in a writer's words" {
  wording = "👩\u{200d}🚀 lands before ☀\u{fe0f}"
  var world = World.read(wording)
  expect world.decide(0, :canon) is none and world.text() == "[canon] {wording}\n"
}
