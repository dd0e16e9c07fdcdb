import ../model { Draft, drafted_world }

fn World.rewritten(self, wordings: [(Size, Str)]) -> World {
  @with_lines(Map.of(wordings, ((place, wording)) => (place, @line_with(place, wording))))
}

test "rewriting keeps each line's mark and spacing" {
  world =
    World.read(story + "war in 1 \t\n").rewritten([(1, "a in 1"), (2, "b in 2"), (3, "c in 3")])
  expect world.text().ends_with("\n\n  a in 1\n## Danfo Ghosts\n[Legend]  b in 2\nc in 3 \t\n")
  expect world.events == ["year 0", "The Great Flood", "a", "b", "c"]
}

test "a rewritten line gets a mark just when it needs one" {
  wording = each("#EndSARS in 1", "[canon] war in 1", "\u{200b}war in 1")
  expect World.read("a in 1\n[Legend]b in 1\n").rewritten([(0, wording), (1, wording)]).text()
    == "[waiting] {wording}\n[Legend]{wording}\n"
}

test "a line from before a decision doesn't bring back the old mark" {
  var world = World.read("a in 1\n")
  earlier = world.line_with(0, "b in 1")
  expect world.decide(0, :legend) is none
  expect world.with_lines(Map.of_pairs([(0, earlier)])).text() == "[legend] b in 1\n"
}

test "rewriting is refused by the places of the claims in the way" {
  world = World.read("hm\n[canon] war in 1\nhm\n[canon] peace in 2\n")
  expect world.rewritten([(3, "war in 2")]) fails Obstacle.conflict([1, 3])
  expect world.rewritten([(3, "war after war")]) fails Obstacle.misread(3, :same_event)
}

test "claims are rewritten just when the file could hold them all" (
  drafts: List<Draft>,
  changes: List<(u8, u8)>,
) {
  world = drafted_world(drafts)
  if world.places.is_empty() { return }

  // Each change gives one claim another's words.
  var wordings = List<(Size, Str)>(), lines = copy world.lines
  for (choice, other) in changes {
    place = world.places[choice % world.places.size]
    wording = world.sources[world.places[other % world.places.size]].wording[..]
    wordings.push((place, wording))
    source = world.sources[place]
    lines[source.line] = world.lines[source.line].replace(source.wording, wording)
  }

  by_hand = World.read(joined(lines)) catch _ {
    expect world.rewritten(wordings) fails Obstacle.conflict(_)
    return
  }

  rewritten = world.rewritten(wordings)
  expect rewritten.text() == by_hand.text() and rewritten.sources == by_hand.sources
  expect rewritten.events == by_hand.events and rewritten.event_numbers == by_hand.event_numbers
  expect rewritten.history.claims == by_hand.history.claims
}
