// Claims and events are numbered by their order in the file, so an edit can renumber them. This
// finds where one from an earlier version of a world is now.
import ./world { World }

// Finds any claim that has the words of the one that was at this place, which is enough for a
// cursor. Of several, it prefers one with the same story, then one with the same status, and then
// the nearest.
pub fn best_match(world: World, earlier: World, place: Size) -> Size? {
  source = try earlier.sources.get(place)
  var matches = List<Size>()
  for candidate, other in world.sources {
    if other.wording == source.wording { matches.push(candidate) }
  }

  matches.min_by(
    candidate => (
      world.sources[candidate].story != source.story,
      world.status(candidate) != earlier.status(place),
      (candidate - place).abs(),
    )
  )
}

// Finds the very claim that was at this place, as a picked link needs. It gives up rather than
// settle for another that has the same words.
pub fn same_claim(world: World, earlier: World, place: Size) -> Size? {
  source = earlier.sources[place]
  old_copies = copies_by_story(earlier, source.wording)
  copies = copies_by_story(world, source.wording)

  // If the words have left their story, they may have gone to one that didn't have them.
  arrivals = copies.keys().filter(title => not old_copies.has(title))
  story = if not copies.has(source.story) and arrivals is [title] { title } else { source.story }
  (before, after) = (try old_copies.get(source.story), try copies.get(story))

  // A story's copies are told apart by their order, or else by their order among those of a status.
  if before.size == after.size { return after[try before.find(place)] }

  status = earlier.status(place)
  alike_before = before.filter(candidate => earlier.status(candidate) == status)
  alike_after = after.filter(candidate => world.status(candidate) == status)
  if alike_before.size == alike_after.size { return alike_after[try alike_before.find(place)] }

  // Copies that were only added below it leave it where it was.
  if after.first_items(before.size) == before { place } else { none }
}

// The places of the claims that have these words.
fn copies_by_story(world: World, wording: Str) -> Map<Text, List<Size>> {
  var copies = Map<Text, List<Size>>()
  for place, source in world.sources {
    if source.wording == wording { copies.get_or_insert(source.story, []).push(place) }
  }

  copies
}

// Finds a claim of the story that had the claim at this place. If no story has that title now, it's
// taken to have been retitled, and the claim is found by its words.
pub fn same_story(world: World, earlier: World, place: Size) -> Size? {
  source = try earlier.sources.get(place)
  world.sources.find_where(other => other.story == source.story)
    else best_match(world, earlier, place)
}

// Finds an event by its name.
pub fn same_event(world: World, earlier: World, event: Size) -> Size? {
  for key, number in earlier.event_numbers {
    if number == event { return world.event_numbers.get(key) }
  }

  none
}

test "a claim is found again, and another with its words isn't taken for it" {
  (canon, waiting, other) = ("[canon] war in 1\n", "war in 1\n", "rain in 2\n")
  (before, place, after, found): (Text, Size, Text, Size?) = each(
    ("# A\n{canon}# B\n{canon}", 0, "# B\n{canon}# A\n{canon}", some(1)),
    ("# A\n{canon}# B\n{canon}", 0, "# B\n{canon}# Retitled\n{canon}", some(1)),
    ("# A\n{canon}# B\n{canon}", 0, "# A\n{other}# B\n{canon}", none),
    ("{canon}{canon}", 1, "{other}{canon}{canon}", some(2)),
    ("{canon}{canon}", 0, "{waiting}{canon}", some(0)),
    ("{canon}{canon}", 0, "{other}{canon}", none),
    ("{canon}{canon}", 0, "{canon}", none),
    ("{canon}", 0, "{waiting}{canon}", some(1)),
    ("{canon}", 0, "{canon}{canon}", some(0)),
  )
  expect same_claim(World.read(after), World.read(before), place) == found
}
