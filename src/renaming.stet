// Renames an event in every claim that names it.
import unicode
import ./claims { Claim }
import ./sentence { Name, Role, parse_name, respelled, spelling_in, tidy }
import ./world { Obstacle, Phrasings, World }

// The event's name, and how it's written in the first claim that has it.
pub fn first_spelling(world: World, event: Size) -> (Name, Text) {
  position = world.history.mentions[event][0]
  wording = world.sources[world.places[position]].wording
  {
    spelling = spelling_in(wording, role_of(event, world.history.claims[position]))
    (parse_name(spelling), tidy(spelling))
  } catch _ {
    panic("a claim in the history can be read")
  }
}

// Returns the world with the typed name for the event, and the places of the claims that changed.
// If another event has that name, the two become one.
pub fn renamed(world: World, event: Size, typed: Str) -> (World, List<Size>) fails Obstacle {
  spelling = unicode.trim(typed).replace("\n", " ")
  var phrasings = Phrasings()
  for position in world.history.mentions[event] {
    at = world.places[position]
    wording = reworded(world, at, role_of(event, world.history.claims[position]), spelling)
    if wording != world.sources[at].wording { phrasings[at] = world.phrasing(at, wording) }
  }

  after = world.with_phrasings(phrasings)

  // Events are numbered by their first mention, so a name that's free leaves every number alone.
  if not is_taken(world, event, spelling) and after.history.claims != world.history.claims {
    panic("a name that no other event has changes no claim's meaning")
  }

  (after, phrasings.keys())
}

// Whether another event has this name.
fn is_taken(world: World, event: Size, spelling: Str) -> Bool {
  name = parse_name(spelling) catch _ { return false }
  world.event_named(name) is some(other) and other != event
}

fn role_of(event: Size, entry: Claim) -> Role {
  if entry.event == event { :event } else { :anchor }
}

fn reworded(world: World, at: Size, role: Role, spelling: Str) -> Text fails Obstacle {
  respelled(world.sources[at].wording, role, spelling) catch e { fail Obstacle.misread(at, e) }
}

// Finds an event of the world as it was before the claims at these places had a name changed.
pub fn follow_event(world: World, earlier: World, event: Size, changed: [Size]) -> Size? {
  for at in changed {
    :understood(position) = world.readings[at] else continue
    (before, after) = (earlier.history.claims[position], world.history.claims[position])
    if before.event == event { return after.event }
    if before.anchor == event { return after.anchor }
  }

  world.find_event(earlier, event)
}
