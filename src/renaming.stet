// Renames an event in every claim that names it, and undoes that.
import unicode
import ./claims { Claim }
import ./sentence { Name, Role, parse_name, respelled, spelling_in, tidy }
import ./world { Obstacle, Phrasing, Phrasings, World }

// What a rename did to one claim: which of its names it changed, how the claim was before, and its
// words afterward.
pub data Change { role: Role, before: Phrasing, after: Text }

// The claims that a rename changed, by place.
pub type Rename = Map<Size, Change>

// The event's name, and how it's written in the first claim that has it.
pub fn first_spelling(world: World, event: Size) -> (Name, Text) {
  position = world.history.mentions[event][0]
  wording = world.sources[world.places[position]].wording
  {
    spelling = spelling_in(wording, role_of(event, world.history.claims[position]))
    (parse_name(spelling), tidy(spelling))
  } catch _ {
    panic("a claim in the history can be read")
  }
}

// Returns the world with the typed name for the event, and what that changed. If another event has
// that name, the two become one.
pub fn renamed(world: World, event: Size, typed: Str) -> (World, Rename) fails Obstacle {
  spelling = unicode.trim(typed).replace("\n", " ")
  var phrasings = Phrasings(), rename = Rename()
  for position in world.history.mentions[event] {
    at = world.places[position]
    role = role_of(event, world.history.claims[position])
    (before, after) = (world.sources[at].wording, reworded(world, at, role, spelling))
    if after == before { continue }

    phrasings[at] = world.phrasing(at, after)
    rename[at] = Change { role, before: world.phrasing(at, before), after }
  }

  later = world.with_phrasings(phrasings)

  // Events are numbered by their first mention, so a name that's free leaves every number alone.
  if not is_taken(world, event, spelling) and later.history.claims != world.history.claims {
    panic("a name that no other event has changes no claim's meaning")
  }

  (later, rename)
}

// Returns the world with the old name back in each claim that the rename changed.
pub fn undone(world: World, rename: Rename) -> World fails Obstacle {
  var phrasings = Phrasings()
  for at, change in rename {
    phrasings[at] = if world.sources[at].wording == change.after {
      change.before
    } else {
      // A later rename changed this claim too, and was then forgotten. Its work has to stay.
      spelling = spelling_in(change.before.wording, change.role) catch e {
        fail Obstacle.misread(at, e)
      }

      world.phrasing(at, reworded(world, at, change.role, spelling))
    }
  }

  world.with_phrasings(phrasings)
}

// Whether another event has this name.
fn is_taken(world: World, event: Size, spelling: Str) -> Bool {
  name = parse_name(spelling) catch _ { return false }
  world.event_named(name) is some(other) and other != event
}

fn role_of(event: Size, entry: Claim) -> Role {
  if entry.event == event { :event } else { :anchor }
}

fn reworded(world: World, at: Size, role: Role, spelling: Str) -> Text fails Obstacle {
  respelled(world.sources[at].wording, role, spelling) catch e { fail Obstacle.misread(at, e) }
}

// Finds an event of the world as it was before this rename was made, or undone.
pub fn follow_event(world: World, earlier: World, event: Size, rename: Rename) -> Size? {
  for at, _ in rename {
    :understood(position) = world.readings[at] else continue
    (before, after) = (earlier.history.claims[position], world.history.claims[position])
    if before.event == event { return after.event }
    if before.anchor == event { return after.anchor }
  }

  world.find_event(earlier, event)
}
