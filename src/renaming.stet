// Renames an event in every claim that names it, and undoes that.
import unicode
import ./claims { Claim }
import ./following { same_event }
import ./line_breaks { on_one_line }
import ./sentence { Name, Role, parse, parse_name, respelled, spelling_in }
import ./texts { tidy }
import ./world { Obstacle, ClaimLine, ClaimLines, World, differs_only_in }

// What a rename did to one claim: which of its names it changed, how the claim was before, and its
// words afterward.
pub data Change { role: Role, before: ClaimLine, after: Text }

// The claims that a rename changed, by place.
pub type Rename = Map<Size, Change>

// The event's name, and how it's written in the first claim that has it.
pub fn first_spelling(world: World, event: Size) -> (Name, Text) {
  position = world.history.mentions[event][0]
  wording = world.sources[world.places[position]].wording
  role = role_of(event, world.history.claims[position])
  (read, spelling) = (parse(wording), spelling_in(wording, role)) catch _ {
    panic("a claim in the history can be read")
  }

  (if role is :anchor and read.anchor is some(name) { name } else { read.event }, tidy(spelling))
}

// Returns the world with the typed name for the event, and what that changed. If another event has
// that name, the two become one.
pub fn renamed(world: World, event: Size, typed: Str) -> (World, Rename) fails Obstacle {
  // All the planned changes are made, and no others.
  claim if succeeds {
    plan(world, event, spelling_of(typed)) returns planned and identical(result.1, planned)
  }

  claim if succeeds {
    differs_only_in(result.0, world, result.1.keys())
      and every place, change in result.1 { result.0.sources.get(place)?.wording == change.after }
  }

  // Ranges and verdicts are exact for the history's claims, and those stay as they are.
  claim if succeeds and not is_taken(world, event, spelling_of(typed)) {
    result.0.history.claims == world.history.claims
  }

  spelling = spelling_of(typed)
  rename = plan(world, event, spelling)
  var new_lines = ClaimLines()
  for place, change in rename {
    invariant every each: Size {
      new_lines.get(each)?.wording == if _rest.has(each) { none } else { rename.get(each)?.after }
    }

    new_lines[place] = world.line_with(place, change.after)
  }

  later = world.with_lines(new_lines)

  // Events are numbered by their first mention, so a name that's free leaves every number alone.
  if not is_taken(world, event, spelling) and later.history.claims != world.history.claims {
    panic("a name that no other event has changes no claim's meaning")
  }

  (later, rename)
}

// Works out the new words of each claim that names the event, unless it has them already.
fn plan(world: World, event: Size, spelling: Str) -> Rename fails Obstacle {
  // No other claim is touched, and the undo has each one's old words.
  claim if succeeds {
    every place, change in result {
      is_named_at(event, world, place)
        and world.sources.get(place)?.wording == change.before.wording
    }
  }

  // None is left out.
  claim if succeeds {
    every position, entry in world.history.claims {
      if entry.event == event or entry.anchor == event {
        place = world.places[position]
        respelled_claim(world, place, role_of(event, entry), spelling) returns wording
          and (result.get(place)?.after else world.sources[place].wording) == wording
      }
    }
  }

  var rename = Rename()
  for position, entry in world.history.claims {
    invariant every each, other in world.history.claims {
      other_place = world.places[each]
      if each < position and other.mentions(event) {
        respelled_claim(world, other_place, role_of(event, other), spelling) returns wording
          and (rename.get(other_place)?.after else world.sources[other_place].wording) == wording
      } else {
        not rename.has(other_place)
      }
    }

    if not entry.mentions(event) { continue }

    (place, role) = (world.places[position], role_of(event, entry))
    (before, after) = (world.sources[place].wording, respelled_claim(world, place, role, spelling))
    if after != before {
      rename[place] = Change { role, before: world.line_with(place, before), after }
    }
  }

  rename
}

spec fn is_named_at(event: Size, world: World, place: Size) -> Bool {
  world.readings.get(place) is some(:understood(position))
    and world.history.claims.get(position) is some(entry)
    and (entry.event == event or entry.anchor == event)
}

fn spelling_of(typed: Str) -> Text { on_one_line(unicode.trim(typed)) }

// Returns the world with the old name back in each claim that the rename changed.
pub fn undone(world: World, rename: Rename) -> World fails Obstacle {
  // Nothing else changes, and a claim that's as the rename left it gets its old words back.
  claim if succeeds {
    differs_only_in(result, world, rename.keys()) and every place, change in rename {
      if world.sources.get(place)?.wording == change.after {
        result.sources.get(place)?.wording == change.before.wording
      }
    }
  }

  var new_lines = ClaimLines()
  for place, change in rename {
    invariant every each, _ in new_lines { rename.has(each) }
    invariant every each, made in rename {
      if not _rest.has(each) and world.sources.get(each)?.wording == made.after {
        new_lines.get(each) == made.before
      }
    }

    new_lines[place] = if world.sources[place].wording == change.after {
      change.before
    } else {
      // A later rename changed this claim too, and was then forgotten. Its work has to stay.
      spelling = spelling_in(change.before.wording, change.role) catch e {
        fail Obstacle.misread(place, e)
      }

      world.line_with(place, respelled_claim(world, place, change.role, spelling))
    }
  }

  world.with_lines(new_lines)
}

// Whether another event has this name.
fn is_taken(world: World, event: Size, spelling: Str) -> Bool {
  name = parse_name(spelling) catch _ { return false }
  world.event_named(name) is some(other) and other != event
}

fn role_of(event: Size, entry: Claim) -> Role {
  if entry.event == event { :event } else { :anchor }
}

fn respelled_claim(world: World, place: Size, role: Role, spelling: Str) -> Text fails Obstacle {
  respelled(world.sources[place].wording, role, spelling) catch e {
    fail Obstacle.misread(place, e)
  }
}

// Finds an event of the world as it was before this rename was made, or undone.
pub fn follow_event(world: World, earlier: World, event: Size, rename: Rename) -> Size? {
  for place, _ in rename {
    :understood(position) = world.readings[place] else continue
    (before, after) = (earlier.history.claims[position], world.history.claims[position])
    if before.event == event { return after.event }
    if before.anchor == event { return after.anchor }
  }

  same_event(world, earlier, event)
}
