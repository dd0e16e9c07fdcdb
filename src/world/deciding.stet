// Gives claims new statuses.
part of world

// Why a claim can't be given a status.
pub type Refusal = contradicted | unreadable(reason: Text)

pub data Refused { place: Size, refusal: Refusal }

// The status to give each of some claims, by place.
pub type Statuses = Map<Size, Status>

// Gives the claim at this place a new status, or returns why it can't have it.
pub fn World.decide(edit self, place: Size, status: Status) -> Refusal? {
  match @readings[place] {
    :understood(position) => if @history.decide(position, status) is not none {
      return :contradicted
    }
    :unreadable(reason, _) => {
      if needs_meaning(status) { return :unreadable(reason) }
      @readings[place] = :unreadable(reason, status is :rejected)
    }
  }

  source = @sources[place]
  @lines[source.line] = marked(status, source.wording)
  none
}

// Returns the world with all of these statuses given, or fails with a claim that can't have its
// own. Admissions are tried in the order given.
pub fn World.with_statuses(self, statuses: Statuses) -> World fails Refused {
  require statuses.all((place, _) => place < @sources.size)

  claim if succeeds { is_decided(result, self, statuses) } else { not can_decide(self, statuses) }

  // Admissions come last, so that a claim that's leaving the canon can't block one.
  changes = statuses.entry_list()
  ordered = changes.filter(change => change.value is not :canon)
    + changes.filter(change => change.value is :canon)

  var world = copy self
  for done, change in ordered {
    invariant world.sources == @sources and world.places == @places
    invariant every place in 0..@sources.size {
      if any earlier in ordered[..done] { earlier.key == place } {
        is_given(world, self, place, statuses.get(place))
      } else {
        is_given(world, self, place, none)
      }
    }

    (place, status) = (change.key, change.value)
    prove statuses.get(place) == status
    proof admits_if_decidable(world, self, statuses, place)

    // One claim can afford a search of the whole canon, but each claim of a long story can't.
    if status is :canon and statuses.size > 1 and world.readings[place] is :understood(position) {
      _ = world.history.ease(position)
    }

    if world.decide(place, status) is some(refusal) { fail Refused { place, refusal } }
  }

  world
}

// These claims have these statuses, and all the others are as they were.
pub spec fn is_decided(after: World, before: World, statuses: Statuses) -> Bool {
  after.sources == before.sources
    and after.places == before.places
    and every place in 0..before.sources.size {
      is_given(after, before, place, statuses.get(place))
    }
}

// The claim at this place is as it was, but for any new status. One that can't be read is only ever
// waiting or rejected.
spec fn is_given(after: World, before: World, place: Size, new_status: Status?) -> Bool {
  match before.readings.get(place) {
    some(:understood(position)) => before.history.claims.get(position) is some(entry)
      and after.readings.get(place) == before.readings.get(place)
      and after.history.claims.get(position)
        == Claim { ..entry, status: new_status else entry.status }
    some(:unreadable(reason, _)) => match new_status {
      some(status) => status is :waiting | :rejected
        and after.readings.get(place) == :unreadable(reason, status is :rejected)
      none => after.readings.get(place) == before.readings.get(place)
    }
    none => false
  }
}

// All that's in the canon partway through will be in it once these statuses are given.
spec fn is_canon_kept(partway: World, before: World, statuses: Statuses) -> Bool {
  every position, entry in partway.history.claims {
    before.places.get(position) is some(place)
      and before.history.claims.get(position) is some(first)
      and entry == Claim { ..first, status: entry.status }
      and (entry.status is not :canon or (statuses.get(place) else first.status) is :canon)
  }
}

// So an admission can only be refused if the statuses as a whole are impossible.
proof fn admits_if_decidable(partway: World, before: World, statuses: Statuses, place: Size) {
  claim if is_canon_kept(partway, before, statuses)
      and statuses.get(place) == :canon
      and can_decide(before, statuses)
      and before.readings.get(place) is some(:understood(position))
      and partway.history.claims.get(position) is some(entry) {
    can_join(entry, partway.history.claims)
  }
}

// With these statuses, the canon and the legends could all be read, and the canon could be true.
pub spec fn can_decide(world: World, statuses: Statuses) -> Bool {
  any dating: Dating {
    every place, reading in world.readings {
      match reading {
        :understood(position) => world.history.claims.get(position) is some(entry)
          and ((statuses.get(place) else entry.status) is not :canon
            or is_true(entry, dating.years))
        :unreadable(_, _) => statuses.get(place) is not some(:canon | :legend)
      }
    }
  }
}
