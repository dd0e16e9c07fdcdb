// The claims, what has been decided about each, and the rule that the canon is consistent.
import ./chains { end_of }
import ./claims { Claim, Dating, Status, Years, can_join, fits_all, fits_canon, is_true }
import ./nudge { nudge }
import ./search { Reach }

// `years` is one way to date every event. It's the evidence that the canon is consistent, and the
// editor never sees it. `mentions` has, for each event, the positions of the claims that name it.
pub type History {
  pub readonly claims: List<Claim>,
  pub readonly years: List<Years>,
  pub readonly mentions: List<List<Size>>,
}
  // All the claims in the canon can be true together, in whole-numbered years.
  claim fits_canon(@claims, @years)
  claim @mentions.size == @years.size
  claim every position, entry in @claims {
    entry.event < @mentions.size
      and entry.anchor < @mentions.size
      and @mentions[entry.event].has(position)
      and @mentions[entry.anchor].has(position)
  }
  claim every event, positions in @mentions {
    every position in positions {
      position < @claims.size and @claims[position].mentions(event)
    }
  }

// The claim at `refused` can't be true along with the canon claims in `chain`, which lead from its
// anchor to its event.
pub data Contradiction { refused: Size, chain: List<Size> }

pub spec fn is_real(found: Contradiction, claims: [Claim]) -> Bool {
  found.refused < claims.size
    and (every position in found.chain {
      position < claims.size and claims[position].status is :canon
    })
    and end_of(claims, claims[found.refused].anchor, found.chain) == claims[found.refused].event
    and every dating: Dating {
      not (is_true(claims[found.refused], dating.years)
        and fits_all(claims, found.chain, dating.years))
    }
}

// Starts with no claims, and with an event for each of these years.
pub fn History.new(take years: List<Years>) -> History {
  claim result.claims.is_empty() and result.years == old years

  History { claims: [], mentions: List.filled(years.size, List<Size>()), years }
}

// Restores a history, or fails with a Contradiction if its canon isn't consistent.
pub fn History.of(event_count: Size, claims: [Claim]) -> History {
  require claims.all(entry => entry.event < event_count and entry.anchor < event_count)

  claim if succeeds { result.claims == claims and result.years.size == event_count }

  // The claims that are blamed are all in the canon, and really do conflict.
  claim if fails Contradiction(found) {
    is_real(found, claims) and claims[found.refused].status is :canon
  }

  // A consistent canon is never refused.
  claim if any dating: Dating { fits_canon(claims, dating.years) } { succeeds }

  var history = History.new(first_guess(event_count, claims))
  for position, entry in claims {
    history.propose(Claim { ..entry, status: :waiting })
    if history.decide(position, entry.status) is some(found) { fail found }
  }

  history
}

// This only limits how long is spent guessing. A poor guess is slower to finish, but never wrong.
const guessing_rounds = 50

// Returns years that usually fit the whole canon, so that restoring it doesn't take a search for
// each claim. These are rounds of Bellman and Ford's method, forward and backward in turn.
fn first_guess(event_count: Size, claims: [Claim]) -> List<Years> {
  claim result.size == event_count

  canon = claims.filter(entry => entry.status is :canon)
  var years = List<Years>.filled(event_count, 0)
  for round in 0..guessing_rounds {
    before = copy years
    for index in 0..canon.size {
      entry = canon[if round % 2 == 0 { index } else { canon.size - 1 - index }]
      for from in [entry.anchor, entry.event] {
        limit = entry.limit(from, :later) else continue
        to = entry.other(from)
        years[to] = min(years[to], years[from] + limit)
      }
    }

    if years == before { break }
  }

  years
}

// Whether no claim in the canon names this event, leaving out the one at `besides`.
pub fn History.is_new(self, event: Size, besides: Size? = none) -> Bool {
  require event < @mentions.size

  claim result == every position, entry in @claims {
    if entry.status is :canon and besides != position {
      entry.event != event and entry.anchor != event
    }
  }

  not @mentions[event].any(position => besides != position and @claims[position].status is :canon)
}

// Adds a claim to the queue.
pub fn History.propose(edit self, entry: Claim) {
  require entry.status is :waiting
  require entry.event < @years.size and entry.anchor < @years.size

  claim @claims == old @claims + [entry] and @years == old @years

  @mentions[entry.event].push(@claims.size)
  @mentions[entry.anchor].push(@claims.size)
  @claims.push(entry)
}

// Gives a claim a new status, or returns the contradiction that keeps it out of the canon.
pub fn History.decide(edit self, position: Size, status: Status) -> Contradiction? {
  require position < @claims.size

  claim @years.size == old @years.size

  // A decision changes the status of that claim, and nothing else.
  claim if result is none {
    @claims == (old @claims).with_item_at(position, Claim { ..(old @claims)[position], status })
  }

  // Only an admission is ever refused, and only for a real contradiction. It changes nothing.
  claim if result is some(found) {
    status is :canon and found.refused == position and is_real(found, @claims) and self == old self
  }

  if status is :canon and not @is_met(position) {
    match @make_room(position) {
      :dated(years) => @years = years
      :blocked(found) => return found
    }
  }

  @claims[position].status = status
  none
}

// Returns what would keep this claim out of the canon, if anything would.
pub fn History.contradiction(self, position: Size) -> Contradiction? {
  require position < @claims.size

  claim if result is some(found) {
    found.refused == position and is_real(found, @claims)
  } else {
    any dating: Dating {
      fits_canon(@claims, dating.years) and is_true(@claims[position], dating.years)
    }
  }

  if @is_met(position) { return none }

  match @make_room(position) {
    :dated(years) => {
      spec witness = Dating { years }
      prove is_true(@claims[position], witness.years)
      none
    }
    :blocked(found) => found
  }
}

// Returns whether this claim fits the canon. If so, it changes `years` to suit the claim too, so
// that admitting it takes no search. That's much quicker where many claims are admitted in a row.
pub fn History.ease(edit self, position: Size) -> Bool {
  require position < @claims.size

  claim @claims == old @claims and @years.size == old @years.size
  claim if not result { not can_join(@claims[position], @claims) }

  moves = nudge(self, position).moves else return false
  spec before = @years
  for event, year in moves {
    invariant every each in 0..before.size { moves.has(each) or @years[each] == before[each] }

    @years[event] = year
  }

  for event, _ in moves {
    if not keeps_canon(@claims, @mentions[event], @years) { panic("a nudge keeps the canon true") }
  }

  true
}

// Whether these years suit those of the claims at these positions that are in the canon.
fn keeps_canon(claims: [Claim], positions: [Size], years: [Years]) -> Bool {
  claim if result {
    every position in positions {
      position < claims.size
        and (claims[position].status is not :canon or is_true(claims[position], years))
    }
  }

  for position in positions {
    entry = claims[position]
    if entry.status is not :canon { continue }

    gap = years[entry.event] - years[entry.anchor]
    if entry.gap.nearest(gap) != gap { return false }
  }

  true
}

type Room = dated(List<Years>) | blocked(Contradiction)

// Whether `years` makes this claim true as it stands.
fn History.is_met(self, position: Size) -> Bool {
  entry = @claims[position]
  gap = @years[entry.event] - @years[entry.anchor]
  entry.gap.nearest(gap) == gap
}

// Looks for years that suit both the canon and this claim, by stretching the gap between the
// claim's events just as far as it needs.
fn History.make_room(self, position: Size) -> Room {
  require position < @claims.size

  claim if result is :dated(years) {
    years.size == @years.size and fits_canon(@claims, years) and is_true(@claims[position], years)
  }

  claim if result is :blocked(found) { found.refused == position and is_real(found, @claims) }

  entry = @claims[position]
  gap = @years[entry.event] - @years[entry.anchor]
  wanted = entry.gap.nearest(gap)
  reach = Reach.of(self, entry.anchor, if wanted < gap { :earlier } else { :later })
  if reach.limit(entry.event) is some(limit) and limit < reach.direction.signed(wanted) {
    return :blocked(Contradiction { refused: position, chain: reach.chain(self, entry.event) })
  }

  :dated(reach.stretch(self, entry.event, wanted))
}
