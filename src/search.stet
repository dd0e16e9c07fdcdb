// Works out how far the canon lets each event be from one of them, and which claims say so.
//
// Limits add up along a chain of claims, so the tightest is a shortest path. Limits can be
// negative, but their slack over the history's own years never is, so Dijkstra's algorithm applies.
import ./chains { can_reverse, end_of }
import ./claims { Claim, Dating, Direction, Years, fits_all, fits_canon }
import ./history { History }

// An event can be at most `limit` years from the source. `via` is the position of the last claim in
// the chain that says so.
pub data Bound { limit: Years, via: Size? }

// `bounds` is none for an event that can be any distance from `source` in this direction.
pub data Reach { source: Size, direction: Direction, bounds: List<Bound?> }

pub data Visit { slack: Years, event: Size }

pub fn is_sooner(a: Visit, b: Visit) -> Bool { a.slack < b.slack }

pub fn Reach.of(history: History, source: Size, direction: Direction) -> Reach {
  require source < history.years.size

  claim result.source == source and result.direction == direction
  claim is_right(result, history)

  var bounds = List<Bound?>.filled(history.years.size, none), queue = Heap<Visit>()
  bounds[source] = Bound { limit: 0, via: none }
  queue.push(visit_to(history, direction, source, 0), is_sooner)
  while queue.pop(is_sooner) is some(visit) {
    invariant is_justified(bounds, history, source, direction)
    invariant every event in 0..bounds.size {
      is_queued(queue.items(), bounds, history, event, direction)
        or is_finished(bounds, history.claims, event, direction)
    }

    from = visit.event
    reached = bounds[from] else panic("an event is only queued once it has a bound")
    if visit != visit_to(history, direction, from, reached.limit) { continue }

    for done, position in history.mentions[from] {
      invariant is_justified(bounds, history, source, direction) and bounds[from] == reached
      invariant every event in 0..bounds.size {
        event == from
          or is_queued(queue.items(), bounds, history, event, direction)
          or is_finished(bounds, history.claims, event, direction)
      }

      invariant every earlier in history.mentions[from][..done] {
        is_followed(bounds, history.claims[earlier], from, direction)
      }

      entry = history.claims[position]
      if entry.status is not :canon { continue }

      step = entry.limit(from, direction) else continue
      to = entry.other(from)
      limit = reached.limit + step
      if bounds[to] is some(known) and known.limit <= limit { continue }

      // The history's own years fit the canon, so no chain leads back to undercut the source.
      prove to != source
      bounds[to] = Bound { limit, via: position }
      prove is_sound(bounds, history.claims, source, direction)
      queue.push(visit_to(history, direction, to, limit), is_sooner)
    }
  }

  Reach { source, direction, bounds }
}

fn visit_to(history: History, direction: Direction, event: Size, limit: Years) -> Visit {
  Visit { slack: limit - direction.signed(history.years[event]), event }
}

pub fn Reach.limit(self, event: Size) -> Years? { @bounds[event]?.limit }

// Returns the positions of the claims that set this event's limit, in order from the source.
pub fn Reach.chain(self, history: History, event: Size) -> List<Size> {
  proved require is_right(self, history)
  proved require event < @bounds.size and @bounds[event] is not none

  claim every position in result {
    position < history.claims.size and history.claims[position].status is :canon
  }

  claim end_of(history.claims, @source, result) == event

  // Those claims are enough by themselves to set the limit.
  claim every dating: Dating {
    if fits_all(history.claims, result, dating.years) {
      event == @source
        or is_within(dating.years, @source, event, @direction, limit_of(@bounds, event))
    }
  }

  var chain = List<Size>(), current = event
  while @bounds[current]?.via is some(position) {
    invariant current < @bounds.size and @bounds[current] is not none
    invariant end_of(history.claims, event, chain) == current

    invariant every dating: Dating {
      if fits_all(history.claims, chain, dating.years) {
        rest = limit_of(@bounds, event) - limit_of(@bounds, current)
        (chain.is_empty() and current == event)
          or is_within(dating.years, current, event, @direction, rest)
      }
    }

    chain.push(position)
    current = history.claims[position].other(current)
  }

  proof can_reverse(history.claims, event, chain, current)
  chain.reversed()
}

// Returns years that fit the canon and put `event` exactly `gap` years after the source. The source
// moves away from the event, and drags along whatever the canon ties to it.
pub fn Reach.stretch(self, history: History, event: Size, gap: Years) -> List<Years> {
  proved require is_right(self, history) and event < @bounds.size
  proved require along(@direction, gap)
    >= along(@direction, history.years[event] - history.years[@source])
  proved require @bounds[event] is none or along(@direction, gap) <= limit_of(@bounds, event)

  claim result.size == history.years.size and result[event] - result[@source] == gap
  claim fits_canon(history.claims, result)

  start = history.years[event] - gap
  List.filled_by(history.years.size, each => {
    year = history.years[each]
    limit = @limit(each) else return year
    if @direction.signed(year - start) > limit { start + @direction.signed(limit) } else { year }
  })
}

// What the proofs know about a search.

pub spec fn along(direction: Direction, gap: Int) -> Int {
  if direction is :later { gap } else { -gap }
}

pub spec fn limit_of(bounds: [Bound?], event: Size) -> Int {
  if bounds.get(event) is some(some(bound)) { bound.limit } else { 0 }
}

pub spec fn is_within(
  years: [Int],
  from: Size,
  to: Size,
  direction: Direction,
  limit: Int,
) -> Bool {
  from < years.size and to < years.size and along(direction, years[to] - years[from]) <= limit
}

// The most that a claim adds to a limit, when it's followed from this one of its events.
spec fn step_of(entry: Claim, from: Size, direction: Direction) -> Int? {
  if (from == entry.anchor) == (direction is :later) {
    if entry.gap.most is some(most) { most } else { none }
  } else {
    if entry.gap.least is some(least) { -least } else { none }
  }
}

// No dating that fits the canon breaks a bound.
spec fn is_sound(bounds: [Bound?], claims: [Claim], source: Size, direction: Direction) -> Bool {
  every dating: Dating {
    if source < dating.years.size and fits_canon(claims, dating.years) {
      every event in 0..bounds.size {
        if bounds[event] is some(bound) {
          is_within(dating.years, source, event, direction, bound.limit)
        }
      }
    }
  }
}

// Each bound but the source's follows from another, by a claim in the canon.
spec fn is_traced(bounds: [Bound?], claims: [Claim], source: Size, direction: Direction) -> Bool {
  every event in 0..bounds.size {
    if bounds[event] is some(bound) {
      if bound.via is some(position) {
        position < claims.size
          and claims[position].status is :canon
          and claims[position].mentions(event)
          and bounds.get(claims[position].other(event)) is some(some(previous))
          and step_of(claims[position], claims[position].other(event), direction) is some(step)
          and previous.limit + step <= bound.limit
      } else {
        event == source
      }
    }
  }
}

// Following this claim from this event wouldn't tighten a bound.
spec fn is_followed(bounds: [Bound?], entry: Claim, from: Size, direction: Direction) -> Bool {
  if entry.status is :canon
      and entry.mentions(from)
      and bounds.get(from) is some(some(bound))
      and step_of(entry, from, direction) is some(step) {
    bounds.get(entry.other(from)) is some(some(next)) and next.limit <= bound.limit + step
  } else {
    true
  }
}

spec fn is_finished(bounds: [Bound?], claims: [Claim], from: Size, direction: Direction) -> Bool {
  every entry in claims { is_followed(bounds, entry, from, direction) }
}

// The event is waiting to be visited with the bound that it has now.
spec fn is_queued(
  queue: [Visit],
  bounds: [Bound?],
  history: History,
  event: Size,
  direction: Direction,
) -> Bool {
  event < history.years.size and bounds.get(event) is some(some(bound)) and any visit in queue {
    visit.event == event and visit.slack == bound.limit - along(direction, history.years[event])
  }
}

spec fn is_justified(
  bounds: [Bound?],
  history: History,
  source: Size,
  direction: Direction,
) -> Bool {
  bounds.size == history.years.size
    and bounds.get(source) is some(some(start))
    and start.limit == 0
    and is_sound(bounds, history.claims, source, direction)
    and is_traced(bounds, history.claims, source, direction)
}

pub spec fn is_right(reach: Reach, history: History) -> Bool {
  is_justified(reach.bounds, history, reach.source, reach.direction)
    and every from in 0..reach.bounds.size {
      is_finished(reach.bounds, history.claims, from, reach.direction)
    }
}
