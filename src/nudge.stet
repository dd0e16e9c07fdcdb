// Finds room for a claim by looking only near its two events.
//
// A search of the whole canon is quick enough for one claim, but not for every claim of a screenful
// of stories. This is Dijkstra's algorithm as in search.stet, but it runs from both events at once,
// and stops as soon as the two sides can give enough between them.
import ./claims { Claim, Dating, Direction, Years, can_join, fits_canon }
import ./history { History }
import ./search { Visit, is_sooner, is_within }

// A claim's need for `to` to be at least this many years after `from`.
pub data Need { from: Size, to: Size, years: Years }

// What the claim needs that the history's own years don't give it, if anything.
pub fn Need.of(history: History, position: Size) -> Need? {
  entry = history.claims[position]
  gap = history.years[entry.event] - history.years[entry.anchor]
  wanted = entry.gap.nearest(gap)
  if wanted > gap {
    return Need { from: entry.anchor, to: entry.event, years: wanted }
  }

  if wanted < gap {
    return Need { from: entry.event, to: entry.anchor, years: -wanted }
  }

  none
}

// `moves` has new years for some events, which should suit both the canon and the claim. It's none
// if the canon contradicts the claim. `work` counts the claims that were looked at.
pub data Nudge { moves: Map<Size, Years>?, work: Int }

pub fn nudge(history: History, position: Size) -> Nudge {
  require position < history.claims.size

  claim if result.moves is none { not can_join(history.claims[position], history.claims) }

  need = Need.of(history, position) else return Nudge { moves: Map<Size, Years>(), work: 0 }
  lack = need.years - (history.years[need.to] - history.years[need.from])
  var early = Side.new(need.from, :later), late = Side.new(need.to, :earlier)
  while early.give(lack) + late.give(lack) < lack {
    invariant is_sound(early, history.claims, need.from, :later)
    invariant is_sound(late, history.claims, need.to, :earlier)

    is_blocked = if early.work_after_visit(history) <= late.work_after_visit(history) {
      early.visit(history, late, need.years)
    } else {
      late.visit(history, early, need.years)
    }

    if is_blocked { return Nudge { moves: none, work: early.work + late.work } }
  }

  var moves = Map<Size, Years>()
  early.retreat(history, early.give(lack), edit moves)
  late.retreat(history, lack - early.give(lack), edit moves)
  Nudge { moves, work: early.work + late.work }
}

// The search from one of the claim's events. Each event that it has reached can be at most its
// limit from the source, in this direction. `work` counts the claims that it has looked at.
type Side {
  source: Size,
  direction: Direction,
  limits: Map<Size, Years>,
  queue: Heap<Visit>,
  work: Int = 0,
}

fn Side.new(source: Size, direction: Direction) -> Side {
  var side = Side { source, direction, limits: Map(), queue: Heap() }
  side.limits[source] = 0
  side.queue.push(Visit { slack: 0, event: source }, is_sooner)
  side
}

// How far the source can retreat, up to what's lacking, and only drag events that were visited.
fn Side.give(self, lack: Years) -> Years { min(@queue.peek()?.slack else lack, lack) }

// The sides take turns by this, so that neither visits a busy event while the other can do less.
fn Side.work_after_visit(self, history: History) -> Int {
  next = @queue.peek() else panic("a side with nothing to visit can give all that's lacking")
  @work + history.mentions[next.event].size
}

// How much further from the source an event could be than it is.
fn Side.slack(self, history: History, event: Size, limit: Years) -> Years {
  limit - @direction.signed(history.years[event] - history.years[@source])
}

// Follows the claims of the nearest event. Returns whether that met the other side, by a chain
// which keeps the sources less than `needed` years apart.
fn Side.visit(edit self, history: History, other: Side, needed: Years) -> Bool {
  next = @queue.pop(is_sooner) else return false
  from = next.event
  reached = @limits.get(from) else panic("an event is only queued once it has a limit")
  if next.slack != @slack(history, from, reached) { return false }

  @work += history.mentions[from].size
  for position in history.mentions[from] {
    entry = history.claims[position]
    if entry.status is not :canon { continue }

    step = entry.limit(from, @direction) else continue
    to = entry.other(from)
    limit = reached + step
    if @limits.get(to) is some(known) and known <= limit { continue }

    @limits[to] = limit
    if other.limits.get(to) is some(rest) and limit + rest < needed { return true }
    @queue.push(Visit { slack: @slack(history, to, limit), event: to }, is_sooner)
  }

  false
}

// Moves the source this far away from the other side, with whatever the canon ties to it.
fn Side.retreat(self, history: History, years: Years, edit moves: Map<Size, Years>) {
  for event, limit in @limits {
    drag = years - @slack(history, event, limit)
    if drag > 0 {
      moves[event] = history.years[event] - @direction.signed(drag)
    }
  }
}

// No dating that fits the canon breaks a limit.
spec fn is_sound(side: Side, claims: [Claim], source: Size, direction: Direction) -> Bool {
  side.source == source and side.direction == direction and every dating: Dating {
    if source < dating.years.size and fits_canon(claims, dating.years) {
      every event, limit in side.limits { is_within(dating.years, source, event, direction, limit) }
    }
  }
}
