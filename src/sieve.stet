// Sorts many claims into those that fit the canon and those that clash, without a search for each.
//
// The distances from one event bound the distance between any two others, by the triangle
// inequality, so the searches from that event can settle thousands of claims.
import ./claims { Years }
import ./history { History }
import ./nudge { Need, nudge }
import ./search { Reach }

// `doubts` has the claims that are yet to be settled, with what each needs of the canon.
pub type Sieve {
  pub readonly fitting: List<Size> = [],
  pub readonly clashing: List<Size> = [],
  doubts: List<(Size, Need)> = [],
}

// Searching from one event takes about as long as trying this many claims one by one. It only
// affects the speed.
const claims_per_sift = 16

// Sorts the claims at these positions. One may be left out of both lists, unless the canon
// contradicts it by a chain through one of these events.
pub fn Sieve.of(history: History, positions: [Size], events: [Size]) -> Sieve {
  var sieve = Sieve {}
  for position in positions {
    match Need.of(history, position) {
      some(need) => sieve.doubts.push((position, need))
      none => sieve.fitting.push(position)
    }
  }

  for done, event in events {
    if sieve.doubts.size <= (events.size - done) * claims_per_sift {
      sieve.finish(history)
      break
    }

    sieve.sift(history, event)
  }

  sieve
}

// Settles every claim that's still in doubt, one by one. That's slow where the canon has long
// chains, which is where sifting does best, so about as much work is given to each.
pub fn Sieve.finish(edit self, history: History) {
  var work = 0
  while @doubts.pop() is some((position, need)) {
    tried = nudge(history, position)
    if tried.moves is none { @clashing.push(position) } else { @fitting.push(position) }

    work += tried.work
    if work > history.claims.size / 2 {
      @sift(history, need.from)
      work = 0
    }
  }
}

fn Sieve.sift(edit self, history: History, event: Size) {
  earlier = Reach.of(history, event, :earlier)
  later = Reach.of(history, event, :later)
  for (position, need) in replace(edit @doubts, []) {
    if is_ruled_out(need, earlier, later) {
      @clashing.push(position)
    } else if has_room(later, need.from, need.to, need.years)
        or has_room(earlier, need.to, need.from, need.years) {
      @fitting.push(position)
    } else {
      @doubts.push((position, need))
    }
  }
}

// Whether a chain through the searches' source keeps the two events too close.
fn is_ruled_out(need: Need, earlier: Reach, later: Reach) -> Bool {
  earlier.limit(need.from) is some(back)
    and later.limit(need.to) is some(on)
    and back + on < need.years
}

// Whether `far` is at least this many years beyond `near`, when both are as far from the search's
// source as they can be.
fn has_room(reach: Reach, near: Size, far: Size, years: Years) -> Bool {
  start = reach.limit(near) else return false
  end = reach.limit(far) else return true
  end - start >= years
}
