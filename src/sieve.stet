// Sorts many claims into those that fit the canon and those that clash, without a search for each.
//
// The distances from one event bound the distance between any two others, by the triangle
// inequality, so the searches from that event can settle thousands of claims.
import ./claims { Years }
import ./history { History }
import ./search { Reach }

// The claim at `at` fits just when the canon lets `to` be at least `needed` years after `from`.
data Doubt { at: Size, from: Size, to: Size, needed: Years }

pub type Sieve {
  pub readonly fitting: List<Size> = [],
  pub readonly clashing: List<Size> = [],
  doubts: List<Doubt> = [],
}

// Sorts the claims at these positions. One may be left out of both lists, unless the canon
// contradicts it by a chain through one of these events.
pub fn Sieve.of(history: History, positions: [Size], events: [Size]) -> Sieve {
  var sieve = Sieve {}
  for at in positions {
    entry = history.claims[at]
    gap = history.years[entry.event] - history.years[entry.anchor]
    wanted = entry.gap.nearest(gap)
    if wanted > gap {
      sieve.doubts.push(Doubt { at, from: entry.anchor, to: entry.event, needed: wanted })
    } else if wanted < gap {
      sieve.doubts.push(Doubt { at, from: entry.event, to: entry.anchor, needed: -wanted })
    } else {
      sieve.fitting.push(at)
    }
  }

  for done, event in events {
    if sieve.doubts.size <= events.size - done {
      sieve.finish(history)
      break
    }

    sieve.sift(history, event)
  }

  sieve
}

// Settles every claim that's still in doubt. A claim's own event always settles it.
pub fn Sieve.finish(edit self, history: History) {
  while @doubts.first() is some(doubt) { @sift(history, doubt.from) }
}

fn Sieve.sift(edit self, history: History, event: Size) {
  earlier = Reach.of(history, event, :earlier)
  later = Reach.of(history, event, :later)
  for doubt in replace(edit @doubts, []) {
    if doubt.is_ruled_out(earlier, later) {
      @clashing.push(doubt.at)
    } else if has_room(later, doubt.from, doubt.to, doubt.needed)
        or has_room(earlier, doubt.to, doubt.from, doubt.needed) {
      @fitting.push(doubt.at)
    } else {
      @doubts.push(doubt)
    }
  }
}

// Whether a chain through the searches' source keeps the two events too close.
fn Doubt.is_ruled_out(self, earlier: Reach, later: Reach) -> Bool {
  earlier.limit(@from) is some(back) and later.limit(@to) is some(on) and back + on < @needed
}

// Whether `far` is at least this many years beyond `near`, when both are as far from the search's
// source as they can be.
fn has_room(reach: Reach, near: Size, far: Size, years: Years) -> Bool {
  start = reach.limit(near) else return false
  end = reach.limit(far) else return true
  end - start >= years
}
