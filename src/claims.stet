// What a timeline claim says, and what it means for one to be true.
//
// Every claim limits the gap between two events' years. A date is a gap from the calendar, which is
// an event that stands for year 0.

// Events are numbered, and the calendar comes first.
pub const calendar = 0

// A year, or a number of years. What people write fits in an Int, so sums of it fit in this.
pub type Years = i128

pub type Direction = earlier | later

pub fn Direction.opposite(self) -> Direction {
  match self {
    :earlier => :later
    :later => :earlier
  }
}

// Turns a gap into a distance in this direction, or a distance back into a gap.
pub fn Direction.signed(self, years: Years) -> Years {
  match self {
    :earlier => -years
    :later => years
  }
}

// A range of years that includes its ends. An end that's none is open.
pub data Span { least: Years? = none, most: Years? = none }
  where not (least is some(low) and most is some(high) and low > high)

// How far the span goes in this direction, or none if it has no end there.
pub fn Span.limit(self, direction: Direction) -> Years? {
  match direction {
    :earlier => -(try @least)
    :later => @most
  }
}

// Returns the number in the span that's closest to this one.
pub fn Span.nearest(self, years: Years) -> Years {
  if @least is some(least) and years < least { return least }
  if @most is some(most) and years > most { return most }
  years
}

pub fn Span.includes(self, inner: Span) -> Bool {
  Direction.all.all(direction => {
    limit = @limit(direction) else return true
    inner.limit(direction) is some(reach) and reach <= limit
  })
}

pub type Status = waiting | canon | legend | rejected

// Says that the year of `event`, less the year of `anchor`, is in `gap`.
pub data Claim { event: Size, anchor: Size, gap: Span, status: Status = :waiting }
  where event != anchor

pub fn Claim.mentions(self, event: Size) -> Bool { @event == event or @anchor == event }

// Given one of the claim's two events, returns the other.
pub fn Claim.other(self, from: Size) -> Size {
  if from == @anchor { @event } else { @anchor }
}

// How far in this direction the claim lets its other event be from this one.
pub fn Claim.limit(self, from: Size, direction: Direction) -> Years? {
  @gap.limit(if from == @anchor { direction } else { direction.opposite() })
}

// The rest defines the words that the rules are stated in, and calls none of the code above.

// A way that things could have happened: a whole-numbered year, of any size, for each event.
pub spec data Dating { years: List<Int> }

pub spec fn covers(span: Span, years: Int) -> Bool {
  not (span.least is some(least) and years < least)
    and not (span.most is some(most) and years > most)
}

pub spec fn is_true(entry: Claim, years: [Int]) -> Bool {
  entry.event < years.size
    and entry.anchor < years.size
    and covers(entry.gap, years[entry.event] - years[entry.anchor])
}

// Whether these years make every claim in the canon true. No other claim has a say.
pub spec fn fits_canon(claims: [Claim], years: [Int]) -> Bool {
  every entry in claims {
    if entry.status is :canon { is_true(entry, years) }
  }
}

// Some dating fits both the canon and this claim.
pub spec fn can_join(entry: Claim, claims: [Claim]) -> Bool {
  any dating: Dating {
    fits_canon(claims, dating.years) and is_true(entry, dating.years)
  }
}

// Whether these years make all the claims at these positions true, whatever their status.
pub spec fn fits_all(claims: [Claim], positions: [Size], years: [Int]) -> Bool {
  every position in positions { position < claims.size and is_true(claims[position], years) }
}

test "a claim limits each of its events from the other" {
  birth = Claim { event: 1, anchor: 2, gap: Span { least: -30, most: -20 } }
  expect birth.limit(2, :earlier) == 30 and birth.limit(2, :later) == -20
  expect birth.limit(1, :earlier) == -20 and birth.limit(1, :later) == 30
}

test "an open end limits nothing" {
  after = Span { least: 1 }
  expect after.limit(:later) is none
  expect after.nearest(-5) == 1 and after.nearest(9000) == 9000
}
