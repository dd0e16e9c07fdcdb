// The years that the canon allows for an event.
import ./chains { end_of }
import ./claims { Claim, Dating, Span, calendar, covers, fits_canon }
import ./history { History }
import ./search { Reach, along, is_right, limit_of }

// Whether some dating fits the whole canon and puts `event` just `gap` years after `anchor`.
pub spec fn is_possible(claims: [Claim], event: Size, anchor: Size, gap: Int) -> Bool {
  any dating: Dating {
    fits_canon(claims, dating.years)
      and event < dating.years.size
      and anchor < dating.years.size
      and dating.years[event] - dating.years[anchor] == gap
  }
}

// A number of years, of any size.
pub spec data Gap { years: Int }

// Every gap in the span is possible, and no other is.
pub spec fn is_exact(span: Span, claims: [Claim], event: Size, anchor: Size) -> Bool {
  every gap: Gap {
    covers(span, gap.years) == is_possible(claims, event, anchor, gap.years)
  }
}

// What `is_exact` says about one gap.
pub proof fn exact_at(span: Span, claims: [Claim], event: Size, anchor: Size, gap: Gap) {
  require is_exact(span, claims, event, anchor)

  claim covers(span, gap.years) == is_possible(claims, event, anchor, gap.years)
}

// `earliest` and `latest` are the chains of claims that set the span's ends, in order from the
// anchor. An open end has an empty chain.
pub data Range { span: Span, earliest: List<Size>, latest: List<Size> }

// Returns how long after `anchor` the canon allows `event` to be, and why.
pub fn range_of(history: History, event: Size, anchor: Size) -> Range {
  require event < history.years.size and anchor < history.years.size

  claim is_exact(result.span, history.claims, event, anchor)
  claim every position in result.earliest + result.latest {
    history.claims.get(position)?.status == :canon
  }

  claim result.earliest.is_empty() or end_of(history.claims, anchor, result.earliest) == event
  claim result.latest.is_empty() or end_of(history.claims, anchor, result.latest) == event

  earlier = Reach.of(history, anchor, :earlier)
  later = Reach.of(history, anchor, :later)
  Range {
    span: span_between(history, earlier, later, event),
    earliest: if earlier.limit(event) is none { [] } else { earlier.chain(history, event) },
    latest: if later.limit(event) is none { [] } else { later.chain(history, event) },
  }
}

// An event's span, with just the last claim in the chain that sets each end.
pub data Dates { span: Span, earliest: Size?, latest: Size? }

// Returns the calendar years that the canon allows for each event.
pub fn dates_of_all(history: History) -> List<Dates> {
  require calendar < history.years.size

  claim result.size == history.years.size
  claim every event, dates in result { is_exact(dates.span, history.claims, event, calendar) }

  earlier = Reach.of(history, calendar, :earlier)
  later = Reach.of(history, calendar, :later)
  List.filled_by(history.years.size, event => Dates {
    span: span_between(history, earlier, later, event),
    earliest: earlier.bounds[event]?.via,
    latest: later.bounds[event]?.via,
  })
}

fn span_between(history: History, earlier: Reach, later: Reach, event: Size) -> Span {
  proved require is_right(earlier, history) and is_right(later, history)
  proved require earlier.direction is :earlier and later.direction is :later
  proved require earlier.source == later.source and event < history.years.size

  claim is_exact(result, history.claims, event, later.source)

  span = Span { least: earlier.limit(event).map(limit => -limit), most: later.limit(event) }
  spec current = history.years[event] - history.years[later.source]
  prove every gap: Gap {
    if covers(span, gap.years) { is_possible(history.claims, event, later.source, gap.years) }
  } by {
    can_stretch(if gap.years < current { earlier } else { later }, history, event, gap.years)
  }

  span
}

// Any gap from the one that the history has now, up to the search's limit, is possible.
proof fn can_stretch(reach: Reach, history: History, event: Size, gap: Int) {
  require is_right(reach, history) and event < history.years.size
  require along(reach.direction, gap)
    >= along(reach.direction, history.years[event] - history.years[reach.source])
  require reach.bounds[event] is none
    or along(reach.direction, gap) <= limit_of(reach.bounds, event)

  claim is_possible(history.claims, event, reach.source, gap)

  start = history.years[event] - gap
  dating = Dating {
    years: range_list(0, history.years.size)
      .map(each => dragged(reach, each, history.years[each], start)),
  }

  prove fits_canon(history.claims, dating.years)
}

// Where an event ends up when the source moves to `start`.
spec fn dragged(reach: Reach, event: Size, year: Int, start: Int) -> Int {
  if reach.bounds.get(event) is some(some(bound))
      and along(reach.direction, year - start) > bound.limit {
    start + along(reach.direction, bound.limit)
  } else {
    year
  }
}

// Ranges depend on what's in the canon now, and on nothing else. So legends never constrain dates,
// and after a retraction the ranges are as if that claim had never been admitted.
pub proof fn only_the_canon_counts(a: History, b: History, event: Size, anchor: Size) {
  require event < min(a.years.size, b.years.size) and anchor < min(a.years.size, b.years.size)
  require every entry in a.claims { entry.status is not :canon or b.claims.has(entry) }
  require every entry in b.claims { entry.status is not :canon or a.claims.has(entry) }

  claim if range_of(a, event, anchor) returns first and range_of(b, event, anchor) returns second {
    every gap: Gap {
      covers(first.span, gap.years) == covers(second.span, gap.years)
    }
  }
}
