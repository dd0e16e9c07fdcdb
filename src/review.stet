// What the editor needs to know about one claim in order to decide on it.
import ./claims {
  Claim, Dating, Direction, Span, Status, Years, calendar, can_join, covers, fits_canon, is_true,
}
import ./history { History }
import ./ranges { Dates, Gap, dates_of_all, exact_at, is_exact, is_possible, range_of }
import ./steps { Step, explain, fits_steps, is_argument }

// The calendar years of an event, without a claim in the canon and with it.
pub data Effect { event: Size, without: Span, within: Span }

pub type Verdict =
  // The canon already says as much.
  | follows
  | fits(List<Effect>)
  // The steps lead to the end of the allowed range that the claim is beyond.
  | contradicts(steps: List<Step>, missed_by: Years)

// `allowed` is the gap between the claim's events that the rest of the canon allows.
pub data Review { allowed: Span, verdict: Verdict }

// A claim that's in the canon is reviewed as if it had been retracted.
pub fn Review.of(history: History, at: Size) -> Review {
  require at < history.claims.size

  claim is_right_review(result, history, at)

  entry = history.claims[at]
  var trial = copy history
  _ = trial.decide(at, :waiting)
  spec rest = trial.claims
  allowed = range_of(trial, entry.event, entry.anchor).span
  without = dates_of_all(trial)

  if trial.decide(at, :canon) is some(found) {
    (direction, missed_by) =
      shortfall(allowed, entry.gap) else panic("a contradicted claim is outside the allowed range")
    steps = explain(trial.claims, entry.anchor, found.chain, direction)
    return Review { allowed, verdict: :contradicts(steps, missed_by) }
  }

  proof is_implied_when_included(entry, allowed, rest)
  if entry.gap.includes(allowed) { return Review { allowed, verdict: :follows } }

  // The claim's own events come first.
  var effects = effects_of(without, dates_of_all(trial))
  effects.sort_by(effect => not entry.mentions(effect.event))
  Review { allowed, verdict: :fits(effects) }
}

// Lists the events whose years differ.
pub fn effects_of(without: [Dates], within: [Dates]) -> List<Effect> {
  require without.size == within.size

  claim every effect in result {
    effect.event < within.size
      and effect.without == without[effect.event].span
      and effect.within == within[effect.event].span
      and effect.without != effect.within
  }

  claim every event in 0..within.size {
    without[event].span == within[event].span or any effect in result { effect.event == event }
  }

  var effects = List<Effect>()
  for event, dates in within {
    if dates.span != without[event].span {
      effects.push(Effect { event, without: without[event].span, within: dates.span })
    }
  }

  effects
}

// Returns which way `wanted` lies from `allowed`, and how far, or none if they overlap.
pub fn shortfall(allowed: Span, wanted: Span) -> (Direction, Years)? {
  claim if result is some((_, years)) { are_apart(allowed, wanted, years) }

  if allowed.most is some(most) and wanted.least is some(least) and least > most {
    prove covers(allowed, most) and covers(wanted, least)
    return (:later, least - most)
  }

  if allowed.least is some(least) and wanted.most is some(most) and most < least {
    prove covers(allowed, least) and covers(wanted, most)
    return (:earlier, least - most)
  }

  none
}

// The rest defines the words that the claims above are stated in.

pub spec fn is_right_review(review: Review, history: History, at: Size) -> Bool {
  entry = history.claims.get(at) else return false
  rest = with_status(history.claims, at, :waiting)
  is_exact(review.allowed, rest, entry.event, entry.anchor) and match review.verdict {
    :follows => can_join(entry, rest) and is_implied(entry, rest)
    :fits(effects) => can_join(entry, rest)
      and not is_implied(entry, rest)
      and are_effects(effects, history.years.size, rest, with_status(history.claims, at, :canon))
    :contradicts(steps, missed_by) => are_to_blame(steps, entry, rest)
      and is_argument(steps, history.claims)
      and are_apart(review.allowed, entry.gap, missed_by)
  }
}

spec fn with_status(claims: [Claim], at: Size, status: Status) -> [Claim] {
  entry = claims.get(at) else return claims
  claims.with_item_at(at, Claim { ..entry, status })
}

// Every dating of the claim's events that fits the canon makes the claim true.
spec fn is_implied(entry: Claim, claims: [Claim]) -> Bool {
  every dating: Dating {
    if fits_canon(claims, dating.years) and max(entry.event, entry.anchor) < dating.years.size {
      is_true(entry, dating.years)
    }
  }
}

// Each effect has an event's exact years in two canons, and any other event has the same in both.
pub spec fn are_effects(
  effects: [Effect],
  event_count: Int,
  before: [Claim],
  after: [Claim],
) -> Bool {
  (every effect in effects {
    is_exact(effect.without, before, effect.event, calendar)
      and is_exact(effect.within, after, effect.event, calendar)
      and effect.without != effect.within
  })
    and every event: Size {
      if event < event_count and not (any effect in effects { effect.event == event }) {
        every year: Gap {
          is_possible(before, event, calendar, year.years)
            == is_possible(after, event, calendar, year.years)
        }
      }
    }
}

// The steps cite claims in the canon, and no years at all make both those and this claim true.
pub spec fn are_to_blame(steps: [Step], entry: Claim, claims: [Claim]) -> Bool {
  (every step in steps { step.at < claims.size and claims[step.at].status is :canon })
    and every dating: Dating {
      not (is_true(entry, dating.years) and fits_steps(claims, steps, steps.size, dating.years))
    }
}

// The spans don't overlap, and the closest that they come is this many years.
pub spec fn are_apart(a: Span, b: Span, years: Int) -> Bool {
  years > 0
    and (every x: Years {
      every y: Years {
        if covers(a, x) and covers(b, y) { max(x - y, y - x) >= years }
      }
    })
    and any x: Years {
      covers(a, x) and (covers(b, x + years) or covers(b, x - years))
    }
}

// A claim is implied just when it includes the whole range that the canon allows.
proof fn is_implied_when_included(entry: Claim, allowed: Span, claims: [Claim]) {
  require is_exact(allowed, claims, entry.event, entry.anchor)

  claim if entry.gap.includes(allowed) returns is_included {
    is_included == is_implied(entry, claims)
  }

  if entry.gap.most is some(most) {
    above = Gap { years: max(most + 1, allowed.least else most) }
    exact_at(allowed, claims, entry.event, entry.anchor, above)
  }

  if entry.gap.least is some(least) {
    below = Gap { years: min(least - 1, allowed.most else least) }
    exact_at(allowed, claims, entry.event, entry.anchor, below)
  }

  prove every dating: Dating {
    if fits_canon(claims, dating.years) and max(entry.event, entry.anchor) < dating.years.size {
      covers(allowed, dating.years[entry.event] - dating.years[entry.anchor])
    }
  } by {
    gap = Gap { years: dating.years[entry.event] - dating.years[entry.anchor] }
    exact_at(allowed, claims, entry.event, entry.anchor, gap)
  }
}
