// What the editor needs to know about one claim in order to decide on it.
import ./claims { Claim, Dating, Span, Status, calendar, can_join, covers, fits_canon, is_true }
import ./clash { Clash, is_right_clash }
import ./history { History }
import ./ranges { Dates, Gap, dates_of_all, exact_at, is_exact, is_possible, range_of }

// The calendar years of an event, without a claim in the canon and with it.
pub data Effect { event: Size, without: Span, within: Span }

pub type Verdict =
  // The canon already says as much.
  | follows
  | fits(List<Effect>)
  | contradicts(Clash)

// `allowed` is the gap between the claim's events that the rest of the canon allows.
pub data Review { allowed: Span, verdict: Verdict }

// A claim that's in the canon is reviewed as if it had been retracted.
pub fn Review.of(history: History, position: Size) -> Review {
  require position < history.claims.size

  claim is_right_review(result, history, position)

  entry = history.claims[position]
  var trial = copy history
  _ = trial.decide(position, :waiting)
  spec rest = trial.claims
  allowed = range_of(trial, entry.event, entry.anchor).span
  without = dates_of_all(trial)

  if trial.decide(position, :canon) is some(found) {
    return Review { allowed, verdict: :contradicts(Clash.new(trial.claims, found, allowed)) }
  }

  proof is_implied_when_included(entry, allowed, rest)
  if entry.gap.includes(allowed) { return Review { allowed, verdict: :follows } }

  // The claim's own events come first.
  var effects = effects_of(without, dates_of_all(trial))
  effects.sort_by(effect => not entry.mentions(effect.event))
  Review { allowed, verdict: :fits(effects) }
}

// Lists the events whose years differ.
pub fn effects_of(without: [Dates], within: [Dates]) -> List<Effect> {
  require without.size == within.size

  claim every effect in result {
    effect.event < within.size
      and effect.without == without[effect.event].span
      and effect.within == within[effect.event].span
      and effect.without != effect.within
  }

  claim every event in 0..within.size {
    without[event].span == within[event].span or any effect in result { effect.event == event }
  }

  var effects = List<Effect>()
  for event, dates in within {
    if dates.span != without[event].span {
      effects.push(Effect { event, without: without[event].span, within: dates.span })
    }
  }

  effects
}

// The rest defines the words that the claims above are stated in.

pub spec fn is_right_review(review: Review, history: History, position: Size) -> Bool {
  entry = history.claims.get(position) else return false
  rest = with_status(history.claims, position, :waiting)
  is_exact(review.allowed, rest, entry.event, entry.anchor) and match review.verdict {
    :follows => can_join(entry, rest) and is_implied(entry, rest)
    :fits(effects) => can_join(entry, rest)
      and not is_implied(entry, rest)
      and are_effects(
        effects,
        history.years.size,
        rest,
        with_status(history.claims, position, :canon),
      )
    :contradicts(clash) => clash.allowed == review.allowed and is_right_clash(clash, entry, rest)
  }
}

spec fn with_status(claims: [Claim], position: Size, status: Status) -> [Claim] {
  entry = claims.get(position) else return claims
  claims.with_item_at(position, Claim { ..entry, status })
}

// Every dating of the claim's events that fits the canon makes the claim true.
spec fn is_implied(entry: Claim, claims: [Claim]) -> Bool {
  every dating: Dating {
    if fits_canon(claims, dating.years) and max(entry.event, entry.anchor) < dating.years.size {
      is_true(entry, dating.years)
    }
  }
}

// Each effect has an event's exact years in two canons, and any other event has the same in both.
pub spec fn are_effects(
  effects: [Effect],
  event_count: Int,
  before: [Claim],
  after: [Claim],
) -> Bool {
  (every effect in effects {
    is_exact(effect.without, before, effect.event, calendar)
      and is_exact(effect.within, after, effect.event, calendar)
      and effect.without != effect.within
  })
    and every event: Size {
      if event < event_count and not (any effect in effects { effect.event == event }) {
        every year: Gap {
          is_possible(before, event, calendar, year.years)
            == is_possible(after, event, calendar, year.years)
        }
      }
    }
}

// A claim is implied just when it includes the whole range that the canon allows.
proof fn is_implied_when_included(entry: Claim, allowed: Span, claims: [Claim]) {
  require is_exact(allowed, claims, entry.event, entry.anchor)

  claim if entry.gap.includes(allowed) returns is_included {
    is_included == is_implied(entry, claims)
  }

  if entry.gap.most is some(most) {
    above = Gap { years: max(most + 1, allowed.least else most) }
    exact_at(allowed, claims, entry.event, entry.anchor, above)
  }

  if entry.gap.least is some(least) {
    below = Gap { years: min(least - 1, allowed.most else least) }
    exact_at(allowed, claims, entry.event, entry.anchor, below)
  }

  prove every dating: Dating {
    if fits_canon(claims, dating.years) and max(entry.event, entry.anchor) < dating.years.size {
      covers(allowed, dating.years[entry.event] - dating.years[entry.anchor])
    }
  } by {
    gap = Gap { years: dating.years[entry.event] - dating.years[entry.anchor] }
    exact_at(allowed, claims, entry.event, entry.anchor, gap)
  }
}
