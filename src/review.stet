// What the editor needs to know about one claim in order to decide on it.
import ./chains { can_cut, can_reverse, end_of }
import ./claims { Claim, Dating, Direction, Span, Years, calendar, covers, is_true }
import ./history { History }
import ./ranges { dates_of_all, range_of }
import ./search { is_within }

// One link of an explanation: with the claim at `at`, `event` is within `span` of `anchor`.
pub data Step { at: Size, event: Size, anchor: Size, span: Span }

// The calendar years of an event, without a claim in the canon and with it.
pub data Effect { event: Size, without: Span, within: Span }

pub type Verdict =
  // The canon already says as much.
  | follows
  | fits(List<Effect>)
  // The steps lead to the end of the allowed range that the claim is beyond.
  | contradicts(steps: List<Step>, missed_by: Years)

// `allowed` is the gap between the claim's events that the rest of the canon allows.
pub data Review { allowed: Span, verdict: Verdict }

// A claim that's in the canon is reviewed as if it had been retracted.
pub fn Review.of(history: History, at: Size) -> Review {
  entry = history.claims[at]
  var trial = copy history
  _ = trial.decide(at, :waiting)
  allowed = range_of(trial, entry.event, entry.anchor).span
  without = dates_of_all(trial)

  if trial.decide(at, :canon) is some(found) {
    (direction, missed_by) =
      shortfall(allowed, entry.gap) else panic("a contradicted claim is outside the allowed range")
    steps = explain(trial.claims, entry.anchor, found.chain, direction)
    return Review { allowed, verdict: :contradicts(steps, missed_by) }
  }

  if entry.gap.includes(allowed) { return Review { allowed, verdict: :follows } }

  var effects = List<Effect>()
  for event, dates in dates_of_all(trial) {
    if dates.span != without[event].span {
      effects.push(Effect { event, without: without[event].span, within: dates.span })
    }
  }

  // The claim's own events come first.
  effects.sort_by(effect => not entry.mentions(effect.event))
  Review { allowed, verdict: :fits(effects) }
}

// Returns which way `wanted` lies from `allowed`, and how far, or none if they overlap.
fn shortfall(allowed: Span, wanted: Span) -> (Direction, Years)? {
  if allowed.most is some(most) and wanted.least is some(least) and least > most {
    return (:later, least - most)
  }

  if allowed.least is some(least) and wanted.most is some(most) and most < least {
    return (:earlier, least - most)
  }

  none
}

// Spells out a chain that limits how far in this direction its last event can be from `start`.
//
// People think in dates, so a chain that passes through the calendar is told as two, each of which
// starts there.
pub fn explain(claims: [Claim], start: Size, chain: [Size], direction: Direction) -> List<Step> {
  proved require end_of(claims, start, chain) is not none

  // The steps cite the chain's claims, and no others.
  claim result.size == chain.size
  claim every step in result { chain.has(step.at) }
  claim every at in chain {
    any step in result { step.at == at }
  }

  claim is_argument(result, claims)

  steps = follow(claims, start, chain, direction)
  last_before = steps.find_where(step => step.event == calendar) else return steps
  proof can_cut(claims, start, chain, last_before + 1)
  proof can_reverse(claims, start, chain[..=last_before], calendar)
  follow(claims, calendar, chain[..=last_before].reversed(), direction.opposite())
    + follow(claims, calendar, chain[last_before + 1..], direction)
}

fn follow(claims: [Claim], anchor: Size, chain: [Size], direction: Direction) -> List<Step> {
  proved require end_of(claims, anchor, chain) is not none

  claim result.size == chain.size
  claim every index, step in result {
    step.at == chain[index] and end_of(claims, anchor, chain[..=index]) == step.event
  }

  claim is_argument(result, claims)

  var steps = List<Step>(), event = anchor, limit: Years = 0
  for done, at in chain {
    invariant steps.size == done and end_of(claims, anchor, chain[..done]) == event
    invariant every index, step in steps {
      step.at == chain[index] and end_of(claims, anchor, chain[..=index]) == step.event
    }

    invariant is_argument(steps, claims)
    invariant every dating: Dating {
      if fits_steps(claims, steps, done, dating.years) {
        if done == 0 {
          limit == 0
        } else {
          is_within(dating.years, anchor, event, direction, limit)
        }
      }
    }

    proof can_cut(claims, anchor, chain, done + 1)
    limit += claims[at].limit(event, direction) else panic("each claim in a chain sets a limit")
    event = claims[at].other(event)
    span = match direction {
      :earlier => Span { least: -limit }
      :later => Span { most: limit }
    }

    steps.push(Step { at, event, anchor, span })
  }

  steps
}

// The rest defines the words that the claims above are stated in.

// Whether these years make true the claims that the first `count` steps cite.
pub spec fn fits_steps(claims: [Claim], steps: [Step], count: Int, years: [Int]) -> Bool {
  every index, step in steps {
    if index < count { step.at < claims.size and is_true(claims[step.at], years) }
  }
}

// What each step concludes follows from its own claim and those above it.
pub spec fn is_argument(steps: [Step], claims: [Claim]) -> Bool {
  every index, step in steps {
    every dating: Dating {
      if fits_steps(claims, steps, index + 1, dating.years) {
        step.event < dating.years.size
          and step.anchor < dating.years.size
          and covers(step.span, dating.years[step.event] - dating.years[step.anchor])
      }
    }
  }
}
