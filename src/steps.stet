// Spells out a chain of claims, one conclusion at a time.
import ./chains { can_cut, can_reverse, end_of }
import ./claims { Claim, Dating, Direction, Span, Years, calendar, covers, is_true }
import ./search { is_within }

// One link of an explanation: with the claim at `position`, `event` is within `span` of `anchor`.
pub data Step { position: Size, event: Size, anchor: Size, span: Span }

// Spells out a chain that limits how far in this direction its last event can be from `start`.
//
// People think in dates, so a chain that passes through the calendar is told as two, each of which
// starts there.
pub fn explain(claims: [Claim], start: Size, chain: [Size], direction: Direction) -> List<Step> {
  proved require end_of(claims, start, chain) is not none

  // The steps cite the chain's claims, and no others.
  claim result.size == chain.size
  claim every step in result { chain.has(step.position) }
  claim every position in chain {
    any step in result { step.position == position }
  }

  claim is_argument(result, claims)

  steps = follow(claims, start, chain, direction)
  last_before = steps.find_where(step => step.event == calendar) else return steps
  proof can_cut(claims, start, chain, last_before + 1)
  proof can_reverse(claims, start, chain[..=last_before], calendar)
  follow(claims, calendar, chain[..=last_before].reversed(), direction.opposite())
    + follow(claims, calendar, chain[last_before + 1..], direction)
}

fn follow(claims: [Claim], anchor: Size, chain: [Size], direction: Direction) -> List<Step> {
  proved require end_of(claims, anchor, chain) is not none

  claim result.size == chain.size
  claim every index, step in result {
    step.position == chain[index] and end_of(claims, anchor, chain[..=index]) == step.event
  }

  claim is_argument(result, claims)

  var steps = List<Step>(), event = anchor, limit: Years = 0
  for done, position in chain {
    invariant steps.size == done and end_of(claims, anchor, chain[..done]) == event
    invariant is_argument(steps, claims)
    invariant every dating: Dating {
      if fits_steps(claims, steps, done, dating.years) {
        if done == 0 {
          limit == 0
        } else {
          is_within(dating.years, anchor, event, direction, limit)
        }
      }
    }

    proof can_cut(claims, anchor, chain, done + 1)
    limit += claims[position].limit(event, direction)
      else panic("each claim in a chain sets a limit")
    event = claims[position].other(event)
    span = match direction {
      :earlier => Span { least: -limit }
      :later => Span { most: limit }
    }

    steps.push(Step { position, event, anchor, span })
  }

  steps
}

// Whether these years make true the claims that the first `count` steps cite.
pub spec fn fits_steps(claims: [Claim], steps: [Step], count: Int, years: [Int]) -> Bool {
  every index, step in steps {
    if index < count {
      step.position < claims.size and is_true(claims[step.position], years)
    }
  }
}

// What each step concludes follows from its own claim and those above it.
pub spec fn is_argument(steps: [Step], claims: [Claim]) -> Bool {
  every index, step in steps {
    every dating: Dating {
      if fits_steps(claims, steps, index + 1, dating.years) {
        step.event < dating.years.size
          and step.anchor < dating.years.size
          and covers(step.span, dating.years[step.event] - dating.years[step.anchor])
      }
    }
  }
}
