// Why a claim can't be true, as the screen and the writer's report both tell it.
import ./claims { Claim, Dating, Direction, Span, Years, can_join, covers, is_true }
import ./history { Contradiction, History, is_real }
import ./phrases
import ./ranges { is_exact, range_of }
import ./steps { Step, explain, fits_steps, is_argument }
import ./world { World }

// `allowed` is the gap between the claim's events that it was measured against. The steps lead to
// the end of that range which the claim is beyond.
pub data Clash { allowed: Span, steps: List<Step>, missed_by: Years }

pub const waiting_link = "(waiting, this story)"

// Explains how the history's canon contradicts the claim at this position, if it does.
pub fn Clash.of(history: History, position: Size) -> Clash? {
  require position < history.claims.size

  claim if result is some(clash) {
    is_right_clash(clash, history.claims[position], history.claims)
  } else {
    can_join(history.claims[position], history.claims)
  }

  found = try history.contradiction(position)
  entry = history.claims[position]
  Clash.new(history.claims, found, range_of(history, entry.event, entry.anchor).span)
}

// Explains a contradiction, for a caller that has already searched for it and for the range.
pub fn Clash.new(claims: [Claim], found: Contradiction, allowed: Span) -> Clash {
  proved require is_real(found, claims)
  proved require is_exact(
    allowed,
    claims,
    claims[found.refused].event,
    claims[found.refused].anchor,
  )

  claim result.allowed == allowed and is_right_clash(result, claims[found.refused], claims)

  entry = claims[found.refused]
  (direction, missed_by) =
    shortfall(allowed, entry.gap) else panic("a contradicted claim is outside the allowed range")
  Clash { allowed, steps: explain(claims, entry.anchor, found.chain, direction), missed_by }
}

// Returns which way `wanted` lies from `allowed`, and how far, or none if they overlap.
fn shortfall(allowed: Span, wanted: Span) -> (Direction, Years)? {
  claim if result is some((_, years)) { are_apart(allowed, wanted, years) }

  if allowed.most is some(most) and wanted.least is some(least) and least > most {
    prove covers(allowed, most) and covers(wanted, least)
    return (:later, least - most)
  }

  if allowed.least is some(least) and wanted.most is some(most) and most < least {
    prove covers(allowed, least) and covers(wanted, most)
    return (:earlier, least - most)
  }

  none
}

// Whether this link only counts because it passed earlier in a story's trial.
pub fn is_waiting(world: World, link: Step) -> Bool {
  world.history.claims[link.position].status is :waiting
}

// The canon is only blamed if every link is in it.
pub fn Clash.summary(self, world: World) -> Text {
  miss = phrases.years(@missed_by)
  cause = @steps.size.with_noun("claim", "claims")
  if @steps.any(link => is_waiting(world, link)) {
    "It misses by {miss}, because of {cause}"
  } else {
    "It misses the canon by {miss}, because of {cause}"
  }
}

// The rest defines the words that the claims above are stated in.

pub spec fn is_right_clash(clash: Clash, entry: Claim, claims: [Claim]) -> Bool {
  is_exact(clash.allowed, claims, entry.event, entry.anchor)
    and are_to_blame(clash.steps, entry, claims)
    and is_argument(clash.steps, claims)
    and are_apart(clash.allowed, entry.gap, clash.missed_by)
}

// The steps cite claims in the canon, and no years at all make both those and this claim true.
spec fn are_to_blame(steps: [Step], entry: Claim, claims: [Claim]) -> Bool {
  (every step in steps {
    step.position < claims.size and claims[step.position].status is :canon
  })
    and every dating: Dating {
      not (is_true(entry, dating.years) and fits_steps(claims, steps, steps.size, dating.years))
    }
}

// The spans don't overlap, and the closest that they come is this many years.
spec fn are_apart(a: Span, b: Span, years: Int) -> Bool {
  years > 0
    and (every x: Years {
      every y: Years {
        if covers(a, x) and covers(b, y) { max(x - y, y - x) >= years }
      }
    })
    and any x: Years {
      covers(a, x) and (covers(b, x + years) or covers(b, x - years))
    }
}
