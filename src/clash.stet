// Why a claim can't be true, as the screen and the writer's report both tell it.
import ./claims { Span, Years, can_join }
import ./history { History }
import ./phrases
import ./ranges { is_exact, range_of }
import ./review { are_apart, are_to_blame, shortfall }
import ./steps { Step, explain, is_argument }
import ./world { World }

// `allowed` is the gap between the claim's events that it was measured against.
pub data Clash { allowed: Span, steps: List<Step>, missed_by: Years }

pub const waiting_link = "(waiting, this story)"

// Explains how the history's canon contradicts the claim at this position, if it does.
pub fn Clash.of(history: History, position: Size) -> Clash? {
  require position < history.claims.size

  claim if result is some(clash) {
    entry = history.claims[position]
    is_exact(clash.allowed, history.claims, entry.event, entry.anchor)
      and are_to_blame(clash.steps, entry, history.claims)
      and is_argument(clash.steps, history.claims)
      and are_apart(clash.allowed, entry.gap, clash.missed_by)
  } else {
    can_join(history.claims[position], history.claims)
  }

  found = try history.contradiction(position)
  entry = history.claims[position]
  allowed = range_of(history, entry.event, entry.anchor).span
  (direction, missed_by) =
    shortfall(allowed, entry.gap) else panic("a contradicted claim is outside the allowed range")
  Clash { allowed, steps: explain(history.claims, entry.anchor, found.chain, direction), missed_by }
}

// Whether this link only counts because it passed earlier in a story's trial.
pub fn is_waiting(world: World, link: Step) -> Bool {
  world.history.claims[link.at].status is :waiting
}

// The canon is only blamed if every link is in it.
pub fn Clash.summary(self, world: World) -> Text {
  miss = phrases.years(@missed_by)
  cause = @steps.size.with_noun("claim", "claims")
  if @steps.any(link => is_waiting(world, link)) {
    "It misses by {miss}, because of {cause}"
  } else {
    "It misses the canon by {miss}, because of {cause}"
  }
}
