// Why a claim can't be true, as the screen and the writer's report both tell it.
import ./claims { Span, Years }
import ./history { History }
import ./phrases
import ./review { Review, Step }
import ./world { World }

// `allowed` is the gap between the claim's events that it was measured against.
pub data Clash { allowed: Span, steps: List<Step>, missed_by: Years }

pub const waiting_link = "(waiting, this story)"

// Explains the claim at this position, which has to be one that the history's canon contradicts.
pub fn Clash.of(history: History, position: Size) -> Clash {
  review = Review.of(history, position)
  :contradicts(steps, missed_by) = review.verdict else panic("only a clash is explained")
  Clash { allowed: review.allowed, steps, missed_by }
}

// Whether this link only counts because it passed earlier in a story's trial.
pub fn is_waiting(world: World, link: Step) -> Bool {
  world.history.claims[link.at].status is :waiting
}

// The canon is only blamed if every link is in it.
pub fn Clash.summary(self, world: World) -> Text {
  miss = phrases.years(@missed_by)
  cause = @steps.size.with_noun("claim", "claims")
  if @steps.any(link => is_waiting(world, link)) {
    "It misses by {miss}, because of {cause}"
  } else {
    "It misses the canon by {miss}, because of {cause}"
  }
}
