import random
import ./claims { Span, Status }

// The search that it's compared with is proved, and these worlds are too large for the model.
test "a nudge finds room just when a search of the whole canon does" (seed: u64) {
  var rng = random.new(seed)
  event_count = 2 + rng.below(30)
  var history = History.new(List<Years>.filled(event_count, 0))
  for position in 0..60 {
    event = rng.below(event_count)
    anchor = (event + 1 + rng.below(event_count - 1)) % event_count
    least = i128(rng.below(20) - 10)
    gap = Span { least, most: if rng.below(3) == 0 { none } else { least + rng.below(12) } }
    history.propose(Claim { event, anchor, gap })

    fits = history.contradiction(position) is none
    expect history.ease(position) == fits
    expect (Need.of(history, position) is none) == fits
    _ = history.decide(position, if rng.below(5) == 0 { Status.legend } else { :canon })
  }
}
