import ./claims { Span }
import ./model { Step, can_be_true, canon_of, empty_history, event_count, flood_history, take_step }

test "a claim is admitted just when the model allows it" (steps: List<Step>) {
  var history = empty_history()
  for step in steps {
    take_step(edit history, step)
    for entry in canon_of(history) {
      gap = history.years[entry.event] - history.years[entry.anchor]
      expect (entry.gap.least else gap) <= gap <= (entry.gap.most else gap)
    }
  }
}

test "a contradiction lists its chain in order" {
  var history = flood_history()
  expect history.decide(2, :canon) == Contradiction { refused: 2, chain: [0, 1] }
}

test "a claim stops blocking another once it's out of the canon" {
  var history = flood_history()
  expect history.decide(each(0, 1), each(Status.waiting, :legend, :rejected)) is none
  expect history.decide(2, :canon) is none
}

test "the largest numbers add up without overflow" {
  var history = empty_history()
  huge = Span { least: Int.max_value(), most: Int.max_value() }
  for event in 1..event_count {
    history.propose(Claim { event, anchor: event - 1, gap: huge })
    expect history.decide(event - 1, :canon) is none
  }

  history.propose(Claim { event: 4, anchor: 0, gap: huge })
  expect history.decide(4, :canon) == Contradiction { refused: 4, chain: [0, 1, 2, 3] }
}

test "a history is restored just when its canon is consistent" (steps: List<Step>, promoted: u8) {
  var history = empty_history()
  for step in steps { take_step(edit history, step) }

  var claims = copy history.claims
  if promoted < claims.size { claims[promoted].status = :canon }
  is_consistent = can_be_true(claims.filter(entry => entry.status is :canon))
  restored = History.of(event_count, claims) catch found {
    blamed = (found.chain + [found.refused]).map(position => claims[position])
    expect blamed.all(entry => entry.status is :canon) and not can_be_true(blamed)
    return
  }

  expect is_consistent and restored.claims == claims
}
