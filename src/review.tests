import ./model {
  can_be_true, empty_history, event_count, flood_history, model_limits, model_miss, model_span,
  take_step,
}
import ./steps { Step }

// The steps blame claims that conflict, and each conclusion follows from the steps up to it.
fn check_steps(history: History, entry: Claim, steps: [Step]) {
  var used = List<Claim>()
  for step in steps {
    expect history.claims[step.position].status is :canon
    used.push(history.claims[step.position])
    implied = model_span(used, step.event, step.anchor)
    expect step.span == Span { least: implied.least } or step.span == Span { most: implied.most }
  }

  expect not can_be_true(used + [entry])
}

// Turns what a step concludes into a claim.
fn conclusion(step: Step) -> Claim {
  Claim { event: step.event, anchor: step.anchor, gap: step.span }
}

// Checks the review of every claim in the history.
fn check_reviews(history: History) {
  for position, entry in history.claims {
    rest = (history.claims[..position] + history.claims[position + 1..]).filter(
      other => other.status is :canon
    )
    review = Review.of(history, position)
    expect review.allowed == model_span(rest, entry.event, entry.anchor)
    match review.verdict {
      :follows => expect model_limits(rest + [entry]) == model_limits(rest)
      :fits(effects) => {
        expect model_limits(rest + [entry]) != model_limits(rest)
        for event in 0..event_count {
          without = model_span(rest, event, calendar)
          within = model_span(rest + [entry], event, calendar)
          expect effects.filter(effect => effect.event == event)
            == if without == within { [] } else { [Effect { event, without, within }] }
        }
      }
      :contradicts(clash) => {
        check_steps(history, entry, clash.steps)
        expect clash.missed_by == model_miss(rest, entry)

        // What the steps conclude accounts for the whole miss.
        expect clash.missed_by == model_miss(clash.steps.map(step => conclusion(step)), entry)
      }
    }
  }
}

test "every review agrees with the model" (moves: List<model.Step>) {
  var history = empty_history()
  for move in moves { take_step(edit history, move) }
  check_reviews(history)
}

// Generated histories seldom have a long contradiction, so these are all rings of claims.
test "every review of a ring of claims agrees with the model" {
  size = each(2..=event_count)
  (first, miss) = (each(0..size), each(-3, -1, 0, 1, 3))
  var history = empty_history()
  for index in 0..size {
    (from, to) = ((first + index) % size, (first + index + 1) % size)
    years = if index == size - 1 { miss + 1 - size } else { 1 }
    gap = Span { least: years, most: years }
    history.propose(
      if index % 2 == 0 {
        Claim { event: to, anchor: from, gap }
      } else {
        Claim { event: from, anchor: to, gap: Span { least: -years, most: -years } }
      }
    )

    expect (history.decide(index, :canon) is none) == (index < size - 1 or miss == 0)
  }

  check_reviews(history)
}

test "a contradiction is explained a claim at a time" {
  steps = [
    Step { position: 0, event: 1, anchor: calendar, span: Span { most: 2071 } },
    Step { position: 1, event: 2, anchor: calendar, span: Span { most: 2051 } },
  ]
  expect Review.of(flood_history(), 2).verdict
    == :contradicts(Clash { allowed: Span { least: 2041, most: 2051 }, steps, missed_by: 9 })
}

test "a chain through the calendar is told in dates" {
  var history = flood_history()
  history.propose(Claim { event: 3, anchor: calendar, gap: Span { least: 2055 } })
  history.propose(Claim { event: 3, anchor: 2, gap: Span { most: -1 } })
  expect history.decide(3, :canon) is none

  steps = [
    Step { position: 0, event: 1, anchor: calendar, span: Span { most: 2071 } },
    Step { position: 1, event: 2, anchor: calendar, span: Span { most: 2051 } },
    Step { position: 3, event: 3, anchor: calendar, span: Span { least: 2055 } },
  ]
  allowed = Span { least: 4 }
  expect Review.of(history, 4)
    == Review { allowed, verdict: :contradicts(Clash { allowed, steps, missed_by: 5 }) }
}
