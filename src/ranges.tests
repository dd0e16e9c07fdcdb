import ./claims { Status }
import ./model { Event, Step, canon_of, empty_history, flood_history, model_span, take_step }

test "a range is the model's, and its chains are enough to set it" (
  steps: List<Step>,
  event: Event,
  anchor: Event,
) {
  var history = empty_history()
  for step in steps {
    take_step(edit history, step)
    range = range_of(history, event, anchor)
    expect range.span == model_span(canon_of(history), event, anchor)
    expect (range.earliest + range.latest).all(
      position => history.claims[position].status is :canon
    )

    earliest = range.earliest.map(position => history.claims[position])
    latest = range.latest.map(position => history.claims[position])
    expect model_span(earliest, event, anchor).least == range.span.least
    expect model_span(latest, event, anchor).most == range.span.most

    dated = range_of(history, event, calendar)
    expect dates_of_all(history)[event]
      == Dates { span: dated.span, earliest: dated.earliest.last(), latest: dated.latest.last() }
  }
}

test "a birth twenty to thirty years before a flood" {
  expect range_of(flood_history(), 2, calendar)
    == Range { span: Span { least: 2041, most: 2051 }, earliest: [0, 1], latest: [0, 1] }
}

test "retracting a claim restores only the freedom that it alone had removed" {
  var history = flood_history()
  history.propose(Claim { event: 2, anchor: calendar, gap: Span { least: 2030, most: 2045 } })
  expect history.decide(3, :canon) is none
  expect range_of(history, 2, calendar).span == Span { least: 2041, most: 2045 }

  expect history.decide(1, each(Status.waiting, :legend, :rejected)) is none
  expect range_of(history, 2, calendar).span == Span { least: 2030, most: 2045 }
}
