import ./model { Draft, can_be_true, canon_of, drafted_world }

test "every claim is sorted as the model says, whichever events are searched from" (
  drafts: List<Draft>,
  choices: List<u8>,
) {
  history = drafted_world(drafts).history
  positions = List<Size>.filled_by(history.claims.size, position => position)
  var sieve = Sieve.of(history, positions, [])
  for choice in choices.first_items(3) { sieve.sift(history, choice % history.years.size) }
  sieve.finish(history)

  fitting =
    positions.filter(position => can_be_true(canon_of(history) + [history.claims[position]]))
  expect sieve.fitting.sorted() == fitting
  expect sieve.clashing.sorted() == positions.filter(position => not fitting.has(position))
}
