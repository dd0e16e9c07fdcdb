import ./model { Draft, can_be_true, canon_of, drafted_world, titles }

// Checks a story's trial against the ticket's words.
fn check_trial(world: World, title: Str) {
  trial = Trial.of(world, title)
  var accepted = canon_of(world.history), together = canon_of(world.history)
  var passed = List<Size>(), problems = List<Size>(), has_clash = false, is_readable = true
  for at, source in world.sources {
    if source.story != title or world.status(at) is not :waiting { continue }
    :understood(position) = world.readings[at] else {
      problems.push(at)
      is_readable = false
      continue
    }

    entry = world.history.claims[position]
    together.push(entry)
    if can_be_true(accepted + [entry]) {
      accepted.push(entry)
      passed.push(position)
    } else {
      problems.push(at)
      has_clash = true
    }
  }

  expect trial.passed == passed and trial.problems == problems

  mark = trial.mark(world)
  expect (mark is :nothing_waiting) == (passed + problems).is_empty()
  expect (mark is :clashes) == has_clash
  expect (mark is :passes | :nothing_waiting) == (is_readable and can_be_true(together))
}

test "every story's trial agrees with the model" (drafts: List<Draft>) {
  world = drafted_world(drafts)
  for title in titles { check_trial(world, title) }
}
