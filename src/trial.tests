import ./claims { Claim }
import ./model { Draft, can_be_true, canon_of, drafted_world, model_miss, model_span, titles }

// `accepted` is what the claim was tried against: the canon, and the claims that had `passed`.
fn check_clash(clash: Clash, entry: Claim, accepted: [Claim], world: World, passed: [Size]) {
  expect clash.allowed == model_span(accepted, entry.event, entry.anchor)
  expect clash.missed_by == model_miss(accepted, entry)

  claims = world.history.claims
  expect clash.steps.all(
    step => claims[step.position].status is :canon or passed.has(step.position)
  )
  expect clash.summary(world).contains("canon")
    == clash.steps.all(step => not passed.has(step.position))

  // The chain accounts for the whole miss, and has no link to spare.
  links = clash.steps.map(step => claims[step.position])
  expect clash.missed_by == model_miss(links, entry)
  for spared in 0..links.size {
    expect can_be_true(links[..spared] + links[spared + 1..] + [entry])
  }
}

// Checks a story's trial against the model: each waiting claim is tried in file order, against the
// canon and those that passed before it.
fn check_trial(world: World, title: Str) {
  trial = Trial.of(world, title)
  var accepted = canon_of(world.history), together = canon_of(world.history)
  var passed = List<Size>(), problems = List<Size>(), has_clash = false, is_readable = true
  for place, source in world.sources {
    if source.story != title or world.status(place) is not :waiting { continue }
    :understood(position) = world.readings[place] else {
      problems.push(place)
      is_readable = false
      continue
    }

    entry = world.history.claims[position]
    together.push(entry)
    if can_be_true(accepted + [entry]) {
      accepted.push(entry)
      passed.push(position)
    } else {
      problems.push(place)
      has_clash = true
      check_clash(trial.clash(position), entry, accepted, world, passed)
    }
  }

  expect trial.passed == passed and trial.problems == problems

  mark = trial.mark(world)
  expect (mark is :nothing_waiting) == (passed + problems).is_empty()
  expect (mark is :clashes) == has_clash
  expect (mark is :passes | :nothing_waiting) == (is_readable and can_be_true(together))
}

test "every story's trial agrees with the model" (drafts: List<Draft>) {
  world = drafted_world(drafts)
  for title in titles { check_trial(world, title) }
}
