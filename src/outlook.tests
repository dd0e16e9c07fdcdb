import ./model { Draft, canon_of, drafted_world, model_span, titles }

fn check_outlook(world: World, title: Str) {
  trial = Trial.of(world, title)
  outlook = Outlook.of(world, trial)
  now = canon_of(world.history)
  then = now + trial.passed.map(at => world.history.claims[at])

  var effects = List<Effect>(), new_events = List<Size>()
  for event in 1..world.events.size {
    (without, within) = (model_span(now, event, calendar), model_span(then, event, calendar))
    if without != within { effects.push(Effect { event, without, within }) }
    if then.any(entry => entry.mentions(event)) and not now.any(entry => entry.mentions(event)) {
      new_events.push(event)
    }
  }

  expect outlook.effects == effects and outlook.new_events.sorted() == new_events
}

test "every story's outlook agrees with the model" (drafts: List<Draft>) {
  world = drafted_world(drafts)
  for title in titles { check_outlook(world, title) }
}
