import random
import ./model { Draft, can_be_true, canon_of, drafted_world, model_span, titles }

fn check_outlook(world: World, title: Str) {
  trial = Trial.of(world, title)
  outlook = Outlook.of(world, title, trial)
  now = canon_of(world.history)
  then = now + trial.passed.map(position => world.history.claims[position])

  var effects = List<Effect>(), new_events = List<Size>()
  for event in 1..world.events.size {
    (without, within) = (model_span(now, event, calendar), model_span(then, event, calendar))
    if without != within { effects.push(Effect { event, without, within }) }
    if then.any(entry => entry.mentions(event)) and not now.any(entry => entry.mentions(event)) {
      new_events.push(event)
    }
  }

  expect outlook.effects == effects and outlook.new_events.sorted() == new_events

  var shut = List<Size>()
  for position, entry in world.history.claims {
    if entry.status is not :waiting or world.sources[world.places[position]].story == title {
      continue
    }

    if can_be_true(now + [entry]) and not can_be_true(then + [entry]) { shut.push(position) }
  }

  expect outlook.shut_out == shut
}

test "every story's outlook agrees with the model" (drafts: List<Draft>) {
  world = drafted_world(drafts)
  for title in titles { check_outlook(world, title) }
}

test "a claim is shut out by way of events that only the story names, or that only the canon does" {
  copies = each(0, 200)  // A few claims are tried one by one, and many are sifted.
  world = World.read(
    """
      [canon] a before b
      [canon] c before d
      # Sun
      b before link
      link before c
      x before y
      # Moon
      d before a
      a after d
      d 3 years after a
      d 4 years after a
      b before a
      y before x
      """
      + "\nd before a".repeat(copies)
  )
  shut = Outlook.of(world, "Sun", Trial.of(world, "Sun")).shut_out
  expect shut == [5, 6, 7] + List<Size>.filled_by(copies + 1, index => 10 + index)
}

// With this many claims waiting elsewhere, they're sifted, and not tried one by one.
test "a crowded queue is shut out just as whole searches say" (seed: u64) {
  var rng = random.new(seed), text = ""
  for at in 0..220 {
    if at == 20 { text.add("# Sun\n") }
    if at == 23 { text.add("# Moon\n") }
    event = rng.below(16)
    least = rng.below(8)
    gap = if rng.below(2) == 0 { "at least {least + 1}" } else { "{least} to {least + 9}" }
    text.add("e{event} {gap} years after e{(event + 1 + rng.below(15)) % 16}\n")
  }

  var world = World.read(text)
  for at in 0..rng.below(20) { _ = world.decide(at, :canon) }
  trial = Trial.of(world, "Sun")
  expect Outlook.of(world, "Sun", trial).shut_out
    == List<Size>.filled_by(220, at => at).filter(at => {
      world.sources[at].story != "Sun"
        and world.history.contradiction(at) is none
        and trial.history.contradiction(at) is not none
    })
}
