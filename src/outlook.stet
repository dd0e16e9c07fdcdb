// What a story's passing claims would do together, if they were admitted.
import ./claims { calendar }
import ./history { History }
import ./ranges { dates_of_all }
import ./review { Effect, are_effects, effects_of }
import ./sieve { Sieve }
import ./trial { Trial }
import ./world { World }

// `shut_out` has the positions of other stories' waiting claims that fit now, and then wouldn't.
pub data Outlook { effects: List<Effect>, new_events: List<Size>, shut_out: List<Size> }

pub fn Outlook.of(world: World, title: Str, trial: Trial) -> Outlook {
  require world.history.years.size == trial.history.years.size

  claim are_effects(
    result.effects, world.history.years.size, world.history.claims, trial.history.claims,
  )

  now = world.history
  Outlook {
    effects: effects_of(dates_of_all(now), dates_of_all(trial.history)),
    new_events: events_of(now, trial.passed)
      .filter(event => event != calendar and now.is_new(event)),
    shut_out: shut_out(world, title, trial),
  }
}

fn shut_out(world: World, title: Str, trial: Trial) -> List<Size> {
  now = world.history
  var others = List<Size>()
  for position, place in world.places {
    if world.status(place) is :waiting and world.sources[place].story != title {
      others.push(position)
    }
  }

  // A chain that shuts a claim out has to enter the passing claims, and can only do that at an
  // event which the claim or the canon names too.
  named = Set.of(events_of(now, others))
  entrances =
    events_of(now, trial.passed).filter(event => named.has(event) or not now.is_new(event))
  clashing = Sieve.of(trial.history, others, entrances).clashing

  var sieve = Sieve.of(now, clashing, entrances)
  sieve.finish(now)
  sieve.fitting.sorted()
}

// The events that these claims name, in order of first mention.
fn events_of(history: History, positions: [Size]) -> List<Size> {
  var events = Set<Size>()
  for position in positions {
    events.extend([history.claims[position].event, history.claims[position].anchor])
  }

  events.keys()
}
