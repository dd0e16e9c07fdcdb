// What a story's passing claims would do together, if they were admitted.
import ./claims { calendar }
import ./history { History }
import ./ranges { dates_of_all }
import ./review { Effect, are_effects, effects_of }
import ./trial { Trial }
import ./world { World }

pub data Outlook { effects: List<Effect>, new_events: List<Size> }

pub fn Outlook.of(world: World, trial: Trial) -> Outlook {
  require world.history.years.size == trial.history.years.size

  claim are_effects(
    result.effects, world.history.years.size, world.history.claims, trial.history.claims,
  )

  now = world.history
  Outlook {
    effects: effects_of(dates_of_all(now), dates_of_all(trial.history)),
    new_events: events_of(now, trial.passed)
      .filter(event => event != calendar and now.is_new(event)),
  }
}

// The events that these claims name, in order of first mention.
fn events_of(history: History, positions: [Size]) -> List<Size> {
  var events = Set<Size>()
  for at in positions {
    events.extend([history.claims[at].event, history.claims[at].anchor])
  }

  events.keys()
}
