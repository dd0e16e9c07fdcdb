// Judges a story whole. Its waiting claims are tried in file order, each against the canon and
// those that passed before it.
import ./claims { Dating, fits_canon, is_true }
import ./clash { Clash }
import ./history { History }
import ./world { World }

// `passed` has the positions of the claims that passed, and `history` has those in its canon.
// `problems` has the places of the claims that clash or can't be read.
pub data Trial { history: History, passed: List<Size>, problems: List<Size> }

pub fn Trial.of(world: World, title: Str) -> Trial {
  claim is_right_trial(result, world, title)

  var history = copy world.history, passed = List<Size>(), problems = List<Size>()
  for at in world.claims_of(title) {
    if world.status(at) is not :waiting { continue }

    if world.readings[at] is :understood(position)
        and history.ease(position)
        and history.decide(position, :canon) is none {
      passed.push(position)
    } else {
      problems.push(at)
    }
  }

  Trial { history, passed, problems }
}

// Explains a problem that can be read. The claims that passed after it play no part.
pub fn Trial.clash(self, position: Size) -> Clash {
  var history = copy @history
  for later in @passed {
    if later > position { _ = history.decide(later, :waiting) }
  }

  Clash.of(history, position) else panic("a problem that can be read is a clash")
}

pub type Mark = nothing_waiting | passes | unreadable | clashes

pub fn Trial.mark(self, world: World) -> Mark {
  if @problems.any(at => world.readings[at] is :understood(_)) { return :clashes }
  if not @problems.is_empty() { return :unreadable }
  if @passed.is_empty() { :nothing_waiting } else { :passes }
}

// The rest defines the words that the claims are stated in.

pub spec fn is_right_trial(trial: Trial, world: World, title: Str) -> Bool {
  trial.problems.is_empty() == can_admit(world, title)
}

// The story's waiting claims can all be read, and be true together with the canon.
spec fn can_admit(world: World, title: Str) -> Bool {
  any dating: Dating {
    fits_canon(world.history.claims, dating.years) and every at, source in world.sources {
      if source.story == title and world.status(at) is :waiting {
        world.readings[at] is :understood(position)
          and is_true(world.history.claims[position], dating.years)
      }
    }
  }
}
