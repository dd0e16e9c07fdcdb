// Judges a story whole. Its waiting claims are tried in file order, each against the canon and
// those that passed before it.
import ./claims { Claim, Dating, fits_canon, is_true }
import ./clash { Clash }
import ./history { History }
import ./world { World, waits }

// `passed` has the positions of the claims that passed, and `history` has those in its canon.
// `problems` has the places of the claims that clash or can't be read.
pub data Trial { history: History, passed: List<Size>, problems: List<Size> }

pub fn Trial.of(world: World, title: Str) -> Trial {
  claim is_right_trial(result, world, title)

  var history = copy world.history, passed = List<Size>(), problems = List<Size>()
  own = world.claims_of(title)
  for done, place in own {
    invariant is_tried_canon(history.claims, world, title)
    invariant (passed.is_empty() and problems.is_empty())
      == every earlier in own[..done] { not waits(world, earlier) }
    invariant if problems.is_empty() {
      every earlier in own[..done] {
        if waits(world, earlier) {
          world.readings[earlier] is :understood(position)
            and history.claims[position].status is :canon
        }
      }
    } else {
      not can_admit(world, title)
    }

    if world.status(place) is not :waiting { continue }

    if world.readings[place] is :understood(position)
        and history.ease(position)
        and history.decide(position, :canon) is none {
      passed.push(position)
    } else {
      problems.push(place)
    }
  }

  spec witness = Dating { years: history.years }
  prove if problems.is_empty() { fits_story(world, title, witness.years) }
  Trial { history, passed, problems }
}

// Explains a problem that can be read. The claims that passed after it play no part.
pub fn Trial.clash(self, position: Size) -> Clash {
  var history = copy @history
  for later in @passed {
    if later > position { _ = history.decide(later, :waiting) }
  }

  Clash.of(history, position) else panic("a problem that can be read is a clash")
}

pub type Mark = nothing_waiting | passes | unreadable | clashes

pub fn Trial.mark(self, world: World) -> Mark {
  if @problems.any(place => world.readings[place] is :understood(_)) { return :clashes }
  if not @problems.is_empty() { return :unreadable }
  if @passed.is_empty() { :nothing_waiting } else { :passes }
}

// The rest defines the words that the claims are stated in.

pub spec fn is_right_trial(trial: Trial, world: World, title: Str) -> Bool {
  trial.problems.is_empty() == can_admit(world, title)
    and (trial.passed.is_empty() and trial.problems.is_empty()) == is_all_decided(world, title)
}

pub spec fn is_right_story_mark(mark: Mark, world: World, title: Str) -> Bool {
  (mark is :nothing_waiting) == is_all_decided(world, title)
    and (mark is :passes) == (can_admit(world, title) and not is_all_decided(world, title))
}

spec fn is_all_decided(world: World, title: Str) -> Bool {
  every place, source in world.sources { source.story != title or not waits(world, place) }
}

// The story's waiting claims can all be read, and be true together with the canon.
spec fn can_admit(world: World, title: Str) -> Bool {
  any dating: Dating { fits_story(world, title, dating.years) }
}

spec fn fits_story(world: World, title: Str, years: [Int]) -> Bool {
  fits_canon(world.history.claims, years) and every place, source in world.sources {
    if source.story == title and waits(world, place) {
      world.readings.get(place) is some(:understood(position))
        and world.history.claims.get(position) is some(entry)
        and is_true(entry, years)
    }
  }
}

// These are the world's claims, but for some of the story's waiting ones, which are in the canon.
spec fn is_tried_canon(claims: [Claim], world: World, title: Str) -> Bool {
  claims.size == world.history.claims.size and every position, entry in world.history.claims {
    claims[position] == entry
      or (claims[position] == Claim { ..entry, status: :canon }
        and entry.status is :waiting
        and world.places.get(position) is some(place)
        and world.sources.get(place)?.story == title)
  }
}
