// Compares the decisions in two versions of a world.
import ./claims { Status }
import ./texts { trimmed }
import ./world { World }

// A decided claim is known by its wording and its mark, wherever it is in the file.
data Decision { wording: Text, status: Status }

pub data Changes { lost: Size = 0, added: Size = 0 }

pub fn Changes.is_empty(self) -> Bool { @lost == 0 and @added == 0 }

// Adds what became of the decisions between these two worlds.
pub fn Changes.add(edit self, earlier: World, later: World) {
  (before, after) = (decisions_in(earlier), decisions_in(later))
  @lost += count_unmatched(before, after)
  @added += count_unmatched(after, before)
}

fn decisions_in(world: World) -> List<Decision> {
  var decisions = List<Decision>()
  for place, source in world.sources {
    status = world.status(place)
    if status is :waiting { continue }
    decisions.push(Decision { wording: trimmed(source.wording), status })
  }

  decisions
}

// How many of these decisions are left over, once each of the others has matched one at most.
fn count_unmatched(decisions: [Decision], others: [Decision]) -> Size {
  // There's no false alarm, and no loss goes unnoticed, even that of one copy among several.
  claim (result > 0)
    == any decision in decisions { copies(decisions, decision) > copies(others, decision) }

  var surplus = Map<Decision, Int>()
  for decision in decisions { surplus.get_or_insert(decision, 0) += 1 }

  for done, other in others {
    invariant every each: Decision {
      (surplus.get(each) else 0) == copies(decisions, each) - copies(others[..done], each)
    }

    surplus.get_or_insert(other, 0) -= 1
  }

  surplus.values().filter(count => count > 0).sum()
}

spec fn copies(decisions: [Decision], decision: Decision) -> Int {
  decisions.count(each => each == decision)
}
