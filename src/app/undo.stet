// Takes back the last decision or rename.
part of app

// A step that can be taken back. A decision has the statuses that its claims had before it.
type Undo = decision(statuses: Frozen<Statuses>, is_on_story: Bool) | rename(Frozen<Rename>)

// Whether the step changed the claim at this place.
fn Undo.has(self, place: Size) -> Bool {
  match self {
    :decision(statuses, _) => statuses.has(place)
    :rename(rename) => rename.has(place)
  }
}

pub fn App.undo(edit self) {
  last = copy @undos.last() else return @messages.warn("There's no decision to undo.")
  match last {
    :decision(statuses, is_on_story) => @undo_decision(statuses, is_on_story)
    :rename(rename) => @undo_rename(rename)
  }
}

fn App.undo_decision(edit self, statuses: Statuses, is_on_story: Bool) {
  changed = statuses.count((place, status) => @findings.world.status(place) != status)
  if not @set_statuses(statuses) { return }

  _ = @undos.pop()
  first = statuses.keys()[0]
  if is_on_story {
    @open_screen(:stories)
    @move_cursor(first)
    @messages.tell("Undone: {changed.with_noun("claim", "claims")} changed back.")
  } else {
    @go_to(first)
    @messages.tell("Undone: #{first + 1} {outcome(@findings.world.status(first))}.")
  }
}

fn App.undo_rename(edit self, rename: Rename) {
  // The whole undo goes in one save, and is worked out from the world that the editor saw.
  claim App.commit.calls.size <= 1
  claim before App.commit(_, saved) {
    last undone(from, _) returned later
      and identical(from, old @findings.world.value)
      and identical(saved, later)
  }

  earlier = @findings.world
  world = undone(earlier, rename) catch obstacle {
    return @messages.warn(rename_refusal(earlier, obstacle))
  }

  if not @commit(world) { return }

  _ = @undos.pop()
  if @pick.state is :link(place, _) { @move_pick(place) }
  if @selected.get(:timeline) is some(event) {
    @selected[:timeline] = follow_event(@findings.world, earlier, event, rename) else event
  }

  @messages.tell("Undone: {rename.size.with_noun("claim", "claims")} changed back to the old name.")
}
