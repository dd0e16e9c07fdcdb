// Takes an event's new name from its box.
part of app

pub fn App.start_renaming(edit self, event: Size) {
  (name, original) = first_spelling(@findings.world, event)
  @box = :rename(RenameBox { name, original, typed: original })
}

fn App.submit_rename(edit self, box: RenameBox) {
  // The whole rename goes in one save, and is worked out from the world that the editor saw.
  claim App.commit.calls.size <= 1
  claim before App.commit(_, saved) {
    last renamed(from, _, _) returned (later, _)
      and identical(from, old @findings.world.value)
      and identical(saved, later)
  }

  shown = appearance(box.typed)
  if shown.is_empty() or shown == appearance(box.original) {
    @box = none
    return
  }

  earlier = @findings.world
  event = earlier.event_named(box.name)
    else return @messages.warn("The file has changed, and no claim names this event any more.")
  (world, rename) = renamed(earlier, event, box.typed) catch obstacle {
    return @messages.warn(rename_refusal(earlier, obstacle))
  }

  // Someone else may have given it this very spelling since the box opened.
  if not rename.is_empty() {
    if not @commit(world) { return }
    @undos.push(:rename(Frozen.of(rename)))
  }

  @box = none
  @selected[:timeline] = follow_event(@findings.world, earlier, event, rename) else event
  are_merged = @findings.world.events.size < earlier.events.size
  ending = if are_merged { ", and the two events are now one" } else { "" }
  @messages.tell("Renamed: {rename.size.with_noun("claim", "claims")} changed{ending}.")
}

// A conflict's numbers all come first, as there may not be room for all its claims' words.
fn rename_refusal(world: World, obstacle: Obstacle) -> Text {
  "Nothing was changed: " + match obstacle {
    :misread(place, :same_event) => "#{place + 1} names both events, and would date one by itself."
    :misread(place, problem) => "#{place + 1} couldn't then be read: {problem.message()}."
    :conflict(places) => {
      numbers = places.map(place => "#{place + 1}").join(", ")
      cited = places.map(place => "\n#{place + 1} {world.sources[place].wording}").join("")
      "making two events one would contradict the canon. "
        + "These {places.size} claims couldn't all be true: {numbers}.{cited}"
    }
  }
}
