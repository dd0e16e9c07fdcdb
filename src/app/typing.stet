// Takes a new claim or a rewording from its box.
part of app

pub fn App.start_claim(edit self) {
  title = @story_to_fill_in()
  filled_story: Text? = if title == unknown_story { none } else { title }
  @box = :new_claim(NewClaimBox { filled_story, story: filled_story else "" })
}

// This is the file's last story, unless the cursor is on one that's hard to name by typing, since
// another's title looks the same.
fn App.story_to_fill_in(self) -> Text {
  world = @findings.world
  selected = if @screen is :stories { @selected.get(:stories) } else { @selected_claim() }
  if selected is some(place)
      and world.sources.get(place) is some(source)
      and has_look_alike(world, source.story) {
    source.story
  } else {
    world.last_story
  }
}

fn App.submit_claim(edit self, box: NewClaimBox) {
  if appearance(box.story).is_empty() {
    return @messages.warn("Say which story the claim is from.")
  }

  world = @findings.world
  title = if box.story == box.filled_story { box.story } else { title_for(world, box.story) }
  changed = world.with_new_claim(title, box.wording) catch bad {
    return @messages.warn(unreadable(bad))
  }

  @save_typed(changed, world.sources.size)
}

pub fn App.start_rewording(edit self, place: Size) {
  original = @findings.world.sources[place]
  @box = :rewording(RewordingBox { place, original, wording: original.wording })
}

fn App.submit_rewording(edit self, box: RewordingBox) {
  if appearance(box.wording) == appearance(box.original.wording) {
    @box = none
    return
  }

  world = @findings.world
  if world.sources.get(box.place) != box.original or world.status(box.place) is not :waiting {
    return @messages.warn("That claim has changed in the file since you began.")
  }

  changed = world.with_rewording(box.place, box.wording) catch bad {
    return @messages.warn(unreadable(bad))
  }

  @save_typed(changed, box.place)
}

// Saves a world in which the claim at this place has just been typed, and brings that claim up.
fn App.save_typed(edit self, take world: World, place: Size) {
  earlier = @findings.world
  if not @commit(world) { return }
  @follow_cursors(earlier)

  // An undo mustn't restore a decision that was made about other words, or overwrite these.
  @undos.retain(undo => not undo.has(place))
  @box = none
  @go_to(place)
}

fn unreadable(bad: BadLine) -> Text { "That can't be read: {bad.reason}." }
