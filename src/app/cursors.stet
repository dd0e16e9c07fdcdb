// Moves between screens and rows, and keeps each cursor and the pick in place through changes.
part of app

// The places of the claims that a screen lists.
pub fn App.rows(self, screen: Screen) -> List<Size> {
  var rows = List<Size>()
  for place in 0..@findings.world.sources.size {
    if screen_for(@findings.world.status(place)) == screen { rows.push(place) }
  }

  rows
}

// The row of the selected claim. If that has left the list, it's the next one's, or else the last.
pub fn App.selected_row(self, rows: [Size]) -> Size {
  selected = @selected.get(@screen) else return 0
  rows.find_where(place => place >= selected) else max(rows.size - 1, 0)
}

// The place of the claim that's being reviewed, if the screen has one.
fn App.selected_claim(self) -> Size? {
  rows = @rows(@screen)
  rows.get(@selected_row(rows))
}

// The row of the selected story, or the last if that's gone from the end of the file.
pub fn App.selected_story(self, stories: [Story]) -> Size {
  selected = @selected.get(:stories) else return 0
  title = @findings.world.sources.get(selected)?.story
  stories.find_where(story => title == story.title) else max(stories.size - 1, 0)
}

pub fn App.open_screen(edit self, screen: Screen) {
  @screen = screen
  if screen is :timeline | :stories {
    @pick.release()
    @pick.forget_loss()
  }
}

// Brings up a claim, on whichever screen has it.
fn App.go_to(edit self, place: Size) {
  @open_screen(screen_for(@findings.world.status(place)))
  @move_cursor(place)
}

fn App.move_cursor(edit self, to: Size) {
  @selected[@screen] = to
  @pick.forget_loss()
}

// Brings up a story's first problem in the queue, or else its first waiting claim.
pub fn App.open_story(edit self, story: Story) {
  first = @findings.trial(story.title).problems.first()
    else story.places.first_where(place => @findings.world.status(place) is :waiting)
    else return @messages.warn(nothing_waiting)
  @go_to(first)
}

// Keeps each cursor on what it was on in the earlier world, if that's still there.
fn App.follow_cursors(edit self, earlier: World) {
  world = @findings.world
  for screen in Screen.all {
    selected = @selected.get(screen) else continue
    found = match screen {
      :queue | :decided => best_match(world, earlier, selected)
      :timeline => same_event(world, earlier, selected)
      :stories => same_story(world, earlier, selected)
    }

    @selected[screen] = found else selected
  }
}

// Keeps the pick and the focus on their claim after a change. `found` is where that claim is now.
fn App.move_pick(edit self, found: Size?) {
  if found is some(place)
      and @selected_claim() is some(viewed)
      and @chain_against(viewed).find(place) is some(row) {
    @pick.choose(place, row)
    @details.place = viewed
  } else {
    @pick.lose(if found is none { :claim_gone } else { :left_chain })
  }
}

// The places of the claims in the chain that contradicts this one, if any does.
fn App.chain_against(edit self, place: Size) -> List<Size> {
  :understood(position) = @findings.world.readings[place] else return []
  review = @findings.review(position)
  :contradicts(clash) = review.verdict else return []
  clash.steps.map(step => @findings.world.places[step.position])
}

fn screen_for(status: Status) -> Screen {
  if status is :waiting { :queue } else { :decided }
}
