// Finds text in the list that's on the screen.
part of app

pub fn App.start_finding(edit self) { @box = :find("") }

// Moves to the next row that has the query's text, going round from the end to the start. An empty
// query repeats the last one.
fn App.submit_query(edit self, typed: Str) {
  @box = none
  if not typed.is_blank() { @last_query = on_one_line(typed) }

  rows = match @screen {
    :queue | :decided => @rows(@screen)
    :timeline => @findings.timeline().value.map(entry => entry.event)
    :stories => @findings.stories().value.map(story => story.places[0])
  }

  next = rows.find_where(row => @selected.get(@screen) == row).map(row => row + 1) else 0
  key = folded(@last_query)
  found = (rows[next..] + rows[..next]).first_where(row => folded(@row_text(row)).contains(key))
    else return @messages.warn("Nothing in this list has “{@last_query}”.")
  @move_cursor(found)
}

fn App.row_text(self, row: Size) -> Text {
  world = @findings.world
  match @screen {
    :queue | :decided => "#{row + 1} {world.sources[row].wording} — {world.sources[row].story}"
    :timeline => world.events[row]
    :stories => world.sources[row].story
  }
}
