// Takes in a sentence that the editor has typed, as a new claim or as a rewording.
part of world

// Returns the world with one more claim in its queue, at the end of the file and under exactly this
// title.
pub fn World.with_new_claim(self, title: Str, wording: Str) -> World fails BadLine {
  require title == on_one_line(title)

  var text = @text()
  if title != @last_story {
    if not text.is_empty() { text.add("\n") }
    text.add("{heading(title)}\n")
  }

  read_typed("{text}{marked(:waiting, tidy(wording))}", @sources.size)
}

// Returns the world with a waiting claim in the words that the editor has typed for it.
pub fn World.with_rewording(self, place: Size, wording: Str) -> World fails BadLine {
  require @status(place) is :waiting

  var lines = copy @lines
  lines[@sources[place].line] = marked(:waiting, tidy(wording))
  read_typed(joined(lines), place)
}

// Reads a world in which the claim at this place has just been typed, and so has to be readable.
fn read_typed(text: Str, place: Size) -> World fails BadLine {
  world = World.read(text)
  if world.readings[place] is :unreadable(reason, _) {
    fail BadLine { number: world.sources[place].line + 1, reason }
  }

  world
}
