// The tests in this folder work the whole interface as an editor would, with no terminal and on a
// fake disk. This file has the helpers that they share.
import io
import extra/term_ui as ui
import extra/tui
import ../app { App }
import ../claims { Status }
import ../keys { ctrl_u, down, pasted }
import ../model { Draft }
import ../samples { adaeze }
import ../view
import ../world { World }
import ../world_file { WorldFile }

// The lines of a small world that has at least one story.
pub type Drafts = List<Draft> where 1 <= it.size <= 12

pub data Editor { app: App, session: ui.Session }

pub fn Editor.new(contents: Str = adaeze, size: (Int, Int) = (80, 24)) -> Editor {
  io.save("world.txt", contents)
  (file, world) = WorldFile.open("world.txt")
  Editor { app: App.new(file, world), session: ui.Session.new(size) }
}

// Returns the text on the screen after these keys are typed.
pub fn Editor.press(edit self, keys: Str) -> Text {
  @session.send_keys(keys)
  @frame().text()
}

pub fn Editor.frame(edit self) -> tui.Frame {
  @session.render((edit provider) => with ui.View = edit provider { view.show(edit @app) })
}

pub fn saved() -> Text { io.read_text("world.txt") }

// Appends to the file, and returns the screen once the program has looked at it again.
pub fn Editor.receive(edit self, addition: Str) -> Text { @overwrite(saved() + addition) }

// Saves other contents over the file, and returns the screen once the program has read them.
pub fn Editor.overwrite(edit self, contents: Str) -> Text {
  _ = @press("")
  io.save("world.txt", contents)
  @wait()
}

// Returns the screen after the program's next look at the file.
pub fn Editor.wait(edit self) -> Text {
  @session.advance(1s)
  @press("")
}

// The words of the claim that the cursor is on, or the name of the event.
pub fn Editor.selection(edit self) -> Text {
  _ = @press("")
  world = @app.findings.world
  selected = @app.selected.get(@app.screen) else panic("the list isn't empty")
  if @app.screen is :timeline { world.events[selected] } else { world.sources[selected].wording }
}

pub fn statuses_in(world: World) -> List<Status> {
  List.filled_by(world.sources.size, place => world.status(place))
}

// Every claim's status, which has to be the same on the screen and in the file.
pub fn Editor.statuses(self) -> List<Status> {
  shown = statuses_in(@app.findings.world)
  expect statuses_in(World.read(saved())) == shown
  shown
}

// The keys that select The Ferryman's Daughter among the stories of `lagos + ferryman`.
pub const to_ferryman = "4{down}{down}"

// Opens the box on the event that Find reaches by these words.
pub fn Editor.open_rename_box(edit self, words: Str) -> Text { @press("3/{words}\re") }

// Types another name in the box, and presses Enter.
pub fn Editor.enter_name(edit self, name: Str) -> Text { @press("{ctrl_u}{pasted(name)}\r") }

pub fn Editor.rename(edit self, words: Str, name: Str) -> Text {
  _ = @open_rename_box(words)
  @enter_name(name)
}

// Whether one row of the screen has all of these, in order.
pub fn has_row(screen: Str, parts: [Str]) -> Bool {
  screen.lines().any(line => {
    var rest = line
    for part in parts { rest = rest.cut_text(part).1 else return false }
    true
  })
}

// Whether the screen has all of these, in order, however its lines are wrapped.
pub fn reads(screen: Str, parts: [Str]) -> Bool {
  has_row(screen.replace("│", " ").replace("┃", " ").words().list().join(" "), parts)
}

pub fn is_box_open(screen: Str) -> Bool { screen.contains("esc cancel") }

pub const read_again = "The file has changed, and was read again."

pub fn warning(lost: Int, added: Int) -> Text {
  "The file has changed. Decisions lost: {lost}. Decisions added: {added}."
}

pub const not_retracted = "Nothing was retracted"
