// The file that holds the world.
import file_changes { Snapshot }
import io
import ./world { World }

// `saved` is what the file held when it last matched the world on the screen. `unusable` is what
// it has held since, if that couldn't be understood, which is kept so as not to parse it again.
pub type WorldFile {
  path: Path,
  saved: Frozen<Snapshot>,
  unusable: Frozen<(List<u8>, Unreadable)>? = none,
}

pub data Unreadable { message: Text }

// A file that doesn't exist yet is an empty world.
pub fn WorldFile.open(path: Path) -> (WorldFile, World) fails Unreadable {
  saved = read(path)
  world = world_in(saved.bytes else [])
  (WorldFile { path, saved: Frozen.of(saved) }, world)
}

pub fn WorldFile.exists(self) -> Bool { @saved.bytes is not none }

// Fails with :changed, and saves nothing, if someone else has changed the file.
pub fn WorldFile.save(edit self, world: World) fails io.Error {
  text = world.text()
  @saved.replace_if_unchanged(@path, text)
  @saved = Frozen.of(Snapshot { bytes: text.into_bytes() })
}

// Returns the file's new world, if someone else has changed it.
pub fn WorldFile.reload(edit self) -> World? fails Unreadable {
  current = read(@path)
  if current.bytes == @saved.bytes { return none }

  bytes = current.bytes else fail Unreadable { message: "it's gone" }
  if @unusable is some(known) and known.value.0 == bytes { fail known.value.1 }

  world = world_in(bytes) catch problem {
    @unusable = Frozen.of((bytes, problem))
    fail problem
  }

  @saved = Frozen.of(current)
  world
}

fn read(path: Path) -> Snapshot fails Unreadable {
  file_changes.snapshot(path) catch e { fail Unreadable { message: "{e.reason}" } }
}

fn world_in(bytes: [u8]) -> World fails Unreadable {
  text = bytes.utf8() else fail Unreadable { message: "it isn't UTF-8 text" }
  World.read(text) catch bad { fail Unreadable { message: bad.message() } }
}
