// The file that holds the world.
import file_changes { Snapshot }
import io
import ./world { World }

// `saved` is what the file held when it last matched the world on the screen.
pub type WorldFile { path: Path, saved: Frozen<Snapshot> }

pub data Unreadable { message: Text }

// A file that doesn't exist yet is an empty world.
pub fn WorldFile.open(path: Path) -> (WorldFile, World) fails Unreadable {
  saved = read(path)
  world = world_in(saved.bytes else [])
  (WorldFile { path, saved: Frozen.of(saved) }, world)
}

// Fails with :changed, and saves nothing, if someone else has changed the file.
pub fn WorldFile.save(edit self, world: World) fails io.Error {
  text = world.text()
  @saved.replace_if_unchanged(@path, text)
  @saved = Frozen.of(Snapshot { bytes: text.into_bytes() })
}

fn read(path: Path) -> Snapshot fails Unreadable {
  file_changes.snapshot(path) catch e { fail Unreadable { message: "{e.reason}" } }
}

fn world_in(bytes: [u8]) -> World fails Unreadable {
  text = bytes.utf8() else fail Unreadable { message: "it isn't UTF-8 text" }
  World.read(text) catch bad { fail Unreadable { message: bad.message() } }
}
