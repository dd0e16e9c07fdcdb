// The file that holds the world.
import file_changes { Snapshot }
import io
import ./line_breaks { with_lf }
import ./old_files { OldFiles }
import ./world { World }

// `saved` is what the file held when it last matched the world on the screen. `unusable` is what
// it has held since, if that couldn't be understood, which is kept so as not to parse it again.
pub type WorldFile {
  path: Path,
  saved: Frozen<Snapshot>,
  unusable: Frozen<(List<u8>, Unreadable)>? = none,
}

pub data Unreadable { message: Text }

// A file that doesn't exist yet is an empty world.
pub fn WorldFile.open(path: Path) -> (WorldFile, World) fails Unreadable {
  saved = read(path)
  world = world_in(saved.bytes else [])
  (WorldFile { path, saved: Frozen.of(saved) }, world)
}

pub fn WorldFile.exists(self) -> Bool { @saved.bytes is not none }

// Fails with :changed, and saves nothing, if someone else has changed the file.
pub fn WorldFile.save(edit self, world: World) fails io.Error {
  claim if succeeds {
    any Snapshot.replace_if_unchanged(seen, _, bytes) returned _ {
      seen == old @saved.value and bytes == world.text().bytes
    }
  }

  // Words that are waiting to be put back count as a change, and would otherwise lose their place.
  @carry_over()

  text = world.text()
  replace_watching(@path, @saved.value, text)
  @saved = Frozen.of(Snapshot { bytes: text.into_bytes() })

  // The world is saved even if this fails. The next call tries again, and reports it.
  @carry_over() catch _ {}
}

// How many times in a row to try carrying words over, while the file keeps changing.
const max_attempts = 20

// Puts back any words that were appended to a file that a save has replaced. If it fails, as it
// does with :changed while the file won't hold still, they wait for the next call.
pub fn WorldFile.carry_over(self) fails io.Error {
  for _ in 0..max_attempts {
    additions = OldFiles.additions()
    if additions.all(addition => addition.is_empty()) { return OldFiles.drop_oldest() }

    current = file_changes.snapshot(@path)
    bytes = current.bytes else fail io.error(@path, :missing)
    merged = OldFiles.merged(bytes, additions)
    replace_watching(
      @path,
      current,
      merged,
      carried: additions,
    ) catch io.Error { reason: :changed, .. } {
      continue
    }
  }

  fail io.error(@path, :changed)
}

// Returns the words that are still waiting to be put back.
pub fn stranded_words() -> Text fails io.Error {
  with_lf(OldFiles.additions().flat_map(addition => copy addition).utf8_lossy())
}

// Replaces the file if it's as it was `seen`, and watches the old one for late additions. `carried`
// has any additions that `contents` puts back.
fn replace_watching(path: Path, seen: Snapshot, contents: [u8], carried: [List<u8>] = [])
    fails io.Error {
  old_contents = seen.bytes else return seen.replace_if_unchanged(path, contents)
  old_file = io.open(path) catch io.Error { reason: :missing, .. } { fail io.error(path, :changed) }
  var failure: io.Error? = none
  seen.replace_if_unchanged(path, contents) catch e {
    // A save can also fail after its rename.
    if e.reason is :changed or not was_replaced(old_file, path) { fail e }
    failure = e
  }

  OldFiles.mark_carried(carried)
  OldFiles.watch(old_file, old_contents, contents)
  if failure is some(e) { fail e }
}

fn was_replaced(file: io.File, path: Path) -> Bool fails io.Error {
  io.stat(path) is some(current) and not current.is_same_file(file.stat())
}

// Returns the file's new world, if someone else has changed it.
pub fn WorldFile.reload(edit self) -> World? fails Unreadable {
  current = read(@path)
  if current.bytes == @saved.bytes { return none }

  bytes = current.bytes else fail Unreadable { message: "it's gone" }
  if @unusable is some(known) and known.value.0 == bytes { fail known.value.1 }

  world = world_in(bytes) catch problem {
    @unusable = Frozen.of((bytes, problem))
    fail problem
  }

  @saved = Frozen.of(current)
  world
}

fn read(path: Path) -> Snapshot fails Unreadable {
  file_changes.snapshot(path) catch e { fail Unreadable { message: "{e.reason}" } }
}

fn world_in(bytes: [u8]) -> World fails Unreadable {
  text = bytes.utf8() else fail Unreadable { message: "it isn't UTF-8 text" }
  World.read(text) catch bad { fail Unreadable { message: bad.message() } }
}
