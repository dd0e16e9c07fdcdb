// The files that saves have replaced, and what others have appended to them since.
//
// A save puts a new file in the old one's place. Someone who appends just then, or who has had the
// old file open since before, writes to a file that no longer has a name. So the old files are kept
// open and watched. This is a port because the app's state is copied, and an open file can't be.
import io

pub shared port OldFiles = Watcher { watch, additions, merged, mark_carried, drop_oldest }

default OldFiles = Watcher {}

// Each file that's watched holds a descriptor and its space on the disk.
const max_watched = 64

// This much of an old file's ending is remembered, to tell an addition from a rewrite.
const ending_size = 256

// The file's first `size` bytes are accounted for, and finish with `ending`.
type OldFile { file: io.File, size: Size, ending: List<u8> }

// The file that was replaced last is at the end of `files`, and `successor` is what replaced it.
pub type Watcher { files: List<OldFile> = [], successor: List<u8> = [] }

// Starts to watch a file that was known to hold `contents`, and was replaced by `successor`.
pub fn Watcher.watch(edit self, take file: io.File, contents: [u8], successor: [u8]) {
  @files.push(OldFile { file, size: contents.size, ending: copy contents.last_items(ending_size) })
  @successor = successor
}

// Returns, for each file, what has been appended to it and not yet carried over.
pub fn Watcher.additions(self) -> List<List<u8>> fails io.Error {
  @files.map(old_file => old_file.addition())
}

fn OldFile.addition(self) -> List<u8> fails io.Error {
  size = @file.size()
  if size <= @size { return [] }

  start = @size - @ending.size
  bytes = @file.read_exact(start, size - start) else return []
  copy (bytes.strip_prefix(@ending) else [])
}

// Returns the current file's contents with these additions in their places.
//
// What just missed the last save was written before anything that has been appended since. It goes
// in front of that, so that a story's heading stays above its claims. The rest goes at the end.
pub fn Watcher.merged(self, current: [u8], additions: [List<u8>]) -> List<u8> {
  latest = additions.last() else return copy current
  earlier = additions[..additions.size - 1].flat_map(addition => copy addition)
  since = current.strip_prefix(@successor) else return concat([current, earlier, latest])
  concat([@successor, latest, since, earlier])
}

// Notes that a save has carried these additions over. The files that they came from are likely to
// get more, so they move to the end, and are let go last.
pub fn Watcher.mark_carried(edit self, additions: [List<u8>]) {
  var moved = 0
  for at, addition in additions {
    if addition.is_empty() { continue }

    var old_file = @files.remove(at - moved)
    old_file.size += addition.size
    old_file.ending = copy (old_file.ending + addition).last_items(ending_size)
    @files.push(old_file)
    moved += 1
  }
}

// Lets go of the files that have been quiet for longest, if there are too many.
pub fn Watcher.drop_oldest(edit self) { @files.remove_range(0, max(@files.size - max_watched, 0)) }

test "words that just missed a save go before those that were appended after it" {
  watcher = Watcher { successor: copy "saved\n".bytes }
  additions = [copy "held\n".bytes, copy "missed\n".bytes]
  expect watcher.merged("saved\nnext\n", additions) == "saved\nmissed\nnext\nheld\n".bytes
  expect watcher.merged("edited\n", additions) == "edited\nheld\nmissed\n".bytes
}
