// Finding text in a list.
import system { FakeDisk }
import ../samples { adaeze, ferryman, lagos }
import ./driver { Editor, saved }

with Fs, Disk, FileInfo = FakeDisk.new()

test "find goes to the next match, and round again" {
  var editor = Editor()
  expect editor.press("/FLOOD\r").contains("#5 · Danfo Ghosts")
  expect editor.press("/born\r").contains("#3 · Danfo Ghosts")
  expect editor.press("/\r").contains("#4 · Danfo Ghosts")
  expect editor.press("/quail\r").contains("Nothing in this list has “quail”.")
    and saved() == adaeze
  expect editor.press("3/flood\r").contains("╭ the flood ")
}

test "find goes by how the words look" {
  var editor = Editor("war in 1\nAda’s fer\u{ad}ry sinks in 2\n")
  expect editor.press("/ada's ferry\r").contains("╭ #2 ")
}

test "find goes to the next story with those words in its title" {
  var editor = Editor(lagos + ferryman)
  expect editor.press("4/the l\r").contains("╭ The Year the Lagoon Came In")
  expect editor.press("/\r").contains("╭ The Last Danfo")
  expect editor.press("/KEMI\r").contains("╭ The Ferryman's Daughter")
  expect editor.press("/quail\r").contains("Nothing in this list has “quail”.")
}
