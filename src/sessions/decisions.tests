// Deciding one claim, and undoing that.
import system { FakeDisk }
import ../keys { down }
import ../samples { adaeze, lagos }
import ../world_file { WorldFile }
import ./driver { Editor, has_row, reads, saved }

with Fs, Disk, FileInfo = FakeDisk.new()

test "a decision is saved, and the next claim comes up" {
  (key, mark) = each(("a", "canon"), ("r", "rejected"), ("l", "legend"))
  var editor = Editor()
  screen = editor.press(key)
  expect saved() == adaeze.replace("Adaeze is born after", "[{mark}] Adaeze is born after")
  expect screen.contains("#4 · Danfo Ghosts") and not screen.contains("after 2044")

  // Only an admission narrows the range.
  expect has_row(screen, ["Allowed", if key == "a" { "2045 to 2051" } else { "2041 to 2051" }])
}

test "a contradicted claim can't be admitted, but can be a legend" {
  var editor = Editor()
  expect editor.press(down + "a").contains("#4 contradicts the canon") and saved() == adaeze
  expect editor.press("l").contains("#4 is a legend.")
}

test "a legend has to fit before it's promoted" {
  var editor = Editor()
  screen = editor.press(down + "l2" + down + down + "a")
  expect screen.contains("legend #4") and screen.contains("#4 contradicts the canon")
}

test "decisions are undone in reverse order" {
  var editor = Editor()
  expect editor.press("alr").contains("No claims are waiting")
  expect editor.press("u").contains("Undone: #5 is back in the queue.")
  expect editor.press("uu").contains("#3 · Danfo Ghosts")
  expect editor.press("u").contains("no decision to undo")
  expect saved() == adaeze.replace("\nAdaeze", "\n[waiting] Adaeze")
}

test "a decision that can't be saved isn't made" {
  var editor = Editor()
  Fs.free_bytes = 0
  screen = editor.press("a")
  expect screen.contains("couldn't be saved") and screen.contains("✓ #3") and saved() == adaeze

  Fs.free_bytes = 1_000_000
  expect editor.press("a").contains("#3 is in the canon.")
}

test "whatever is pressed, the file matches the screen's world" (choices: List<u8>) {
  contents = each(copy adaeze, "It rained\n[rejected] It rained again\n{adaeze}")
  var editor = Editor(contents, size: each((80, 24), (12, 6)))
  _ = editor.press("")
  for choice in choices.first_items(40) {
    events = editor.session.active_events()
    editor.session.send_event(events[choice % events.size])
    _ = editor.press("")
    (_, world) = WorldFile.open("world.txt")
    expect world.history.claims == editor.app.findings.world.history.claims
    expect world.readings == editor.app.findings.world.readings
  }
}

test "a claim in the canon isn't admitted twice, but can be made a legend" {
  var editor = Editor(lagos)
  expect editor.press("2au").contains("no decision to undo") and saved() == lagos
  expect editor.press("l").contains("#1 is a legend.")
  expect reads(editor.press("1"), ["✓ #12", "✗ #14"])
  expect reads(editor.press("u"), ["╭ Decided", "Undone: #1 is in the canon."]) and saved() == lagos
}
