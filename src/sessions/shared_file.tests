// Others append to the file, or break it, while the editor works.
import io
import system { FakeDisk }
import ../keys { end, pasted }
import ../old_files { OldFiles }
import ../samples { adaeze, breaks, lagos, rain }
import ./driver { Editor, saved }

with Fs, Disk, FileInfo = FakeDisk.new()

// Claims that are marked as canon, and that all take part in one contradiction.
fn ring(size: Size) -> Text {
  List.filled_by(size, index => "[canon] e{index} before e{(index + 1) % size}\n").join("")
}

test "a decision doesn't overwrite someone else's change" {
  var editor = Editor()
  io.save("world.txt", adaeze + "the war in 2090\n")
  expect editor.press("a").contains("That wasn't done")
  expect saved() == adaeze + "the war in 2090\n"
}

test "a story that's appended to the file joins the queue" {
  var editor = Editor()
  _ = editor.press("l")
  screen = editor.receive("# Eko Nights\nthe war in 2090\n")
  expect screen.contains("#6 the war in 2090 — Eko Nights") and screen.contains("#4 · Danfo Ghosts")
  expect editor.press("u").contains("no decision to undo")
}

test "a story is listed whatever ends its lines, and is saved with LF" {
  var editor = Editor(lagos)
  expect editor.receive(rain.replace("\n", each(breaks))).contains("Queue (10)")
  expect editor.press("{end}a").contains("#20 is in the canon.")
  expect saved() == lagos + rain.replace("The war", "[canon] The war")
}

test "a story that's written through a handle from before a save is kept" {
  var editor = Editor()
  _ = editor.press("")
  pen = io.open_to_write("world.txt")
  pen.add("# Eko Nights\n")
  _ = editor.wait()
  expect editor.press("l").contains("#3 is a legend.")
  pen.add("the war in 2090\n")
  expect editor.wait().contains("#6 the war in 2090 — Eko Nights")

  // Those words aren't put back twice, and later ones count as a change.
  pen.add("the peace in 2091\n")
  expect editor.press("l").contains("That wasn't done")
  expect saved()
    == adaeze.replace("Adaeze is born after", "[legend] Adaeze is born after")
      + "# Eko Nights\nthe war in 2090\nthe peace in 2091\n"
}

test "a handle is watched for 60 decisions after each write, and files don't pile up" {
  set_time_limit(120s)
  var editor = Editor("[legend] the flood in 2071\n")
  pen = io.open_to_write("world.txt")
  _ = editor.press("2")
  for line in ["the war in 2090\n", "the peace in 2091\n"] {
    _ = editor.press("rl".repeat(29) + "r")
    pen.add(line)
    editor.session.advance(1s)
    _ = editor.press("l")
    expect saved().ends_with(line)
  }

  expect OldFiles.additions().size == 64
}

test "words that can't be put back yet are reported, and tried again" {
  var editor = Editor()
  pen = io.open_to_write("world.txt")
  _ = editor.press("l")
  decided = saved()
  pen.add("the war in 2090\n")
  Fs.free_bytes = 0
  expect editor.wait().contains("can't be put back yet") and saved() == decided

  Fs.free_bytes = 1_000_000
  expect editor.wait().contains("#6 the war in 2090") and saved() == decided + "the war in 2090\n"
}

test "a rewrite of an old file isn't taken for an addition" {
  var editor = Editor()
  pen = io.open_to_write("world.txt")
  _ = editor.press("l")
  decided = saved()
  pen.write_at(0, "// A note\n" + adaeze)
  _ = editor.wait()
  expect saved() == decided
}

test "while the file is broken or missing, it's left alone" {
  var editor = Editor()
  _ = editor.press("")
  broken: Text? = each(some("[canon] half a sent"), none)
  if broken is some(text) { io.save("world.txt", text) } else { io.remove("world.txt") }
  expect editor.wait().contains("until the file is mended")
  screen = editor.press("a")
  expect screen.contains("That wasn't done") and screen.contains("until the file is mended")
  expect Fs.files.get("world.txt")?.utf8() == broken

  io.save("world.txt", adaeze)
  editor.session.advance(1s)
  afterward = editor.press("a")
  expect afterward.contains("#3 is in the canon.") and not afterward.contains("mended")
}

test "an unreadable legend or a hidden heading stops all decisions" {
  var editor = Editor()
  line = each("[legend] Chidi is probably born in 2040\n", "war after flood# Sun, by Ada\n")
  expect editor.receive(line).contains("until the file is mended: line 8")
  expect editor.press("a").contains("That wasn't done") and saved() == adaeze + line
}

test "the last good world stays on the screen beside a long contradiction" {
  var editor = Editor()
  screen = editor.receive(ring(30))
  expect screen.contains("until the file is mended") and screen.contains("✓ #3 Adaeze")
}

test "no message hides the claim or its verdict, whatever its length" {
  var editor = Editor(size: each((80, 24), (160, 24)))
  length = each(2, 10, 100)
  prose = "it rained ".repeat(length * 3)
  search = "/{pasted(prose)}\r"
  (addition, keys) = each(
    (ring(length), ""),
    ("[canon] {prose}long before dawn\n", ""),
    ("", search),
    (ring(length), search),
  )
  _ = editor.receive(addition)
  screen = editor.press(keys)
  expect addition.is_empty() or screen.contains("until the file is mended: line")
  expect keys.is_empty() or screen.contains("Nothing in this list has")
  expect screen.contains("✓ #3 Adaeze") and screen.contains("It fits the canon")
}
