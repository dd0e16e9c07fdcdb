// Sentences that can't be read.
import system { FakeDisk }
import ../keys { ctrl_u, down }
import ../samples { adaeze }
import ./driver { Editor, has_row, saved }

with Fs, Disk, FileInfo = FakeDisk.new()

const doubtful_story = """
  # Sun
  [canon] The flood is in 2071
  The war is over in 2080
  Adaeze is probably born in 2050
  Tunde is born after the flood

  """

test "a sentence that can't be read waits in the queue, and doesn't stop the others" {
  var editor = Editor(doubtful_story)
  screen = editor.press("")
  expect screen.contains("Queue (3)") and screen.contains("? #2 The war is over in 2080 — Sun")
  expect screen.contains("? #3 Adaeze") and screen.contains("✓ #4 Tunde")
  expect screen.contains(`? It can't be read: can't make out "The war is over".`)

  expect editor.press(each("a", "l")).contains(`#2 can't be read: can't make out "The war is over"`)
  expect saved() == doubtful_story and editor.press("u").contains("no decision to undo")

  expect editor.press("/probably\r").contains("╭ #3 · Sun")
  expect editor.press(down + "a").contains("#4 is in the canon.")
  expect saved() == doubtful_story.replace("Tunde", "[canon] Tunde")
}

test "a sentence that can't be read is reworded, but only as one that can" {
  var editor = Editor(doubtful_story)
  expect editor.press(each("e0\r", "e{ctrl_u}\r", "e{ctrl_u}The war ends\r"))
    .contains("That can't be read")
  expect saved() == doubtful_story
  expect editor.press("{ctrl_u}The war ends in 2080\r").contains("✓ #2 The war ends in 2080")
  expect saved() == doubtful_story.replace("The war is over", "[waiting] The war ends")
}

test "a sentence that can't be read is rejected, and comes back" {
  var editor = Editor(doubtful_story)
  expect editor.press(down + "r").contains("#3 is rejected.")
  expect editor.press("u").contains("? #3 Adaeze")
  _ = editor.press("r")
  rejected = doubtful_story.replace("Adaeze", "[rejected] Adaeze")
  expect saved() == rejected

  var reopened = Editor(rejected)
  expect reopened.press("2{down}").contains("rejected #3 Adaeze is probably born in 2050")
  expect reopened.press(each("a", "l")).contains("#3 can't be read") and saved() == rejected
  expect reopened.press("x1").contains("? #3 Adaeze")
}

test "claims below a doubtful sentence are marked, cited and retracted by their own numbers" {
  contents =
    "[rejected] It rained\n" + adaeze.replace("[canon] Adaeze", "It poured\n[canon] Adaeze")
  var editor = Editor(contents, size: (80, 40))
  screen = editor.press(down + down)
  expect screen.contains("✓ #5 Adaeze is born after") and screen.contains("✗ #6 Adaeze is born in")
  expect has_row(screen.replace("\n", ""), [
    "by 9 years",
    "#2 the flood",
    "#4 Adaeze is born twenty",
  ])

  timeline = editor.press("l3").replace("\n", "")
  expect has_row(timeline, ["#2 the flood", "#4 Adaeze", "Legend has it", "#6 Adaeze is born in"])
  expect editor.press("u\t{down}x").contains("#4 is back in the queue.")
  expect saved().contains("[waiting] Adaeze is born twenty")
}

test "a paragraph doesn't hide the reason that it can't be read" {
  var editor = Editor("it rained and ".repeat(200))
  expect editor.press("").contains("? It can't be read: it doesn't say when")
}

test "a story with a doubtful sentence can be appended" {
  var editor = Editor("[canon] The flood is in 2071\n")
  screen = editor.receive("# Wells\nChidi digs the well in 2080\nChidi is born in 2050\n")
  expect screen.contains("? #2 Chidi digs the well in 2080 — Wells") and screen.contains("✓ #3")
  expect editor.press(down + "a").contains("#3 is in the canon.")
}
