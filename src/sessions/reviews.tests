// What the editor is shown of one claim.
import system { FakeDisk }
import ../claims { Status }
import ../keys { down, up }
import ./driver { Editor, has_row, reads }

with Fs, Disk, FileInfo = FakeDisk.new()

// The events that the screen says are new.
fn new_events(screen: Str) -> List<Text> {
  screen.lines().filter_map(line => {
    rest = try line.cut_text("New event: nothing else in the canon names “").1
    copy rest.cut_text("”.").0
  })
}

test "a claim is shown beside the range that the canon allows" {
  var editor = Editor(size: each((80, 24), (160, 24)))
  screen = editor.press("")
  expect has_row(screen, ["✓ #3 Adaeze is born after 2044 — Danfo Ghosts"])
  expect has_row(screen, ["✗ #4 Adaeze is born in 2060"])
  expect has_row(screen, ["Claimed", "2045 or later"])
  expect has_row(screen, ["Allowed", "2041 to 2051"])
  expect has_row(screen, ["Adaeze is born: 2041 to 2051 → 2045 to 2051"])
}

test "an ordering is shown beside the gap that the canon allows" {
  var editor = Editor()
  screen = editor.press(down + down)
  expect has_row(screen, ["Claimed", "at least 1 year before “the flood”"])
  expect has_row(screen, ["Allowed", "20 to 30 years before “the flood”"])
  expect screen.contains("already says as much")
}

test "a contradiction brings up its chain" {
  var editor = Editor()
  screen = editor.press(down)
  expect screen.contains("It misses the canon by 9 years")
  expect screen.contains("#1 the flood in 2071 — Salt Water")
  expect screen.contains("↳ the flood: 2071 or earlier")
  expect screen.contains("#2 Adaeze is born twenty to thirty years before the flood — Salt Water")
  expect screen.contains("↳ Adaeze is born: 2051 or earlier")
}

test "a claim in the canon is shown beside what the rest allows, and can be retracted" {
  var editor = Editor()
  screen = editor.press("2" + down)
  expect has_row(screen, ["1 Queue (3)", "2 Decided (2)"])
  expect has_row(screen, ["canon #2 Adaeze is born twenty"])
  expect has_row(screen, ["Allowed", "any time before or after “the flood”"])

  expect editor.press("x").contains("#2 is back in the queue.")
  expect has_row(editor.press("1"), ["Allowed", "any year"])
}

test "an event is new until the canon names it" {
  var editor = Editor("""
    [canon] The Great Flood is in 2071
    The flood is in 2090
    Tunde is born after the flood
    """)
  expect new_events(editor.press("")) == ["The flood"]
  expect new_events(editor.press(down)) == ["Tunde is born", "The flood"]

  key = each("a", "l", "r")
  expect new_events(editor.press(up + key))
    == if key == "a" { ["Tunde is born"] } else { ["Tunde is born", "The flood"] }
}

test "only another claim in the canon keeps an event from being new" {
  (own, other) = (each(Status.all), each(Status.all))
  naming = each("rain in 1", "hail before rain")
  var editor = Editor("[{own.name}] rain before 5\n[{other.name}] {naming}\n")
  expect new_events(editor.press(if own is :waiting { "1" } else { "2" }))
    == if other is :canon { [] } else { ["rain"] }

  // The claim that's being typed isn't one of the two.
  expect editor.press("nA\rwar after rain").contains("“rain” (a new event)")
    == (own is not :canon and other is not :canon)
}

test "every screen's key is shown at 80 columns, beside large counts" {
  var editor = Editor("[legend] a in 1\nb in 2\n".repeat(100))
  expect has_row(editor.press(""), ["Admit It to the Canon", "(100)", "(100)", "4 Stories"])
}

test "an ordering of two new events narrows no date, on any screen" {
  var editor = Editor("# Sun\nThe war is before the peace\n")
  expect editor.press("").contains("✓ It fits the canon, and narrows no calendar date.")
  expect reads(editor.press("4"), [
    "Its 1 passing claim would narrow no calendar date.",
    "2 events would be new",
  ])
  expect editor.press("a").contains("Nothing is waiting.")
  expect reads(editor.press("3"), [
    "Not yet dated The war",
    "Not yet dated the peace",
    "╭ The war",
    "In the canon: #1 The war",
  ])
}
