// The timeline's screen.
import system { FakeDisk }
import ../keys { down }
import ./driver { Editor, has_row, reads }

with Fs, Disk, FileInfo = FakeDisk.new()

test "the timeline shows each event's years, and the chain that sets them" {
  var editor = Editor()
  screen = editor.press("3")
  expect has_row(screen, ["2041 to 2051 Adaeze is born", "━"])
    and has_row(screen, ["2071 the flood"])
  expect screen.contains("Its years follow from:") and screen.contains("↳ the flood: 2071")
  expect screen.contains("↳ Adaeze is born: 2041 to 2051")
}

test "each event on the timeline has its own reasons" {
  var editor = Editor()
  expect editor.press("3").contains("↳ Adaeze is born")
  screen = editor.press(down)
  expect screen.contains("↳ the flood: 2071") and not screen.contains("↳ Adaeze is born")
}

test "the timeline follows decisions, and keeps legends apart" {
  var editor = Editor(size: (80, 40))
  screen = editor.press("31ala3")
  expect has_row(screen, ["2045 to 2051 Adaeze is born"])

  in_order = [
    "Its earliest year follows from:",
    "#3 Adaeze is born after 2044",
    "Its latest year follows from:",
    "#1 the flood",
    "#2 Adaeze",
    "Also in the canon:",
    "#5 Adaeze",
    "Legend has it:",
    "#4 Adaeze is born in 2060",
  ]
  expect has_row(screen.replace("\n", ""), in_order)
}

test "long years aren't cut off, and an event that's only in legend has just its legend" {
  var editor = Editor("""
    [canon] The sun dies between 5000000000 and 7000000000
    [legend] Olokun rises before the sun dies
    """)
  screen = editor.press("3")
  expect screen.contains("5000000000 to 7000000000 The sun dies")
  expect screen.contains("Only in legend Olokun rises")

  details = editor.press(down)
  expect reads(details, ["╭ Olokun rises", "Legend has it: #2 Olokun"]) and details.count("#") == 1
}
