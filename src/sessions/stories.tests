// The list of stories, and what the editor is shown of one.
import system { FakeDisk }
import ../keys { down, end, shift_tab }
import ../samples { ferryman, lagos, sun_and_moon, sun_and_sunrise, two_wars }
import ./driver { Editor, has_row, reads, to_ferryman }

with Fs, Disk, FileInfo = FakeDisk.new()

test "stories are listed with their counts, and those with waiting claims come first" {
  var editor = Editor(lagos + ferryman, size: each((80, 24), (160, 24)))
  expect reads(editor.press("4"), [
    "4 Stories",
    "The Last Danfo",
    "3 waiting, 2 canon",
    "Salt and Signal",
    "5 waiting",
    "The Ferryman's Daughter",
    "4 waiting",
    "The Year the Lagoon Came In",
    "3 canon, 1 legend",
    "Makoko Rising",
    "3 canon, 1 rejected",
  ])
  expect editor.overwrite("# Sun\n").contains("No story has a claim yet")
}

test "a story is marked as a whole, though the queue ticks each of its claims" {
  var editor = Editor(lagos + ferryman)
  queue = editor.press(end)
  for number in 19..=22 { expect queue.contains("✓ #{number} Kemi") }

  screen = editor.press("4")
  for title in ["The Last Danfo", "Salt and Signal", "The Ferryman's Daughter"] {
    expect screen.contains("│ ✗ {title}")
  }

  expect screen.contains("│   The Year the Lagoon") and screen.contains("│   Makoko Rising")
}

test "a clash outranks a sentence that can't be read, and other stories play no part" {
  var editor = Editor(sun_and_sunrise + "The war is in 2090\n")
  screen = editor.press("4")
  expect has_row(screen, ["? Sun ", "3 waiting"]) and has_row(screen, ["✓ Sunrise", "1 waiting"])
  expect editor.receive("Chidi marries in 2076\n").contains("✗ Sun ")
}

test "a clash in a story has its ranges, its miss and its chain, with the waiting links marked" {
  var editor = Editor(lagos + ferryman, size: (80, 50))
  screen = editor.press(to_ferryman)
  expect reads(screen, [
    "1 problem in its 4 waiting claims",
    "#21 Kemi pilots the ferry in the same year as the Sky Ferry opens",
    "Claimed",
    "the same year as “The Sky Ferry opens”",
    "Allowed",
    "at least 5 years after “The Sky Ferry opens”",
    "It misses by 5 years, because of 5 claims:",
    "#10 The Sky Ferry opens in the 2080s — The Last Danfo",
    "#1 The Great Flood is in 2071 — The Year",
    "#5 The Makoko Republic",
    "#19 Kemi is born at least 3 years after the Makoko Republic is founded (waiting, this story)",
    "#20 Kemi pilots the ferry at least 18 years after Kemi is born (waiting, this story)",
  ])
  expect screen.count("(waiting,") == 2 and not screen.contains("misses the canon")
}

test "at 80 by 24, scrolling reaches every link of a chain" {
  var editor = Editor(lagos + ferryman)
  var seen = editor.press(to_ferryman + "\t")
  for _ in 0..8 { seen.add(editor.press(down)) }
  for number in [1, 5, 10, 19, 20] { expect seen.contains("│ #{number} ") }
}

test "a very long chain can be read to its end, and doesn't hide what follows it" {
  links = List.filled_by(250, index => "[canon] e{index} before e{index + 1}\n").join("")
  var editor = Editor("{links}# Sun\ne250 before e0\nrain in 1\n")
  expect reads(editor.press("4"), ["because of 250 claims", "#1 e0 before e1"])
  expect editor.press("\t\t{end}").contains("#250 e249 before e250")
  expect editor.press("{shift_tab}{end}").contains("rain: any year → 1")
}

test "a story's problems are shown at once" {
  var editor = Editor(lagos)
  expect reads(editor.press("4{down}"), [
    "2 problems in its 5 waiting claims",
    "✗ #14 misses by 6 years",
    "✗ #16 misses by 4 years",
    "It misses the canon by 6 years",
  ])
}

test "a problem doesn't count against the claims after it" {
  var editor = Editor(two_wars)
  expect reads(editor.press("4"), [
    "✗ Sun",
    "1 problem in its 4 waiting claims",
    "#2 The war is in 2090",
    "It misses by 10 years, because of 1 claim:",
    "#1 The war is in 2080 (waiting, this story)",
  ])
}

test "a story's claim that can't be read has its reason" {
  var editor = Editor(sun_and_sunrise)
  expect reads(editor.press("4"), ["? Sun", "#3 Chidi is probably", "? It can't be read:", "Chidi"])
}

test "Enter shows a story's first problem in the queue, or else its first waiting claim" {
  var editor = Editor(lagos + ferryman)
  expect editor.press(to_ferryman + each("", "\t") + "\r").contains("╭ #21 · ")
  expect editor.press("r").contains("#21 is rejected.")
  expect editor.press("4").contains("✓ The Ferryman's Daughter")
  expect editor.press("\r").contains("╭ #19 · ")
  expect editor.press("4{down}\r").contains("Nothing is waiting in this story.")
}

test "after Enter on a story, the keys act on the claim and not on a link of its chain" {
  var editor = Editor(lagos)
  expect editor.press(each("", "{down}\t") + "4" + each("", "\t") + "\r").contains("╭ #12 · ")
  expect editor.press("r").contains("#12 is rejected.")
}

test "a story's passing claims narrow dates together, and its new events are pointed out" {
  var editor = Editor(lagos + ferryman)
  expect reads(editor.press(to_ferryman + "\rr4"), [
    "✓ Its 3 waiting claims can be admitted.",
    "Its 3 passing claims would narrow 3 dates:",
    "Kemi is born: any year → 2076 or later",
    "Kemi pilots the ferry: any year → 2094 or later",
    "Kemi leaves Lagos: any year → 2095 or later",
    "3 events would be new to the canon: “Kemi is born” “Kemi pilots the ferry” “Kemi leaves Lagos”",
  ])
}

test "a story with problems also shows what the rest of it would do" {
  var editor = Editor(lagos)
  expect reads(editor.press("4{down}\t{end}"), [
    "Its 3 passing claims would narrow 3 dates:",
    "Adaeze is born: 2041 to 2051 → 2048 to 2051",
    "Adaeze is elected: 2076 to 2087 → 2083 to 2087",
    "The Yaba Oracle wakes: any year → 2078 to 2089",
    "1 event would be new to the canon: “The Yaba Oracle wakes”",
    "Nothing in another story would be shut out.",
  ])
}

test "a story warns of the waiting claims that it would shut out" {
  var editor = Editor(sun_and_moon)
  var screen = editor.press("4")
  expect reads(screen, [
    "✓ Sun",
    "✗ Moon",
    "1 waiting claim would be shut out: #3 The flood is after 2075 — Moon",
  ])
  expect not screen.contains("#4")

  expect editor.press(down).contains("It misses the canon by 11 years")
  screen = editor.press("\t{end}")
  expect reads(screen, ["1 waiting claim would be shut out: #2 The flood is before 2073 — Sun"])
}
