// Renaming an event, and undoing that.
import io
import system { FakeDisk }
import ../keys { ctrl_a, ctrl_u, ctrl_w, down, end, escape, home }
import ../model { drafted_world }
import ../samples { breaks, lagos, two_floods, with_deluge }
import ../world { World }
import ./driver { Drafts, Editor, has_row, is_box_open, read_again, reads, saved, warning }

with Fs, Disk, FileInfo = FakeDisk.new()

type RenameKey = rename(row: u8, name: u8) | admit | withdraw | undo
type RenameKeys = List<RenameKey> where it.size <= 8

test "an event is renamed on every screen, and the cursor stays on it" {
  var editor = Editor(lagos)
  start = editor.statuses()
  before = editor.press("3/great flood\r")
  expect has_row(before, ["e rename", "q quit"])
  expect has_row(editor.press("e"), ["│", "The Great Flood  "])

  screen = editor.press("{ctrl_w}{ctrl_w}Deluge\r")
  expect screen.contains("7 claims changed.") and screen.contains("╭ The Deluge ")
  expect screen.lines()[..11] == before.replace("The Great Flood", "The Deluge     ").lines()[..11]
  expect saved() == with_deluge(lagos) and editor.statuses() == start
  expect editor.press("1").contains("#14 Adaeze is elected before The Deluge")
  expect editor.press("2").contains("#1 The Deluge is in 2071")
  expect editor.press("4{down}").contains("#14 Adaeze is elected before The Deluge")

  expect not editor.wait().contains("The file has changed")
  expect editor.receive("war in 1\n").contains(read_again)
}

test "two floods become one, with the cursor on it" {
  var editor = Editor(two_floods)
  screen = editor.rename("the flood", "the Great Flood")
  expect screen.contains("2 claims changed, and the two events are now one.")
  expect has_row(screen, ["2071 The Great Flood"]) and screen.contains("╭ The Great Flood ")
  expect has_row(screen, ["2076 Tunde is born"]) and not screen.contains("the flood")
  expect editor.press("1").contains("Tunde marries: any year → 2096 or later")
}

test "new capitals are shown on the timeline" {
  var editor = Editor(lagos)
  screen = editor.rename("last danfo", "The Last Danfo Run")
  expect screen.contains("2 claims changed.") and screen.contains("╭ The Last Danfo Run ")
}

test "a name in quotes is offered with them, and can lose them or gain them" {
  text = "[canon] NAME in 2071\n[canon] The war is 2 years after NAME\n"
  var editor = Editor(text.replace("NAME", `"the night before rain"`))
  expect has_row(editor.open_rename_box("night"), [`│ "the night before rain"  `])
  for name in ["Rain Eve", `"the day after rain"`] {
    expect has_row(editor.enter_name(name), ["2073 The war"])
    expect saved() == text.replace("NAME", name) and is_box_open(editor.press("e"))
  }
}

test "a name that can only be read with the stop after it can still be renamed" {
  var editor = Editor("[canon] war after Pier #.\n")
  _ = editor.rename("pier", "Pier 5")
  expect saved() == "[canon] war after Pier 5.\n"
}

test "a line break in a new name is a space" {
  var editor = Editor(lagos)
  _ = editor.rename("great flood", "Big{each(breaks)}Flood")
  expect saved() == with_deluge(lagos).replace("The Deluge", "Big Flood")
}

test "Esc, a blank name or an unchanged one changes nothing" {
  var editor = Editor(lagos)
  _ = editor.open_rename_box("great flood")
  keys = each("\r", " \r", "{ctrl_u}\r", "{ctrl_u} \u{a0}\r", "{ctrl_u}The Deluge{escape}")
  expect not is_box_open(editor.press(keys)) and saved() == lagos
  expect editor.press("u").contains("no decision to undo")
}

test "a rename that can't be made stays in the box, with the reason" {
  var editor = Editor(lagos)
  (name, reason) = each(
    ("the day after rain", [`#1 couldn't then be read: can't make out "the day"`, "quotes"]),
    ("Adaeze is born", ["#2 names both events", "itself"]),
    (
      "The Sky Ferry opens",
      ["2 claims couldn't all be true: #1, #10.", "#10 The Sky Ferry opens in"],
    ),
  )
  screen = editor.rename("great flood", name)
  expect reads(screen, ["Rename", name, reason[0], reason[1], "esc cancel"]) and saved() == lagos
  expect editor.enter_name("The Deluge").contains("7 claims changed.")
}

test "a long reason hides neither the name nor the keys" {
  links = List.filled_by(300, index => "[canon] e{index} before e{index + 1}\n").join("")
  var editor = Editor(links)
  screen = editor.rename("e300", "e0")
  expect screen.contains("These 300 claims") and screen.contains("│ e0  ") and is_box_open(screen)
}

test "the box keeps to its event while the file changes" {
  var editor = Editor(lagos)
  _ = editor.open_rename_box("great flood")
  war = "The war is after the Great Flood\n"
  longer = each(lagos + war, war + lagos)
  expect is_box_open(editor.overwrite(longer))
  screen = editor.enter_name("The Deluge")
  expect screen.contains("8 claims changed.") and screen.contains("╭ The Deluge ")
  expect saved() == with_deluge(longer)
}

test "a rename doesn't overwrite a change that hasn't been read, and can be tried again" {
  var editor = Editor(lagos)
  _ = editor.open_rename_box("great flood")
  longer = lagos + "[canon] The war is after the Great Flood\n"
  io.save("world.txt", longer)
  screen = editor.enter_name("The Deluge")
  expect screen.contains("That wasn't done")
    and screen.contains(warning(0, 1))
    and saved() == longer
  expect editor.press("\r").contains("8 claims changed.") and saved() == with_deluge(longer)
}

test "a rename doesn't land on another event once its own has gone" {
  var editor = Editor("[canon] war in 1\n")
  _ = editor.open_rename_box("war")
  _ = editor.overwrite("[canon] peace in 1\n")
  screen = editor.enter_name("rain")
  expect is_box_open(screen) and screen.contains("no claim names this event")
  expect saved() == "[canon] peace in 1\n"
}

test "a rename that someone else has just made changes nothing, and leaves no undo" {
  var editor = Editor("[canon] the flood is in 2071\n")
  _ = editor.press("3e{ctrl_u}The Flood")
  _ = editor.overwrite("[canon] The Flood is in 2071\n")
  screen = editor.press("\r")
  expect reads(screen, ["Renamed: 0 claims changed.", warning(1, 1)]) and not is_box_open(screen)
  expect editor.press("u").contains("no decision to undo")
}

test "a rename that can't be saved isn't made, and the box keeps what was typed" {
  var editor = Editor(lagos)
  Fs.free_bytes = 0
  screen = editor.rename("great flood", "The Deluge")
  expect has_row(screen, ["│", "couldn't be saved"]) and screen.contains("│ The Deluge  ")
  expect saved() == lagos and editor.app.findings.world.text() == lagos

  Fs.free_bytes = 1_000_000
  expect editor.press("\r").contains("7 claims changed.")
}

test "one undo, on any screen, takes a rename back word for word" {
  var editor = Editor(lagos)
  _ = editor.rename("great flood", "The Deluge")
  screen = editor.press(each("1", "2", "3", "4") + "u")
  expect screen.contains("Undone: 7 claims") and not screen.contains("Deluge") and saved() == lagos
  expect editor.press("3").contains("╭ The Great Flood ")
  expect editor.press("u").contains("no decision to undo")
}

test "an undo parts the two floods again" {
  var editor = Editor(two_floods)
  _ = editor.rename("the flood", "the Great Flood")
  screen = editor.press("u")
  expect has_row(screen, ["2071 The Great Flood"]) and screen.contains("╭ the flood ")
  expect has_row(screen, ["Not yet dated Tunde is born"]) and saved() == two_floods
}

test "a decision from before a rename is undone after it" {
  var editor = Editor(lagos)
  _ = editor.press("a")
  admitted = saved()
  expect editor.rename("sky ferry", "The Air Ferry opens").contains("3 claims changed.")
  expect saved() == admitted.replace("the Sky", "The Air").replace("The Sky", "The Air")

  expect editor.press("1{end}u").contains("#16 The Sky Ferry opens") and saved() == admitted
  expect editor.statuses()[10] is :canon
  expect editor.press("u").contains("Undone: #11 is back in the queue.")
}

test "rewording one of a rename's claims forgets the rename, and no other step" {
  var editor = Editor("a in 1\n[canon] war in 2\nb after war\nc in 3\n")
  _ = editor.press("l")
  _ = editor.rename("war", "peace")
  is_its_claim = each(true, false)
  _ = editor.press(if is_its_claim { "1e{ctrl_a}x\r" } else { "1{down}e0\r" })
  expect editor.press("u").contains(if is_its_claim { "#1 is back" } else { "the old name" })
  expect saved().count("peace") == if is_its_claim { 2 } else { 0 }
}

test "undoing a rename keeps the name that a forgotten one gave" {
  var editor = Editor("[canon] War after flood\n[canon] rain before flood\nhail after war\n")
  _ = editor.rename("flood", "surge")
  _ = editor.rename("war", "Peace")
  expect editor.press("1e{ctrl_a}x\ru").contains("Undone: 2 claims")
  expect saved()
    == "[canon] Peace after flood\n[canon] rain before flood\n[waiting] xhail after Peace\n"
}

test "undoing a rename keeps the statuses that a forgotten step gave" {
  var editor = Editor("[canon] flood in 1\n# Sun\nwar after flood\nrain in 2\n")
  _ = editor.rename("flood", "surge")
  expect editor.press("4a2{end}x1e0\ru").contains("Undone: 2 claims")
  expect saved() == "[canon] flood in 1\n# Sun\n[canon] war after flood\n[waiting] rain in 20\n"
}

test "an undo that would join two events in a contradiction changes nothing" {
  var editor = Editor("[canon] flood in 1\n# Sun\nrain in 2\n")
  _ = editor.rename("flood", "surge")

  // The old name is given to another event, by a step that's then forgotten.
  _ = editor.press("nflood in 5\r4a2{down}x1e0\r")
  before = saved()
  expect reads(editor.press("u"), ["Nothing was changed", "#1, #3"]) and saved() == before
}

test "a rename's undo waits for a disk with room, and is forgotten after an outside change" {
  var editor = Editor(lagos)
  _ = editor.rename("great flood", "The Deluge")
  Fs.free_bytes = 0
  expect editor.press("u").contains("couldn't be saved") and editor.selection() == "The Deluge"

  Fs.free_bytes = 1_000_000
  if each(true, false) {
    expect editor.press("u").contains("Undone") and saved() == lagos
    expect editor.receive("war in 1\n").contains(read_again)
  } else {
    _ = editor.receive("war in 1\n")
    expect editor.press("u").contains("no decision to undo")
    expect saved() == with_deluge(lagos) + "war in 1\n"
  }
}

test "whatever is renamed and decided, each undo brings back the file as it was" (
  drafts: Drafts,
  keys: RenameKeys,
) {
  names = ["e0", "E1", "the e2", `"a day after"`, "#e4", "the night"]

  // With every line marked, undoing a decision is word for word too.
  text =
    drafted_world(drafts).text().replace("\ne", "\n[waiting] e").replace("\nIt", "\n[waiting] It")
  var editor = Editor("[legend] e0 in 1\n{text}"), past = List<Text>()
  for key in keys {
    (before, statuses) = (saved(), editor.statuses())
    match key {
      :rename(row, name) => {
        if not is_box_open(editor.press("3{home}{down.repeat(row % 4)}e")) { continue }
        if is_box_open(editor.enter_name(names[name % names.size])) {
          _ = editor.press(escape)
          expect saved() == before
        }

        expect editor.statuses() == statuses
      }
      :admit => _ = editor.press("4{home}a")
      :withdraw => _ = editor.press("4{end}x")
      :undo => {
        _ = editor.press("u")
        expect saved() == (past.pop() else copy before)
      }
    }

    if key is not :undo and saved() != before { past.push(before) }
    (shown, in_file) = (editor.app.findings.world, World.read(saved()))
    expect shown.sources == in_file.sources and shown.events == in_file.events
    expect shown.history.claims == in_file.history.claims
  }
}
