// Rewording a waiting claim.
import system { FakeDisk }
import ../claims { Status }
import ../keys { backspace, ctrl_u, down, end, escape, home, pasted, up }
import ../model { drafted_world }
import ../samples { Spacing, adaeze, lagos }
import ../world { Source }
import ./driver { Drafts, Editor, is_box_open, saved }

with Fs, Disk, FileInfo = FakeDisk.new()

test "a waiting claim is reworded" {
  var editor = Editor()
  expect editor.press(down + "e{backspace}{backspace}50\r").contains("✓ #4 Adaeze is born in 2050")
  expect saved() == adaeze.replace("Adaeze is born in 2060", "[waiting] Adaeze is born in 2050")
}

test "undo doesn't admit words that were never judged" {
  var editor = Editor()
  expect editor.press("2x1{up}e{backspace}2\ru").contains("no decision to undo")
  expect saved().contains("[waiting] the flood in 2072")
}

test "a rewording doesn't land on another claim after the file has changed" {
  var editor = Editor()
  _ = editor.press("e{backspace}5")
  _ = editor.overwrite("the war in 2090\n" + adaeze)
  expect editor.press("\r").contains("That claim has changed")
  expect saved() == "the war in 2090\n" + adaeze
}

test "Enter on a claim's unchanged words keeps the undo of its story's withdrawal" {
  var editor = Editor(lagos)
  _ = editor.press("a")
  admitted = editor.statuses()

  // Enter shows the story's first problem, which is the claim that had been rejected.
  (keys, title) = each((copy "", "Reword #8"), (up.repeat(3), "Reword #5"))
  expect editor.press("4/makoko\rx\r{keys}e").contains(title)
  expect editor.press("\ru").contains("Undone: 4 claims") and editor.statuses() == admitted
  expect editor.press("u").contains("Undone: #11 is back in the queue.")
}

test "Enter on a claim's unchanged words keeps their spacing" {
  var editor = Editor("[canon] The  flood is in 2071\n")
  expect not is_box_open(editor.press("2x1e\r")) and saved() == "[waiting] The  flood is in 2071\n"
  expect editor.press("u").contains("Undone: #1 is in the canon.")
}

test "after any steps, Enter on a claim's own words leaves the file and every undo alone" (
  drafts: Drafts,
  steps: List<u8>,
  row: u8,
  spacing: Spacing?,
) {
  keys = ["1a", "1r", "2x", "4a", "4{end}x", "3e{ctrl_u}e9\r"]
  var editor = Editor("[legend] e0  in 1\n{drafted_world(drafts).text()}")
  var past = List<(List<Status>, List<Source>)>()
  for step in steps.first_items(6) {
    file = saved()
    state = (editor.statuses(), copy editor.app.findings.world.sources)
    _ = editor.press(keys[step % keys.size] + escape)
    if saved() != file { past.push(state) }
  }

  if not is_box_open(editor.press("1{home}{down.repeat(row % 8)}e")) { return }
  if spacing is some(gap) {
    _ = editor.press(ctrl_u + pasted(" {editor.selection()} ".replace(" ", gap.text)))
  }

  writes = Fs.changes_tried
  expect not is_box_open(editor.press("\r")) and Fs.changes_tried == writes
  for state in reverse past {
    _ = editor.press("u")
    expect (editor.statuses(), editor.app.findings.world.sources) == state
  }
}

test "Enter on unchanged words closes the box, whatever has become of the claim" {
  var editor = Editor()
  _ = editor.press("e" + each("", "\u{ad}"))
  changed = each(adaeze.replace("2044", "2045"), copy "[canon] half a sent")
  _ = editor.overwrite(changed)
  expect not is_box_open(editor.press("\r")) and saved() == changed
}
