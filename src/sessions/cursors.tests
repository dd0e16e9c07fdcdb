// Each list's cursor stays on its claim, event or story.
import system { FakeDisk }
import ../keys { ctrl_u, down, end, up }
import ../samples { adaeze, sun_and_sunrise, two_floods }
import ./driver { Editor, saved }

with Fs, Disk, FileInfo = FakeDisk.new()

// What someone might do to one of the file's lines.
type LineEdit = insert(at: u8, is_decided: Bool) | remove(at: u8) | move(from: u8, to: u8)

fn edited(text: Str, edits: [LineEdit]) -> Text {
  var lines = text.lines().map(line => copy line)
  for index, change in edits {
    match change {
      :insert(at, is_decided) => {
        mark = if is_decided { "[legend] " } else { "" }
        lines.insert(at % (lines.size + 1), "{mark}e{index} in 2000")
      }
      :remove(at) => if not lines.is_empty() { _ = lines.remove(at % lines.size) }
      :move(from, to) => if not lines.is_empty() {
        line = lines.remove(from % lines.size)
        lines.insert(to % (lines.size + 1), line)
      }
    }
  }

  lines.map(line => "{line}\n").join("")
}

test "a key decides the claim that was being read, though others were inserted above it" {
  var editor = Editor()
  expect editor.press(down).contains("#4 · Danfo Ghosts")
  longer = adaeze.replace("# Danfo", "the dam opens in 2050\n# Danfo")
  _ = editor.overwrite(longer)
  _ = editor.press("r")
  expect saved() == longer.replace("Adaeze is born in 2060", "[rejected] Adaeze is born in 2060")
}

test "whatever else is edited, each cursor stays on what it was on" (edits: List<LineEdit>) {
  world = "# A\n[canon] a in 1\nb in 2\n[legend] c in 3\n# B\nd in 4\n[canon] e in 5\nf in 6\n"
  var editor = Editor(world)
  _ = editor.press("1{down}2{down}3{down}")
  _ = editor.press(each("1", "2", "3"))
  changed = edited(world, edits.first_items(12))
  _ = editor.overwrite(changed)
  for (key, words) in [("1", "d in 4"), ("2", "c in 3"), ("3", "e")] {
    _ = editor.press(key)
    if changed.contains(if key == "3" { "e in 5" } else { words }) {
      expect editor.selection() == words
    }
  }
}

test "the cursor tells apart claims that have the same words" {
  twins = each("# A\nwar in 5\n# B\nwar in 5\n", "# B\n[rejected] war in 5\nwar in 5\n")
  var editor = Editor(twins + "peace in 6\n")
  _ = editor.press("{end}{up}")
  _ = editor.overwrite("rain in 1\n{saved()}")
  expect editor.press("l").contains("#3 is a legend.")
}

test "a rewording that renumbers the events leaves the timeline's cursor where it was" {
  var editor = Editor("rain in 1\n[canon] war in 2\n[canon] peace in 3\n")
  _ = editor.press("3{down}1e{ctrl_u}rain before hail\r3")
  expect saved().contains("before hail") and editor.selection() == "peace"
}

test "the cursor stays on a story that changes group" {
  var editor = Editor(sun_and_sunrise)
  expect editor.press("4{down}").contains("╭ Sunrise ")
  expect editor.press("1r{down}r4").contains("╭ Sunrise ")
  expect editor.press(down).contains("╭ Sun ")
  expect editor.press("1u4").contains("╭ Sun ")
}

test "the cursor stays on a story through changes to the file" {
  var editor = Editor(sun_and_sunrise)
  _ = editor.press("4{down}")
  (changed, selected) = each(
    ("# Moon\nrain in 1\nhail in 2\n{sun_and_sunrise}", "Sunrise"),
    ("# Sunrise\n[canon] rain in 1\n# Sun\nThe war is in 2080\n", "Sunrise"),
    ("rain in 1\n" + sun_and_sunrise.replace("Sunrise", "Dawn"), "Dawn"),
    (copy "# Moon\nrain in 1\n", "Moon"),
  )
  expect editor.overwrite(changed).contains("╭ {selected} ")
}

test "a cursor on another event stays there when an undo renumbers it" {
  var editor = Editor(two_floods)
  _ = editor.rename("the flood", "the Great Flood")
  _ = editor.press("/olokun\ru")
  expect editor.selection() == "Olokun rises"
}

test "a rename leaves the queue's cursor on its claim, though another has the old words" {
  var editor = Editor("[canon] war in 1\nWAR in 1\nwar in 1\n")
  _ = editor.press("")
  _ = editor.rename("war", "WAR")
  expect editor.press("1u").contains("╭ #2 ")
}
