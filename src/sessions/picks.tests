// The link that's picked in a contradiction's chain, and what x then retracts.
import io
import system { FakeDisk }
import extra/term_ui as ui
import ../claims { Status }
import ../keys { down, end, escape, up }
import ../samples { adaeze, lagos }
import ./driver { Editor, not_retracted, read_again, reads, saved }

with Fs, Disk, FileInfo = FakeDisk.new()

fn Editor.highlight(edit self) -> Text { ui.highlighted_text(@frame()) }

const tunde = """
  [canon] The flood is in the 2070s
  [canon] Tunde is born 5 years after the flood
  [canon] The war is in 2075
  Tunde is born in 2090
  The flood is before the war

  """

fn without_birth(text: Str) -> Text {
  text.replace("[canon] Tunde is born 5", "[waiting] Tunde is born 5")
}

// Each claim has its own heading, so a passage is that claim wherever it goes, and two can have
// the same words. The last three are contradicted.
const passages: List<Text> = [
  "# A\n[canon] flood in the 2070s\n",
  "# B\n[canon] birth 5 years after flood\n",
  "# C\n[canon] war in 2075\n",
  "# D\n[canon] birth 5 years after flood\n",
  "# E\n[legend] flood before war\n",
  "# F\n[legend] birth before 2089\n",
  "# G\n[waiting] birth in 2090\n",
  "# H\n[rejected] birth in 2091\n",
  "# I\n[waiting] birth in 2092\n",
]

type PassageEdit = insert | remove | reword | move(to: u8) | mark(Status)
type PassageEdits = List<(u8, PassageEdit)> where 1 <= it.size <= 3
type Saves = List<PassageEdits> where 1 <= it.size <= 3

fn edit_passages(edit parts: List<Text>, edits: PassageEdits) {
  for (choice, change) in edits {
    place = choice % parts.size
    part = parts[place]
    match change {
      :insert => parts.insert(place, "# Z\n[waiting] comet in 2099\n")
      :remove => _ = parts.remove(place)
      :reword => parts[place] = part.replace("] ", "] the ")
      :move(to) => {
        _ = parts.remove(place)
        parts.insert(to % (parts.size + 1), part)
      }
      :mark(status) => parts[place] = with_mark(part, status)
    }
  }
}

fn with_mark(passage: Str, status: Status) -> Text {
  "{passage.cut('[').0}[{status.name}]{passage.cut(']').1 else panic("it has a mark")}"
}

test "a link of a contradiction can be retracted to make way" {
  var editor = Editor()
  expect editor.press(down + "xa").contains("#4 contradicts the canon") and saved() == adaeze
  expect editor.press("\t" + down + "r").contains("x retract this claim") and saved() == adaeze
  expect editor.press("x").contains("#2 is back in the queue.")
  expect editor.press("a").contains("#4 is in the canon.")
  expect editor.press("").contains("✗ #2")
}

test "the highlight keeps its claim when another editor changes the chain" {
  var editor = Editor(tunde)
  _ = editor.press("\t{down}")
  admitted = tunde.replace("The flood is before", "[canon] The flood is before")
  if each(true, false) {
    _ = editor.overwrite(admitted)
  } else {
    io.save("world.txt", admitted)
    expect editor.press("x").contains("That wasn't done")
  }

  expect reads(editor.press(""), ["#3 The war", "#5 The flood", "#2 Tunde"])
  expect editor.highlight().contains("#2 Tunde")
  expect editor.press("x").contains("#2 is back in the queue.")
  expect saved() == without_birth(admitted)
}

test "the highlight keeps its claim and the focus through a renumbering, even behind a box" {
  var editor = Editor(lagos, size: each((80, 24), (160, 24)))
  _ = editor.press("2/#8\r\t")
  box = each("", "n", "/")
  _ = editor.press(box)
  longer = "The comet is in 2099\n{lagos}"
  _ = editor.overwrite(longer)
  if not box.is_empty() { _ = editor.press(escape) }

  expect editor.press("x").contains("#4 is back in the queue.")
  expect saved() == longer.replace("[canon] The Eko", "[waiting] The Eko")
}

test "the highlight keeps its claim when that one's story is retitled" {
  contents = "# Sun\n[canon] The flood is in 2071\n# Rain\nThe flood is in 2080\n"
  var editor = Editor(contents)
  _ = editor.press("\t")
  retitled = contents.replace("Sun", "Dawn")
  screen = editor.overwrite(retitled)
  expect screen.contains(read_again) and not screen.contains("Decisions")
  expect screen.contains("#1 The flood is in 2071 — Dawn")
  expect editor.press("x").contains("#1 is back in the queue.")
  expect saved() == retitled.replace("[canon]", "[waiting]")
}

test "a box or a resize leaves the highlight on its claim" {
  var editor = Editor(tunde)
  _ = editor.press("\t{down}" + each("n", "/") + escape)
  editor.session.resize(each((80, 24), (160, 24)))
  expect editor.press("x").contains("#2 is back in the queue.")
}

test "x retracts nothing once the picked claim has left the chain, until another is picked" {
  bounded = tunde
    .replace("The war is in 2075", "Tunde is born before 2089")
    .replace("The flood is before the war\n", "")
  var editor = Editor(bounded)

  // Where the focus has been before mustn't lead it back into the chain.
  _ = editor.press("\t{down}" + each(copy "", "n{escape}", "\t\t{down}", "4\t1\t{down}"))
  retracted = without_birth(bounded)
  expect reads(editor.overwrite(retracted), ["by 2 years", "#3 Tunde"])
  for _ in 0..2 {
    expect reads(editor.press("x"), [not_retracted, "left the chain"]) and saved() == retracted
  }

  expect editor.press("\tx").contains("#3 is back in the queue.")
}

test "a lost pick leaves the chain, even if the focus didn't come from the list" {
  var editor = Editor("""
    [canon] The flood is in the 2070s
    [canon] Tunde is born 5 years after the flood
    [canon] Tunde is born before 2089

    """)

  // The list goes and comes back behind the box, so the focus then falls to the chain.
  _ = editor.press("21nSun\rTunde is born in 2090")
  _ = editor.receive("The flood is in 2090\n")
  _ = editor.press("\r{down}")
  expect editor.highlight().contains("#2 Tunde")

  retracted = without_birth(saved())
  _ = editor.overwrite(retracted)
  expect reads(editor.press("x"), [not_retracted, "left the chain"]) and saved() == retracted
}

test "x doesn't fall to the claim that's being viewed when the picked one is reworded" {
  var editor = Editor(lagos)
  box = each("", "n", "/")
  _ = editor.press("2/#8\r\t{box}")
  reworded = lagos.replace("3 to 8 years before", each("3 to 9 years before", "3 to 8 years after"))
  _ = editor.overwrite(reworded)
  if not box.is_empty() { _ = editor.press("rain{escape}") }

  expect reads(editor.press("x"), [not_retracted, "reworded"]) and saved() == reworded
  expect editor.press(each(up + down, copy "/#8\r") + "x").contains("#8 is back in the queue.")
}

test "retracting a link brings up the next chain, with the focus in it" {
  var editor = Editor("[canon] war before 5\n[canon] war before 7\nwar in 9\n")
  expect editor.press("\tx").contains("#1 is back") and editor.highlight().contains("#2 war")
  expect editor.press("x").contains("#2 is back")

  // The editor's own retraction doesn't count as a pick that was lost.
  _ = editor.receive("rain in 1\n")
  expect not editor.press("x").contains(not_retracted)
}

test "undoing a merge keeps the highlight on its claim, if that's still in the chain" {
  var editor = Editor("""
    [canon] war before 5
    [canon] rain before 9
    [canon] hail before rain
    hail in 20
    """)
  _ = editor.rename("war", "rain")
  (keys, message) = each((down, "#3 is back"), ("", not_retracted))
  expect editor.press("1\t{keys}ux").contains(message)
}

test "once the editor has left a chain, a change doesn't bring the focus back to it" {
  var editor = Editor(lagos)
  _ = editor.press("{down}\t{down}" + each("\t", "2", "3", "4", "/#14\r", "nAdaeze is born in 1\r"))
  _ = editor.receive("war in 1\n")
  expect editor.press("1r").contains(" is rejected.")
}

test "a pick doesn't outlast a visit to an empty list" {
  var editor = Editor("[canon] war in 1\n[rejected] war in 2\n")
  _ = editor.press("2{down}\t1")
  _ = editor.receive("war in 3\n")
  expect editor.press("r").contains("#3 is rejected.")
}

test "whatever others save, x retracts the picked claim if it has stayed in a chain, or nothing" (
  saves: Saves,
) {
  var parts = copy passages, editor = Editor(parts.join(""), size: (80, 40))
  link = each(0, 1)
  _ = editor.press(each("1", "2{end}") + "\t" + down.repeat(link))
  var picked: Size? = link
  for edits in saves {
    edit_passages(edit parts, edits)
    screen = editor.overwrite(parts.join(""))
    if screen.contains("until the file is mended") or picked is none { continue }

    picked = parts.find(passages[link])
    if picked is some(place) and screen.contains("\n│ #{place + 1} ") {
      expect editor.highlight().contains("\n#{place + 1} ")
    } else {
      picked = none
    }
  }

  screen = editor.press("x")
  if picked is some(place) and not screen.contains("until the file is mended") {
    parts[place] = with_mark(parts[place], :waiting)
  }

  expect saved() == parts.join("") and screen.contains(not_retracted) == (picked is none)
}
