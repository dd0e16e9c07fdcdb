// The warning about decisions that were lost or added from outside.
import io
import system { FakeDisk }
import ../claims { Status }
import ../keys { ctrl_u, down, escape, pasted }
import ../samples { adaeze, lagos }
import ./driver { Editor, is_box_open, not_retracted, read_again, reads, saved, warning }

with Fs, Disk, FileInfo = FakeDisk.new()

// With so few, a file often repeats one.
type Wording = war | peace | unreadable
type Lines = List<(Status, Wording)> where it.size <= 6
type Versions = List<Lines> where it.size <= 4

type Happening = event(u8) | escape | outside_decision
type Happenings = List<Happening> where it.size <= 30

test "a stale save is reported, and further changes add up until it's dismissed" {
  first_copy = "war in 1\npeace in 2\nrain in 3\n"
  var editor = Editor(first_copy)
  _ = editor.press("aar")
  var screen = editor.overwrite(first_copy + "hail in 4\n")
  expect screen.contains(warning(3, 0)) and not screen.contains("is rejected")
  expect editor.receive("[canon] The drought is in 2100\n").contains(warning(3, 1))

  screen = editor.receive("snow in 5\n")
  expect screen.contains(warning(3, 1)) and not screen.contains(read_again)
  expect not editor.press(escape).contains("The file has changed")
  expect editor.receive("[legend] fog in 6\n").contains(warning(0, 1))
}

test "a changed mark is a decision lost and one added" {
  var editor = Editor()
  expect editor.overwrite(adaeze.replace("[canon] the", "[legend] the")).contains(warning(1, 1))
}

test "a change that leaves the decisions alone gets no warning" {
  var editor = Editor()
  flood = "[canon] the flood in 2071\n"
  screen = editor.overwrite(
    each(
      adaeze + "the war in 2090\n",
      adaeze.replace(flood, "") + flood,
      adaeze.replace("Salt Water", "Sweet Water"),
      adaeze.replace(flood, " [Canon]  the flo\u{ad}od in 2071 \u{200b}\r\n"),
    )
  )
  expect screen.contains(read_again) and not screen.contains("Decisions")
}

test "a key that meets changed decisions reports them too" {
  (before, key) = each(("", "a"), ("l", "u"), ("2", "x"), ("nwar in 5", "\r"), ("e0", "\r"))
  var editor = Editor()
  _ = editor.press(before)
  io.save("world.txt", saved().replace("[canon] ", ""))
  screen = editor.press(key)
  expect screen.contains(warning(2, 0)) and screen.contains("That wasn't done")
}

test "decisions that changed while the file was broken or gone are reported once it's mended" {
  var editor = Editor()
  expect editor.receive("[rejected] It rained\n").contains(warning(0, 1))
  if each(true, false) { io.save("world.txt", "[canon] half") } else { io.remove("world.txt") }
  screen = editor.wait()
  expect screen.contains("until the file is mended") and screen.contains(warning(0, 1))
  expect editor.overwrite(adaeze).contains(warning(1, 1))
}

test "a decision that's put back after a save is reported, and isn't hidden by a failure" {
  var editor = Editor()
  pen = io.open_to_write("world.txt")
  _ = editor.press("l")
  pen.add("[canon] the war in 2090\n")
  expect editor.wait().contains(warning(0, 1))

  pen.add("the peace in 2091\n")
  Fs.free_bytes = 0
  screen = editor.wait()
  expect screen.contains("can't be put back yet") and screen.contains(warning(0, 1))
}

test "whatever others save, the counts are those of crossing off matching lines" (
  versions: Versions,
) {
  var editor = Editor(""), decided = List<Text>(), lost = 0, added = 0
  for index, version in versions {
    var text = "// Version {index}\n", unmatched = replace(edit decided, [])
    for (status, wording) in version {
      if wording is :unreadable and status is :canon | :legend { continue }
      line = "[{status.name}] {wording.name}{if wording is :unreadable { "" } else { " in 1" }}\n"
      text.add(line)
      if status is :waiting { continue }
      decided.push(line)
      if unmatched.find(line) is some(at) { _ = unmatched.remove(at) } else { added += 1 }
    }

    lost += unmatched.size
    expect editor.overwrite(text)
      .contains(if lost + added == 0 { read_again } else { warning(lost, added) })
  }
}

test "a lost decision stays reported until Esc is pressed with no box open" {
  var editor = Editor(lagos)
  _ = editor.press("a")
  io.save("world.txt", lagos)
  for keys in ["r{down}", "3", "1", "n", "rain", escape] {
    expect reads(editor.press(keys), [warning(1, 0), "Esc to dismiss."]) and saved() == lagos
  }

  screen = editor.press("/#13\ra")
  expect screen.contains("#13 is in the canon.") and screen.contains(warning(1, 0))
  expect editor.overwrite(lagos).contains(warning(2, 0))
  expect not editor.press(escape).contains("The file has changed")
}

test "the Esc that dismisses the warning does nothing else" {
  var editor = Editor(lagos)
  _ = editor.press("2/#8\r\t")
  _ = editor.overwrite(lagos.replace("[canon] The Eko", "The Eko"))
  expect editor.press("x").contains(not_retracted)

  screen = editor.press(escape)
  expect screen.contains(not_retracted) and not screen.contains("Decisions")
  expect editor.press("x").contains(not_retracted)
  expect not editor.press(escape).contains(not_retracted)
}

test "a story that's appended under an old warning is still announced" {
  var editor = Editor()
  _ = editor.receive("[legend] war in 1\n")
  _ = editor.press(down)
  screen = editor.receive("rain in 2\n")
  expect screen.contains(warning(0, 1)) and screen.contains(read_again)
}

test "whatever is pressed, the screen counts the outside decisions since the last dismissal" (
  happenings: Happenings,
) {
  var editor = Editor(), added = 0
  for happening in [Happening.outside_decision] + happenings {
    before = editor.press("")
    match happening {
      :event(choice) => {
        events =
          editor.session.active_events().filter(event => event is not :key(:escape | :char('q'), _))
        editor.session.send_event(events[choice % events.size])
      }
      :escape => {
        editor.session.send_keys(escape)
        if not (is_box_open(before) or before.contains("╭ Find ")) { added = 0 }
      }
      :outside_decision => {
        _ = editor.receive("[legend] fog in 6\n")
        added += 1
      }
    }

    screen = editor.press("")
    expect screen.contains("Decisions") == (added > 0)
    expect added == 0 or reads(screen, [warning(0, added), "Esc to dismiss."])
    if editor.app.messages.notice is some(notice) { expect reads(screen, [notice.text]) }
  }
}

test "no box hides the warning, however much is typed in it" {
  var editor = Editor()
  _ = editor.receive("[legend] fog in 6\n".repeat(each(1, 1000)))
  prose = "it rained ".repeat(300) + each("in 5", "probably in 5")
  for keys in [each("n", "e", "3e", "/") + ctrl_u + pasted(prose), "\r"] {
    expect reads(editor.press(keys), ["Decisions lost: 0. Decisions added: 1", "Esc to dismiss."])
  }
}
