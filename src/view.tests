import io
import system { FakeDisk }
import extra/term_ui as ui
import ./claims { Status }
import ./keys { backspace, ctrl_u, down, end, escape, home, pasted, up }
import ./model { drafted_world }
import ./samples { adaeze, breaks, lagos, rain }
import ./story_report
import ./world { Source, World }
import ./sessions/driver {
  Drafts, Editor, has_row, is_box_open, not_retracted, read_again, reads, saved, warning,
}

with Fs, Disk, FileInfo = FakeDisk.new()

test "a link of a contradiction can be retracted to make way" {
  var editor = Editor()
  expect editor.press(down + "xa").contains("#4 contradicts the canon") and saved() == adaeze
  expect editor.press("\t" + down + "r").contains("x retract this claim") and saved() == adaeze
  expect editor.press("x").contains("#2 is back in the queue.")
  expect editor.press("a").contains("#4 is in the canon.")
  expect editor.press("").contains("✗ #2")
}

test "a world is begun from nothing" {
  var editor = Editor("")
  expect editor.press("n").contains("X in 2071")
  expect editor.press("Rain\rthe quake in 2071").contains("“the quake” (a new event): 2071")
  expect editor.press("\r").contains("New event: nothing else in the canon names “the quake”.")

  // The story is remembered.
  expect editor.press("anwar after The Quake")
    .contains("“war” (a new event): at least 1 year after “The Quake”")
  expect editor.press("\r").contains("war: any year → 2072 or later")
  expect saved() == "# Rain\n[canon] the quake in 2071\n[waiting] war after The Quake\n"
}

test "a claim that can't be taken stays in the form" {
  var editor = Editor("")
  expect editor.press("n\twar about 5 years after rain\r").contains("Say which story")
  expect editor.press("\tRain\r\r").contains(`That can't be read: can't make out "war about"`)
  expect not editor.press(escape).contains("New claim") and saved() == ""
}

test "a waiting claim is reworded" {
  var editor = Editor()
  expect editor.press(down + "e{backspace}{backspace}50\r").contains("✓ #4 Adaeze is born in 2050")
  expect saved() == adaeze.replace("Adaeze is born in 2060", "[waiting] Adaeze is born in 2050")
}

test "undo doesn't admit words that were never judged" {
  var editor = Editor()
  expect editor.press("2x1{up}e{backspace}2\ru").contains("no decision to undo")
  expect saved().contains("[waiting] the flood in 2072")
}

test "a rewording doesn't land on another claim after the file has changed" {
  var editor = Editor()
  _ = editor.press("e{backspace}5")
  _ = editor.overwrite("the war in 2090\n" + adaeze)
  expect editor.press("\r").contains("That claim has changed")
  expect saved() == "the war in 2090\n" + adaeze
}

test "a stale save is reported, and further changes add up until it's dismissed" {
  first_copy = "war in 1\npeace in 2\nrain in 3\n"
  var editor = Editor(first_copy)
  _ = editor.press("aar")
  var screen = editor.overwrite(first_copy + "hail in 4\n")
  expect screen.contains(warning(3, 0)) and not screen.contains("is rejected")
  expect editor.receive("[canon] The drought is in 2100\n").contains(warning(3, 1))

  screen = editor.receive("snow in 5\n")
  expect screen.contains(warning(3, 1)) and not screen.contains(read_again)
  expect not editor.press(escape).contains("The file has changed")
  expect editor.receive("[legend] fog in 6\n").contains(warning(0, 1))
}

test "a changed mark is a decision lost and one added" {
  var editor = Editor()
  expect editor.overwrite(adaeze.replace("[canon] the", "[legend] the")).contains(warning(1, 1))
}

test "a change that leaves the decisions alone gets no warning" {
  var editor = Editor()
  flood = "[canon] the flood in 2071\n"
  screen = editor.overwrite(
    each(
      adaeze + "the war in 2090\n",
      adaeze.replace(flood, "") + flood,
      adaeze.replace("Salt Water", "Sweet Water"),
      adaeze.replace(flood, " [Canon]  the flo\u{ad}od in 2071 \u{200b}\r\n"),
    )
  )
  expect screen.contains(read_again) and not screen.contains("Decisions")
}

test "a key that meets changed decisions reports them too" {
  (before, key) = each(("", "a"), ("l", "u"), ("2", "x"), ("nwar in 5", "\r"), ("e0", "\r"))
  var editor = Editor()
  _ = editor.press(before)
  io.save("world.txt", saved().replace("[canon] ", ""))
  screen = editor.press(key)
  expect screen.contains(warning(2, 0)) and screen.contains("That wasn't done")
}

test "decisions that changed while the file was broken or gone are reported once it's mended" {
  var editor = Editor()
  expect editor.receive("[rejected] It rained\n").contains(warning(0, 1))
  if each(true, false) { io.save("world.txt", "[canon] half") } else { io.remove("world.txt") }
  screen = editor.wait()
  expect screen.contains("until the file is mended") and screen.contains(warning(0, 1))
  expect editor.overwrite(adaeze).contains(warning(1, 1))
}

test "a decision that's put back after a save is reported, and isn't hidden by a failure" {
  var editor = Editor()
  pen = io.open_to_write("world.txt")
  _ = editor.press("l")
  pen.add("[canon] the war in 2090\n")
  expect editor.wait().contains(warning(0, 1))

  pen.add("the peace in 2091\n")
  Fs.free_bytes = 0
  screen = editor.wait()
  expect screen.contains("can't be put back yet") and screen.contains(warning(0, 1))
}

// With so few, a file often repeats one.
type Wording = war | peace | unreadable
type Lines = List<(Status, Wording)> where it.size <= 6
type Versions = List<Lines> where it.size <= 4

test "whatever others save, the counts are those of crossing off matching lines" (
  versions: Versions,
) {
  var editor = Editor(""), decided = List<Text>(), lost = 0, added = 0
  for index, version in versions {
    var text = "// Version {index}\n", unmatched = replace(edit decided, [])
    for (status, wording) in version {
      if wording is :unreadable and status is :canon | :legend { continue }
      line = "[{status.name}] {wording.name}{if wording is :unreadable { "" } else { " in 1" }}\n"
      text.add(line)
      if status is :waiting { continue }
      decided.push(line)
      if unmatched.find(line) is some(at) { _ = unmatched.remove(at) } else { added += 1 }
    }

    lost += unmatched.size
    expect editor.overwrite(text)
      .contains(if lost + added == 0 { read_again } else { warning(lost, added) })
  }
}

fn Editor.highlight(edit self) -> Text { ui.highlighted_text(@frame()) }

const tunde = """
  [canon] The flood is in the 2070s
  [canon] Tunde is born 5 years after the flood
  [canon] The war is in 2075
  Tunde is born in 2090
  The flood is before the war

  """

fn without_birth(text: Str) -> Text {
  text.replace("[canon] Tunde is born 5", "[waiting] Tunde is born 5")
}

test "the highlight keeps its claim when another editor changes the chain" {
  var editor = Editor(tunde)
  _ = editor.press("\t{down}")
  admitted = tunde.replace("The flood is before", "[canon] The flood is before")
  if each(true, false) {
    _ = editor.overwrite(admitted)
  } else {
    io.save("world.txt", admitted)
    expect editor.press("x").contains("That wasn't done")
  }

  expect reads(editor.press(""), ["#3 The war", "#5 The flood", "#2 Tunde"])
  expect editor.highlight().contains("#2 Tunde")
  expect editor.press("x").contains("#2 is back in the queue.")
  expect saved() == without_birth(admitted)
}

test "the highlight keeps its claim and the focus through a renumbering, even behind a box" {
  var editor = Editor(lagos, size: each((80, 24), (160, 24)))
  _ = editor.press("2/#8\r\t")
  box = each("", "n", "/")
  _ = editor.press(box)
  longer = "The comet is in 2099\n{lagos}"
  _ = editor.overwrite(longer)
  if not box.is_empty() { _ = editor.press(escape) }

  expect editor.press("x").contains("#4 is back in the queue.")
  expect saved() == longer.replace("[canon] The Eko", "[waiting] The Eko")
}

test "a box or a resize leaves the highlight on its claim" {
  var editor = Editor(tunde)
  _ = editor.press("\t{down}" + each("n", "/") + escape)
  editor.session.resize(each((80, 24), (160, 24)))
  expect editor.press("x").contains("#2 is back in the queue.")
}

test "x retracts nothing once the picked claim has left the chain, until another is picked" {
  bounded = tunde
    .replace("The war is in 2075", "Tunde is born before 2089")
    .replace("The flood is before the war\n", "")
  var editor = Editor(bounded)

  // Where the focus has been before mustn't lead it back into the chain.
  _ = editor.press("\t{down}" + each(copy "", "n{escape}", "\t\t{down}", "4\t1\t{down}"))
  retracted = without_birth(bounded)
  expect reads(editor.overwrite(retracted), ["by 2 years", "#3 Tunde"])
  for _ in 0..2 {
    expect reads(editor.press("x"), [not_retracted, "left the chain"]) and saved() == retracted
  }

  expect editor.press("\tx").contains("#3 is back in the queue.")
}

test "x doesn't fall to the claim that's being viewed when the picked one is reworded" {
  var editor = Editor(lagos)
  box = each("", "n", "/")
  _ = editor.press("2/#8\r\t{box}")
  reworded = lagos.replace("3 to 8 years before", each("3 to 9 years before", "3 to 8 years after"))
  _ = editor.overwrite(reworded)
  if not box.is_empty() { _ = editor.press("rain{escape}") }

  expect reads(editor.press("x"), [not_retracted, "reworded"]) and saved() == reworded
  expect editor.press(each(up + down, copy "/#8\r") + "x").contains("#8 is back in the queue.")
}

test "retracting a link brings up the next chain, with the focus in it" {
  var editor = Editor("[canon] war before 5\n[canon] war before 7\nwar in 9\n")
  expect editor.press("\tx").contains("#1 is back") and editor.highlight().contains("#2 war")
  expect editor.press("x").contains("#2 is back")

  // The editor's own retraction doesn't count as a pick that was lost.
  _ = editor.receive("rain in 1\n")
  expect not editor.press("x").contains(not_retracted)
}

test "undoing a merge keeps the highlight on its claim, if that's still in the chain" {
  var editor = Editor("""
    [canon] war before 5
    [canon] rain before 9
    [canon] hail before rain
    hail in 20
    """)
  _ = editor.rename("war", "rain")
  (keys, message) = each((down, "#3 is back"), ("", not_retracted))
  expect editor.press("1\t{keys}ux").contains(message)
}

test "once the editor has left a chain, a change doesn't bring the focus back to it" {
  var editor = Editor(lagos)
  _ = editor.press("{down}\t{down}" + each("\t", "2", "3", "4", "/#14\r", "nAdaeze is born in 1\r"))
  _ = editor.receive("war in 1\n")
  expect editor.press("1r").contains(" is rejected.")
}

test "a pick doesn't outlast a visit to an empty list" {
  var editor = Editor("[canon] war in 1\n[rejected] war in 2\n")
  _ = editor.press("2{down}\t1")
  _ = editor.receive("war in 3\n")
  expect editor.press("r").contains("#3 is rejected.")
}

// Each claim has its own heading, so a passage is that claim wherever it goes, and two can have
// the same words. The last three are contradicted.
const passages: List<Text> = [
  "# A\n[canon] flood in the 2070s\n",
  "# B\n[canon] birth 5 years after flood\n",
  "# C\n[canon] war in 2075\n",
  "# D\n[canon] birth 5 years after flood\n",
  "# E\n[legend] flood before war\n",
  "# F\n[legend] birth before 2089\n",
  "# G\n[waiting] birth in 2090\n",
  "# H\n[rejected] birth in 2091\n",
  "# I\n[waiting] birth in 2092\n",
]

type PassageEdit = insert | remove | reword | move(to: u8) | mark(Status)
type PassageEdits = List<(u8, PassageEdit)> where 1 <= it.size <= 3
type Saves = List<PassageEdits> where 1 <= it.size <= 3

fn edit_passages(edit parts: List<Text>, edits: PassageEdits) {
  for (choice, change) in edits {
    at = choice % parts.size
    part = parts[at]
    match change {
      :insert => parts.insert(at, "# Z\n[waiting] comet in 2099\n")
      :remove => _ = parts.remove(at)
      :reword => parts[at] = part.replace("] ", "] the ")
      :move(to) => {
        _ = parts.remove(at)
        parts.insert(to % (parts.size + 1), part)
      }
      :mark(status) => parts[at] = with_mark(part, status)
    }
  }
}

fn with_mark(passage: Str, status: Status) -> Text {
  "{passage.cut('[').0}[{status.name}]{passage.cut(']').1 else panic("it has a mark")}"
}

test "whatever others save, x retracts the picked claim if it has stayed in a chain, or nothing" (
  saves: Saves,
) {
  var parts = copy passages, editor = Editor(parts.join(""), size: (80, 40))
  link = each(0, 1)
  _ = editor.press(each("1", "2{end}") + "\t" + down.repeat(link))
  var picked: Size? = link
  for edits in saves {
    edit_passages(edit parts, edits)
    screen = editor.overwrite(parts.join(""))
    if screen.contains("until the file is mended") or picked is none { continue }

    picked = parts.find(passages[link])
    if picked is some(at) and screen.contains("\n│ #{at + 1} ") {
      expect editor.highlight().contains("\n#{at + 1} ")
    } else {
      picked = none
    }
  }

  screen = editor.press("x")
  if picked is some(at) and not screen.contains("until the file is mended") {
    parts[at] = with_mark(parts[at], :waiting)
  }

  expect saved() == parts.join("") and screen.contains(not_retracted) == (picked is none)
}

test "in every box, line breaks do just what spaces do" (first: u8, second: u8) {
  (opening, words, closing) = each(
    ("n", ["war", "in", "5"], "\r"),
    ("e{ctrl_u}", [`"the`, `war"`, "in 5"], "\r"),
    ("n\t{ctrl_u}", ["Rain,", "by", "Bisi"], "\rwar in 5\r"),
    ("3e{ctrl_u}", ["The", "Big", "Birth"], "\r"),
    ("/", ["born", "in", "2060"], "\r"),
  )
  var spaced = Editor()
  screen = spaced.press(opening + pasted(words.join(" ")) + closing)
  file = saved()

  var editor = Editor()
  text = words[0] + breaks[first % breaks.size] + words[1] + breaks[second % breaks.size] + words[2]
  expect editor.press(opening + pasted(text) + closing) == screen and saved() == file
}

const salt_water = "Salt Water, by Ngozi Eze"

fn saved_stories() -> List<Text> { World.read(saved()).sources.map(source => copy source.story) }

test "a typed claim joins a story whose title is oddly spaced" {
  title = salt_water.replace(", ", each(",  ", ",\u{a0}"))
  var editor = Editor("# {title}\nThe flood is in 2071\n")
  _ = editor.press(each(copy "n", "n\t{ctrl_u}{salt_water}\r") + "The flood is in 2080\r")
  expect saved() == "# {title}\nThe flood is in 2071\n[waiting] The flood is in 2080\n"
  expect has_row(editor.press("4"), ["✗ Salt Water", "2 waiting"])
  expect reads(story_report.markdown(World.read(saved()), title), ["✗", "#2", "misses by 9 years"])
}

test "of two stories whose titles look alike, n adds to the one that the cursor is on" {
  titles = [salt_water.replace(", ", ",  "), copy salt_water]
  var editor =
    Editor("# {titles[0]}\nwar in 1\n# {titles[1]}\nwar in 2\n" + each("", "# Sun\nwar in 3\n"))
  row = each(0, 1)
  _ = editor.press(each("1", "4") + down.repeat(row) + "nrain in 4\r")
  expect saved_stories().last() == titles[row]
}

test "otherwise n fills in the file's last story, wherever the cursor is" {
  var editor = Editor(lagos)
  expect editor.press(each("1", "2", "3", "4") + "n").contains("Story Salt and Signal")
}

test "a title of invisible characters is refused as blank" {
  var editor = Editor("")
  expect editor.press("n\u{ad} \u{200e}\rwar in 1\r").contains("Say which story") and saved() == ""
}

table Spacing | text: Str {
  single      | " "
  double      | "  "
  no_break    | "\u{a0}"
  tab         | "\t"
}

type Subject = sun | moon
data Title { subject: Subject, spacing: Spacing }
type Titles = List<Title> where 1 <= it.size <= 5

fn Title.text(self) -> Text { "{@subject.name},{@spacing.text}by Ada" }

fn file_with(titles: [Title]) -> Text {
  titles.map(title => "# {title.text()}\nwar in 1\n").join("")
}

test "a typed title means its own story, or else its first look-alike, or else a new one" (
  titles: Titles,
  typed: Title,
) {
  var editor = Editor(file_with(titles))
  _ = editor.press(
    "n\t{ctrl_u}{pasted(typed.text() + each("", " ", "\u{ad}"))}\r{pasted("rain in 2")}\r"
  )
  meant = titles.first_where(title => title == typed)
    else titles.first_where(title => title.subject == typed.subject)
    else Title { ..typed, spacing: :single }
  expect saved_stories() == (titles + [meant]).map(title => title.text())
}

test "a story that's left as it was filled in is exactly that one, whatever the file has by then" (
  titles: Titles,
  later: Titles?,
  row: u8,
) {
  var editor = Editor(file_with(titles))
  _ = editor.press(down.repeat(row % titles.size) + "n")
  filled = editor.app.form?.story else panic("the form is open")
  expect titles.any(title => title.text() == filled)

  if later is some(others) { _ = editor.overwrite(file_with(others)) }
  before = saved_stories()
  _ = editor.press("{pasted("rain in 2")}\r")
  expect saved_stories() == before + [filled]
}

test "a lost decision stays reported until Esc is pressed with no box open" {
  var editor = Editor(lagos)
  _ = editor.press("a")
  io.save("world.txt", lagos)
  for keys in ["r{down}", "3", "1", "n", "rain", escape] {
    expect reads(editor.press(keys), [warning(1, 0), "Esc to dismiss."]) and saved() == lagos
  }

  screen = editor.press("/#13\ra")
  expect screen.contains("#13 is in the canon.") and screen.contains(warning(1, 0))
  expect editor.overwrite(lagos).contains(warning(2, 0))
  expect not editor.press(escape).contains("The file has changed")
}

test "the Esc that dismisses the warning does nothing else" {
  var editor = Editor(lagos)
  _ = editor.press("2/#8\r\t")
  _ = editor.overwrite(lagos.replace("[canon] The Eko", "The Eko"))
  expect editor.press("x").contains(not_retracted)

  screen = editor.press(escape)
  expect screen.contains(not_retracted) and not screen.contains("Decisions")
  expect editor.press("x").contains(not_retracted)
  expect not editor.press(escape).contains(not_retracted)
}

test "a story that's appended under an old warning is still announced" {
  var editor = Editor()
  _ = editor.receive("[legend] war in 1\n")
  _ = editor.press(down)
  screen = editor.receive("rain in 2\n")
  expect screen.contains(warning(0, 1)) and screen.contains(read_again)
}

type Happening = event(u8) | escape | outside_decision
type Happenings = List<Happening> where it.size <= 30

test "whatever is pressed, the screen counts the outside decisions since the last dismissal" (
  happenings: Happenings,
) {
  var editor = Editor(), added = 0
  for happening in [Happening.outside_decision] + happenings {
    before = editor.press("")
    match happening {
      :event(choice) => {
        events =
          editor.session.active_events().filter(event => event is not :key(:escape | :char('q'), _))
        editor.session.send_event(events[choice % events.size])
      }
      :escape => {
        editor.session.send_keys(escape)
        if not (is_box_open(before) or before.contains("╭ Find ")) { added = 0 }
      }
      :outside_decision => {
        _ = editor.receive("[legend] fog in 6\n")
        added += 1
      }
    }

    screen = editor.press("")
    expect screen.contains("Decisions") == (added > 0)
    expect added == 0 or reads(screen, [warning(0, added), "Esc to dismiss."])
    if editor.app.notice is some(notice) { expect reads(screen, [notice.text]) }
  }
}

test "no box hides the warning, however much is typed in it" {
  var editor = Editor()
  _ = editor.receive("[legend] fog in 6\n".repeat(each(1, 1000)))
  prose = "it rained ".repeat(300) + each("in 5", "probably in 5")
  for keys in [each("n", "e", "3e", "/") + ctrl_u + pasted(prose), "\r"] {
    expect reads(editor.press(keys), ["Decisions lost: 0. Decisions added: 1", "Esc to dismiss."])
  }
}

test "Enter on a claim's unchanged words keeps the undo of its story's withdrawal" {
  var editor = Editor(lagos)
  _ = editor.press("a")
  admitted = editor.statuses()

  // Enter shows the story's first problem, which is the claim that had been rejected.
  (keys, title) = each((copy "", "Reword #8"), (up.repeat(3), "Reword #5"))
  expect editor.press("4/makoko\rx\r{keys}e").contains(title)
  expect editor.press("\ru").contains("Undone: 4 claims") and editor.statuses() == admitted
  expect editor.press("u").contains("Undone: #11 is back in the queue.")
}

test "Enter on a claim's unchanged words keeps their spacing" {
  var editor = Editor("[canon] The  flood is in 2071\n")
  expect not is_box_open(editor.press("2x1e\r")) and saved() == "[waiting] The  flood is in 2071\n"
  expect editor.press("u").contains("Undone: #1 is in the canon.")
}

test "after any steps, Enter on a claim's own words leaves the file and every undo alone" (
  drafts: Drafts,
  steps: List<u8>,
  row: u8,
  spacing: Spacing?,
) {
  keys = ["1a", "1r", "2x", "4a", "4{end}x", "3e{ctrl_u}e9\r"]
  var editor = Editor("[legend] e0  in 1\n{drafted_world(drafts).text()}")
  var past = List<(List<Status>, List<Source>)>()
  for step in steps.first_items(6) {
    file = saved()
    state = (editor.statuses(), copy editor.app.findings.world.sources)
    _ = editor.press(keys[step % keys.size] + escape)
    if saved() != file { past.push(state) }
  }

  if not is_box_open(editor.press("1{home}{down.repeat(row % 8)}e")) { return }
  if spacing is some(gap) {
    _ = editor.press(ctrl_u + pasted(" {editor.selection()} ".replace(" ", gap.text)))
  }

  writes = Fs.changes_tried
  expect not is_box_open(editor.press("\r")) and Fs.changes_tried == writes
  for state in reverse past {
    _ = editor.press("u")
    expect (editor.statuses(), editor.app.findings.world.sources) == state
  }
}

test "Enter on unchanged words closes the box, whatever has become of the claim" {
  var editor = Editor()
  _ = editor.press("e" + each("", "\u{ad}"))
  changed = each(adaeze.replace("2044", "2045"), copy "[canon] half a sent")
  _ = editor.overwrite(changed)
  expect not is_box_open(editor.press("\r")) and saved() == changed
}
