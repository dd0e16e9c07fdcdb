// Typing a new claim, and the story that it joins.
import system { FakeDisk }
import ../keys { ctrl_u, down, escape, pasted }
import ../samples { Spacing, breaks, lagos, rain }
import ../story_report
import ../world { World }
import ./driver { Editor, has_row, reads, saved }

with Fs, Disk, FileInfo = FakeDisk.new()

const salt_water = "Salt Water, by Ngozi Eze"

fn saved_stories() -> List<Text> { World.read(saved()).sources.map(source => copy source.story) }

type Subject = sun | moon
data Title { subject: Subject, spacing: Spacing }
type Titles = List<Title> where 1 <= it.size <= 5

fn Title.text(self) -> Text { "{@subject.name},{@spacing.text}by Ada" }

fn file_with(titles: [Title]) -> Text {
  titles.map(title => "# {title.text()}\nwar in 1\n").join("")
}

test "a world is begun from nothing" {
  var editor = Editor("")
  expect editor.press("n").contains("X in 2071")
  expect editor.press("Rain\rthe quake in 2071").contains("“the quake” (a new event): 2071")
  expect editor.press("\r").contains("New event: nothing else in the canon names “the quake”.")

  // The story is remembered.
  expect editor.press("anwar after The Quake")
    .contains("“war” (a new event): at least 1 year after “The Quake”")
  expect editor.press("\r").contains("war: any year → 2072 or later")
  expect saved() == "# Rain\n[canon] the quake in 2071\n[waiting] war after The Quake\n"
}

test "a claim that can't be taken stays in the form" {
  var editor = Editor("")
  expect editor.press("n\twar about 5 years after rain\r").contains("Say which story")
  expect editor.press("\tRain\r\r").contains(`That can't be read: can't make out "war about"`)
  expect not editor.press(escape).contains("New claim") and saved() == ""
}

test "a typed claim joins a story whose title is oddly spaced" {
  title = salt_water.replace(", ", each(",  ", ",\u{a0}"))
  var editor = Editor("# {title}\nThe flood is in 2071\n")
  _ = editor.press(each(copy "n", "n\t{ctrl_u}{salt_water}\r") + "The flood is in 2080\r")
  expect saved() == "# {title}\nThe flood is in 2071\n[waiting] The flood is in 2080\n"
  expect has_row(editor.press("4"), ["✗ Salt Water", "2 waiting"])
  expect reads(story_report.markdown(World.read(saved()), title), ["✗", "#2", "misses by 9 years"])
}

test "of two stories whose titles look alike, n adds to the one that the cursor is on" {
  titles = [salt_water.replace(", ", ",  "), copy salt_water]
  var editor =
    Editor("# {titles[0]}\nwar in 1\n# {titles[1]}\nwar in 2\n" + each("", "# Sun\nwar in 3\n"))
  row = each(0, 1)
  _ = editor.press(each("1", "4") + down.repeat(row) + "nrain in 4\r")
  expect saved_stories().last() == titles[row]
}

test "otherwise n fills in the file's last story, wherever the cursor is" {
  var editor = Editor(lagos)
  expect editor.press(each("1", "2", "3", "4") + "n").contains("Story Salt and Signal")
}

test "a title of invisible characters is refused as blank" {
  var editor = Editor("")
  expect editor.press("n\u{ad} \u{200e}\rwar in 1\r").contains("Say which story") and saved() == ""
}

test "a typed title means its own story, or else its first look-alike, or else a new one" (
  titles: Titles,
  typed: Title,
) {
  var editor = Editor(file_with(titles))
  _ = editor.press(
    "n\t{ctrl_u}{pasted(typed.text() + each("", " ", "\u{ad}"))}\r{pasted("rain in 2")}\r"
  )
  meant = titles.first_where(title => title == typed)
    else titles.first_where(title => title.subject == typed.subject)
    else Title { ..typed, spacing: :single }
  expect saved_stories() == (titles + [meant]).map(title => title.text())
}

test "a story that's left as it was filled in is exactly that one, whatever the file has by then" (
  titles: Titles,
  later: Titles?,
  row: u8,
) {
  var editor = Editor(file_with(titles))
  _ = editor.press(down.repeat(row % titles.size) + "n")
  some(:new_claim(box)) = editor.app.box else panic("the box is open")
  filled = copy box.story
  expect titles.any(title => title.text() == filled)

  if later is some(others) { _ = editor.overwrite(file_with(others)) }
  before = saved_stories()
  _ = editor.press("{pasted("rain in 2")}\r")
  expect saved_stories() == before + [filled]
}

test "in every box, line breaks do just what spaces do" (first: u8, second: u8) {
  (opening, words, closing) = each(
    ("n", ["war", "in", "5"], "\r"),
    ("e{ctrl_u}", [`"the`, `war"`, "in 5"], "\r"),
    ("n\t{ctrl_u}", ["Rain,", "by", "Bisi"], "\rwar in 5\r"),
    ("3e{ctrl_u}", ["The", "Big", "Birth"], "\r"),
    ("/", ["born", "in", "2060"], "\r"),
  )
  var spaced = Editor()
  screen = spaced.press(opening + pasted(words.join(" ")) + closing)
  file = saved()

  var editor = Editor()
  text = words[0] + breaks[first % breaks.size] + words[1] + breaks[second % breaks.size] + words[2]
  expect editor.press(opening + pasted(text) + closing) == screen and saved() == file
}
