// Deciding a whole story, and undoing that.
import io
import system { FakeDisk }
import ../claims { Status }
import ../keys { down, end, home, up }
import ../model { can_be_true, canon_of, drafted_world }
import ../samples { ferryman, lagos, sun_and_moon, sun_and_sunrise, two_wars }
import ../world { World }
import ./driver { Drafts, Editor, has_row, reads, saved, statuses_in, to_ferryman }

with Fs, Disk, FileInfo = FakeDisk.new()

const war_and_peace = "# Sun\nThe war is in 2080\nThe peace is after the war\n"

type StoryKey = admit | reject | legend | withdraw | undo | next | previous
type StoryKeys = List<StoryKey> where it.size <= 12

// The statuses after a key on a story. A decision covers its waiting claims, and a withdrawal all
// of them. Nothing changes if the canon couldn't then be true, or if a sentence that can't be read
// would become canon or a legend.
fn model_step(world: World, title: Str, status: Status) -> List<Status> {
  var statuses = statuses_in(world), canon = canon_of(world.history), is_readable = true
  for place, source in world.sources {
    if source.story != title or (status is not :waiting and statuses[place] is not :waiting) {
      continue
    }

    statuses[place] = status
    match world.readings[place] {
      :understood(position) => canon.push(world.history.claims[position])
      :unreadable(_, _) => is_readable = false
    }
  }

  is_refused = (status is :canon and not can_be_true(canon))
    or (status is :canon | :legend and not is_readable)
  if is_refused { statuses_in(world) } else { statuses }
}

test "a story is only admitted once its problem is out of the way, and is undone in one step" {
  var editor = Editor(lagos + ferryman)
  start = editor.statuses()
  var screen = editor.press(to_ferryman + "a")
  expect screen.contains("Nothing was changed: #21 can't be true") and saved() == lagos + ferryman
  expect has_row(screen, ["a admit", "x withdraw", "enter go", "q quit"])

  screen = editor.press("\rr4a")
  expect screen.contains("3 claims admitted") and screen.contains("╭ The Ferryman's Daughter")
  expect editor.statuses() == start[..18] + [:canon, :canon, :rejected, :canon]

  screen = editor.press(each("1", "2", "3", "4{up}") + "u")
  expect screen.contains("Undone: 3 claims") and screen.contains("╭ The Ferryman's Daughter")
  expect editor.statuses() == start[..18] + [:waiting, :waiting, :rejected, :waiting]
  expect editor.press("u").contains("Undone: #21 is back") and editor.statuses() == start
}

test "the README's first story is reviewed as it says" {
  var editor = Editor(lagos)
  expect editor.press("4").contains("✗ The Last Danfo")
  expect reads(editor.press("\r"), ["╭ #12 · The Last Danfo", "by 9 years, because of 2 claims"])
  expect editor.press("l4").contains("✓ The Last Danfo")
  expect editor.press("a").contains("2 claims admitted")
  expect editor.statuses()[10..13] == [:canon, :legend, :canon]
}

test "a story that clashes can be made legends" {
  var editor = Editor(two_wars)
  expect editor.press("4l").contains("4 claims recorded as legend.")
  expect editor.statuses() == List.filled(4, Status.legend)
  _ = editor.press("u")
  expect editor.statuses() == List.filled(4, Status.waiting)
}

test "a story is admitted though it shuts out another's claim" {
  var editor = Editor(sun_and_moon)
  expect editor.press("4a").contains("1 claim admitted to the canon.")
  expect reads(editor.press(home), ["2 problems", "#3 misses by 4 years", "#4 misses by 18 years"])
}

test "a story with a claim that can't be read can only be rejected" {
  var editor = Editor(sun_and_sunrise)
  expect editor.press("4" + each("a", "l")).contains("#3 can't be read")
  expect saved() == sun_and_sunrise and editor.press("u").contains("no decision to undo")
  expect editor.press("x").contains("Nothing is decided in this story.")

  expect editor.press("r").contains("2 claims rejected.")
  expect editor.statuses() == [:rejected, :waiting, :rejected]
  expect editor.press(each("r", "a", "l")).contains("Nothing is waiting in this story.")
  expect editor.press("u").contains("Undone: 2 claims")
  expect editor.statuses() == [:waiting, :waiting, :waiting]
}

test "admitting a story names its first problem, of either kind" {
  (rest, message) = each(
    ("It rained\nwar in 2\n", "#2 can't be read"),
    ("war in 2\nIt rained\n", "#2 can't be true"),
  )
  var editor = Editor("war in 1\n{rest}")
  expect editor.press("4a").contains(message)
}

test "a story is withdrawn, and an undo gives each claim its old status" {
  var editor = Editor(lagos)
  start = editor.statuses()
  screen = editor.press("4/lagoon\r" + each("", "\t") + "x")
  expect screen.contains("4 claims returned to the queue.") and screen.contains("✓ The Year the")
  expect editor.statuses() == List.filled(4, Status.waiting) + start[4..]
  expect has_row(editor.press("3/great flood\r"), ["Not yet dated", "The Great Flood"])

  _ = editor.press("u")
  expect editor.statuses() == start and start[..4] == [:canon, :canon, :canon, :legend]
}

test "a story that has just grown isn't admitted" {
  var editor = Editor(war_and_peace)
  _ = editor.press("4")
  io.save("world.txt", war_and_peace + "The peace is in 2070\n")
  expect reads(editor.press("a"), ["✗ Sun", "#3 The peace", "by 11 years", "That wasn't done"])
  expect editor.statuses() == [:waiting, :waiting, :waiting]
}

test "a step on a story, or its undo, isn't made if it can't be saved" {
  var editor = Editor(war_and_peace)
  Fs.free_bytes = 0
  expect editor.press("4a").contains("couldn't be saved")
  expect editor.statuses() == [:waiting, :waiting]
  expect editor.press("u").contains("no decision to undo")

  Fs.free_bytes = 1_000_000
  _ = editor.press("a")
  Fs.free_bytes = 0
  expect editor.press("u").contains("couldn't be saved") and editor.statuses() == [:canon, :canon]

  Fs.free_bytes = 1_000_000
  expect editor.press("u").contains("Undone") and editor.statuses() == [:waiting, :waiting]
}

test "rewording any claim of a step forgets that step, and no other" {
  var editor = Editor("[canon] a in 1\n[canon] b in 2\n# Sun\nc in 3\n")
  _ = editor.press("4l{up}x")
  expect editor.statuses() == [:waiting, :waiting, :legend]
  _ = editor.press("1" + each("", down) + "e0\ru")
  expect editor.statuses() == [:waiting, :waiting, :waiting]
}

test "an undo that would contradict the canon changes nothing" {
  var editor = Editor("[legend] a in 1\n[canon] war in 2\n# Sun\nwar in 3\nb in 4\n")

  // Sun takes the withdrawn story's place, and the rewording forgets that it did.
  _ = editor.press("4{down}x{down}a2{end}x1{end}e0\r")
  expect editor.statuses() == [:waiting, :waiting, :canon, :waiting]
  expect editor.press("u").contains("Nothing was changed: #2 can't be true")
  expect editor.statuses() == [:waiting, :waiting, :canon, :waiting]
}

test "whatever is pressed on stories, each step changes all its claims or none" (
  drafts: Drafts,
  keys: StoryKeys,
) {
  var editor = Editor(drafted_world(drafts).text()), past = List<List<Status>>()
  _ = editor.press("4")
  for key in keys {
    world = editor.app.findings.world
    title = world.sources[editor.app.selected.get(:stories) else panic("there's a story")].story
    before = editor.statuses()
    (typed, expected) = match key {
      :admit => ("a", model_step(world, title, :canon))
      :reject => ("r", model_step(world, title, :rejected))
      :legend => ("l", model_step(world, title, :legend))
      :withdraw => ("x", model_step(world, title, :waiting))
      :undo => ("u", past.pop() else copy before)
      :next => (down, copy before)
      :previous => (up, copy before)
    }

    screen = editor.press(typed)
    expect editor.statuses() == expected
    if key is :undo or expected == before { continue }

    past.push(before)
    changed = List.filled_by(before.size, place => before[place] != expected[place]).count(it => it)
    expect screen.contains("\n{changed} claim") and screen.contains("╭ {title} ")
  }
}
