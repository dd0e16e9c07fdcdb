import ./model { Draft, drafted_world }
import ./samples { lagos, two_floods }
import ./sentence { Problem }
import ./story_report
import ./timeline
import ./world { BadLine }

// Also checks that an undo is word for word.
fn rename(world: World, name: Str, spelling: Str) -> (World, List<Size>) {
  event = world.event_named(parse_name(name)) else panic("no such event")
  (later, changes) = renamed(world, event, spelling)
  expect undone(later, changes).text() == world.text()
  (later, changes.keys())
}

test "every claim that names the event changes, whatever its status or story" {
  (world, changed) = rename(World.read(lagos), "The Great Flood", "The Deluge")
  expect changed.map(place => place + 1) == [1, 2, 3, 4, 5, 8, 14]
  expect world.text()
    == lagos.replace("The Great Flood", "The Deluge").replace("the Great Flood", "The Deluge")

  report = story_report.markdown(world, "Salt and Signal, by Ibrahim Lawal")
  expect report.contains("misses the canon by 6 years") and not report.contains("Great Flood")
}

test "headings, notes, doubtful sentences and longer names are left alone" {
  start = "# The flood\n// The flood is our year zero\n"
  end = "The flood is probably in 2072\n"
  claims = "[canon] The flood was in 2071\n[canon] The flood wall falls after FLOOD\n"
  expect rename(World.read(start + claims + end), "The flood", "The surge").0.text()
    == "{start}[canon] The surge was in 2071\n[canon] The flood wall falls after The surge\n{end}"
}

test "capitals alone are a rename, and a claim that has them already isn't changed" {
  (world, changed) = rename(World.read(lagos), "the last danfo run", "The Last Danfo Run")
  expect changed.map(place => place + 1) == [9, 11] and world.events.has("The Last Danfo Run")
  expect world.sources[8].story == "The Last Danfo, by Folake Adeyemi"
  expect rename(World.read(lagos), "The Great Flood", "the Great Flood").1 == [0]
}

test "two events become one, and only the renamed one's claims change" {
  (world, changed) = rename(World.read(two_floods), "the flood", "the Great Flood")
  expect changed == [1, 2] and world.text() == two_floods.replace("the flood", "the Great Flood")
  expect world.events[1..] == ["The Great Flood", "Tunde is born", "Olokun rises", "Tunde marries"]
}

test "two events can't become one if a claim names both, or the canon sets them apart" {
  mark = each("[canon]", "[legend]", "[rejected]", "")
  expect rename(
    World.read("rain in 1\n{mark} war before rain\n"),
    "war",
    "Rain",
  ) fails Obstacle.misread(1, Problem.same_event)
  expect rename(
    World.read("[canon] rain in 1\nhm\n[canon] war in 2\n"),
    "war",
    "Rain",
  ) fails Obstacle.conflict([0, 2])
}

test "a name that suits only some of the claims is refused" {
  world = World.read("war after flood\nflood before rain\n")
  expect rename(world, "flood", "the night") fails Obstacle.misread(1, Problem.unclear(_))
}

type Drafts = List<Draft> where it.size <= 12

// The drafted events are e0 to e3, and no other word has those in it.
test "a rename does what replacing the name by hand does, and is refused if that would spoil it" (
  drafts: Drafts,
) {
  world = drafted_world(drafts)
  (name, spelling) = (each("e0", "e1"), each("e1", "E2", `"the day after rain"`))
  event = world.event_named(parse_name(name)) else return
  by_hand = World.read(world.text().replace(name, spelling)) catch _ {
    expect renamed(world, event, spelling) fails Obstacle
    return
  }

  if by_hand.readings != world.readings {
    expect renamed(world, event, spelling) fails Obstacle.misread(_, Problem.same_event)
    return
  }

  (after, changed) = renamed(world, event, spelling)
  expect after.text() == by_hand.text() and after.history.claims == by_hand.history.claims
  expect changed.size == if name == spelling { 0 } else { world.text().count(name) }
  if changed.is_empty() { return }

  restored = undone(after, changed)
  expect restored.text() == world.text() and restored.history.claims == world.history.claims
  expect follow_event(restored, after, after.event_named(parse_name(spelling)) else 0, changed)
    == event
  expect follow_event(after, world, event, changed) == after.event_named(parse_name(spelling))
  if spelling.starts_with(`"`) {
    expect timeline.markdown(after).replace(spelling, name).replace("the day after rain", name)
      == timeline.markdown(world)
  }
}

test "the claims that keep two events apart are in the canon, and really would conflict" (
  drafts: List<Draft>,
) {
  world = drafted_world(drafts.map(draft => Draft { ..draft, status: draft.status % 2 }))
  (name, other) = each(("e0", "e1"), ("e2", "e0"), ("e3", "e2"))
  event = world.event_named(parse_name(name)) else return
  _ = renamed(world, event, other) catch obstacle {
    :conflict(places) = obstacle else return
    expect places.all(place => world.status(place) is :canon)
    blamed = places.map(place => "[canon] {world.sources[place].wording}\n").join("")
    expect World.read(blamed.replace(name, other)) fails BadLine { .. }
    return
  }
}

test "whatever name is taken, the file reads back as the renamed world" (other: Text) {
  world = World.read("flood is in 1\n[canon] war after flood.\n// flood\n  flood before rain\n")
  spelling = each("", "#", "[", "[canon] ", `"`, "\u{200b}") + other + each("", " surge", `"`)
  (after, _) = rename(world, "flood", spelling) catch _ { return }
  saved = World.read(after.text())
  expect saved.sources == after.sources and saved.readings == world.readings
  expect saved.history.claims == after.history.claims and saved.events == after.events
}

test "an undo takes away the mark, the spaces and the stop that a name brought" {
  world = World.read(`"flood"in 1` + "\n" + `war after"flood"` + "\n")
  expect rename(world, "flood", "#EndSARS!").0.text()
    == "[waiting] #EndSARS! in 1\nwar after #EndSARS!\n"
}
