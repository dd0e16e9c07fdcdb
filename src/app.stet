// The state of the interface, and what the editor can do to it.
part app/cursors, app/find, app/saving

import ./boxes { NewClaimBox, OpenBox, RenameBox, RewordingBox }
import ./claims { Status }
import ./decisions { Changes }
import ./findings { Findings }
import ./following { best_match, same_claim, same_event, same_story }
import ./line_breaks { on_one_line }
import ./messages { Messages }
import ./pick { Pick }
import ./renaming { Rename, first_spelling, follow_event, renamed, undone }
import ./stories { Story, are_changes_for, changes_for }
import ./texts { appearance, folded }
import ./titles { has_look_alike, title_for }
import ./world { BadLine, Obstacle, Statuses, World, can_decide, is_decided, unknown_story }
import ./world_file { WorldFile }

pub table Screen | title: Str | key: Char {
  queue          | "Queue"    | '1'
  decided        | "Decided"  | '2'
  timeline       | "Timeline" | '3'
  stories        | "Stories"  | '4'
}

// A step that can be taken back. A decision has the statuses that its claims had before it.
type Undo = decision(statuses: Frozen<Statuses>, is_on_story: Bool) | rename(Frozen<Rename>)

// Whether the step changed the claim at this place.
fn Undo.has(self, place: Size) -> Bool {
  match self {
    :decision(statuses, _) => statuses.has(place)
    :rename(rename) => rename.has(place)
  }
}

// The panel that reviews the claim at this place. Each claim that comes up gets a new panel, which
// starts scrolled to its top. Panels are counted, and not named by place, so that one with a picked
// link can stay as it is when its claim is renumbered.
pub data Details { place: Size = 0, number: Int = 0 }

pub data App {
  file: WorldFile,
  findings: Findings,
  screen: Screen = :queue,
  // For each screen, the number of a claim or an event, and not its row, so that the cursor stays
  // on it as others come and go. A story is known by one of its claims.
  selected: Map<Screen, Size> = Map(),
  pick: Pick = Pick.new(),
  details: Details = Details {},
  box: OpenBox? = none,
  last_query: Text = "",
  undos: List<Undo> = [],
  messages: Messages = Messages.new(),
  // Why the file can't be read, if it can't. The last good world stays on the screen meanwhile.
  file_problem: Text? = none,
}

pub fn App.new(take file: WorldFile, take world: World) -> App {
  App { file, findings: Findings.new(world) }
}

const nothing_waiting = "Nothing is waiting in this story."

pub fn App.decide(edit self, place: Size, status: Status) {
  if status == @findings.world.status(place) { return }
  if @take_step(Map.of_pairs([(place, status)]), is_on_story: false) {
    @messages.tell("#{place + 1} {outcome(status)}.")
  }
}

// Decides all of a story's waiting claims, or with :waiting, withdraws all its decided ones.
pub fn App.decide_story(edit self, title: Str, status: Status) {
  claim before App.set_statuses(_, statuses) {
    are_changes_for(statuses, old @findings.world.value, title, status)
  }

  changes = changes_for(@findings.world, title, status)
  if changes.is_empty() {
    return @messages.warn(
      if status is :waiting { "Nothing is decided in this story." } else { nothing_waiting }
    )
  }

  if @take_step(changes, is_on_story: true) {
    @messages.tell("{changes.size.with_noun("claim", "claims")} {story_outcome(status)}.")
  }
}

// Makes a change that one undo takes back. Returns whether it was made.
fn App.take_step(edit self, statuses: Statuses, is_on_story: Bool) -> Bool {
  before = Map.of(statuses.keys(), place => (place, @findings.world.status(place)))
  if not @set_statuses(statuses) { return false }

  @undos.push(:decision(Frozen.of(before), is_on_story))
  true
}

pub fn App.undo(edit self) {
  last = copy @undos.last() else return @messages.warn("There's no decision to undo.")
  match last {
    :decision(statuses, is_on_story) => @undo_decision(statuses, is_on_story)
    :rename(rename) => @undo_rename(rename)
  }
}

fn App.undo_decision(edit self, statuses: Statuses, is_on_story: Bool) {
  changed = statuses.count((place, status) => @findings.world.status(place) != status)
  if not @set_statuses(statuses) { return }

  _ = @undos.pop()
  first = statuses.keys()[0]
  if is_on_story {
    @open_screen(:stories)
    @move_cursor(first)
    @messages.tell("Undone: {changed.with_noun("claim", "claims")} changed back.")
  } else {
    @go_to(first)
    @messages.tell("Undone: #{first + 1} {outcome(@findings.world.status(first))}.")
  }
}

fn App.undo_rename(edit self, rename: Rename) {
  // The whole undo goes in one save, and is worked out from the world that the editor saw.
  claim App.commit.calls.size <= 1
  claim before App.commit(_, saved) {
    last undone(from, _) returned later
      and identical(from, old @findings.world.value)
      and identical(saved, later)
  }

  earlier = @findings.world
  world = undone(earlier, rename) catch obstacle {
    return @messages.warn(explanation(earlier, obstacle))
  }

  if not @commit(world) { return }

  _ = @undos.pop()
  if @pick.state is :link(place, _) { @move_pick(place) }
  if @selected.get(:timeline) is some(event) {
    @selected[:timeline] = follow_event(@findings.world, earlier, event, rename) else event
  }

  @messages.tell("Undone: {rename.size.with_noun("claim", "claims")} changed back to the old name.")
}

// Acts on what's been typed. If that can't be done, the box stays open, so that none of it is lost.
pub fn App.submit_box(edit self) {
  open_box = copy @box else return
  match open_box {
    :new_claim(box) => @submit_claim(box)
    :rewording(box) => @submit_rewording(box)
    :rename(box) => @submit_rename(box)
    :find(query) => @submit_query(query)
  }
}

pub fn App.start_claim(edit self) {
  title = @story_to_fill_in()
  filled_story: Text? = if title == unknown_story { none } else { title }
  @box = :new_claim(NewClaimBox { filled_story, story: filled_story else "" })
}

// This is the file's last story, unless the cursor is on one that's hard to name by typing, since
// another's title looks the same.
fn App.story_to_fill_in(self) -> Text {
  world = @findings.world
  selected = if @screen is :stories { @selected.get(:stories) } else { @selected_claim() }
  if selected is some(place)
      and world.sources.get(place) is some(source)
      and has_look_alike(world, source.story) {
    source.story
  } else {
    world.last_story
  }
}

fn App.submit_claim(edit self, box: NewClaimBox) {
  if appearance(box.story).is_empty() {
    return @messages.warn("Say which story the claim is from.")
  }

  world = @findings.world
  title = if box.story == box.filled_story { box.story } else { title_for(world, box.story) }
  changed = world.with_new_claim(title, box.wording) catch bad {
    return @messages.warn(unreadable(bad))
  }

  @save_typed(changed, world.sources.size)
}

pub fn App.start_rewording(edit self, place: Size) {
  original = @findings.world.sources[place]
  @box = :rewording(RewordingBox { place, original, wording: original.wording })
}

fn App.submit_rewording(edit self, box: RewordingBox) {
  if appearance(box.wording) == appearance(box.original.wording) {
    @box = none
    return
  }

  world = @findings.world
  if world.sources.get(box.place) != box.original or world.status(box.place) is not :waiting {
    return @messages.warn("That claim has changed in the file since you began.")
  }

  changed = world.with_rewording(box.place, box.wording) catch bad {
    return @messages.warn(unreadable(bad))
  }

  @save_typed(changed, box.place)
}

fn unreadable(bad: BadLine) -> Text { "That can't be read: {bad.reason}." }

// Saves a world in which the claim at this place has just been typed, and brings that claim up.
fn App.save_typed(edit self, take world: World, place: Size) {
  earlier = @findings.world
  if not @commit(world) { return }
  @follow_cursors(earlier)

  // An undo mustn't restore a decision that was made about other words, or overwrite these.
  @undos.retain(undo => not undo.has(place))
  @box = none
  @go_to(place)
}

pub fn App.start_renaming(edit self, event: Size) {
  (name, original) = first_spelling(@findings.world, event)
  @box = :rename(RenameBox { name, original, typed: original })
}

fn App.submit_rename(edit self, box: RenameBox) {
  // The whole rename goes in one save, and is worked out from the world that the editor saw.
  claim App.commit.calls.size <= 1
  claim before App.commit(_, saved) {
    last renamed(from, _, _) returned (later, _)
      and identical(from, old @findings.world.value)
      and identical(saved, later)
  }

  shown = appearance(box.typed)
  if shown.is_empty() or shown == appearance(box.original) {
    @box = none
    return
  }

  earlier = @findings.world
  event = earlier.event_named(box.name)
    else return @messages.warn("The file has changed, and no claim names this event any more.")
  (world, rename) = renamed(earlier, event, box.typed) catch obstacle {
    return @messages.warn(explanation(earlier, obstacle))
  }

  // Someone else may have given it this very spelling since the box opened.
  if not rename.is_empty() {
    if not @commit(world) { return }
    @undos.push(:rename(Frozen.of(rename)))
  }

  @box = none
  @selected[:timeline] = follow_event(@findings.world, earlier, event, rename) else event
  are_merged = @findings.world.events.size < earlier.events.size
  ending = if are_merged { ", and the two events are now one" } else { "" }
  @messages.tell("Renamed: {rename.size.with_noun("claim", "claims")} changed{ending}.")
}

// A conflict's numbers all come first, as there may not be room for all its claims' words.
fn explanation(world: World, obstacle: Obstacle) -> Text {
  "Nothing was changed: " + match obstacle {
    :misread(place, :same_event) => "#{place + 1} names both events, and would date one by itself."
    :misread(place, problem) => "#{place + 1} couldn't then be read: {problem.message()}."
    :conflict(places) => {
      numbers = places.map(place => "#{place + 1}").join(", ")
      cited = places.map(place => "\n#{place + 1} {world.sources[place].wording}").join("")
      "making two events one would contradict the canon. "
        + "These {places.size} claims couldn't all be true: {numbers}.{cited}"
    }
  }
}

table outcome(status: Status) -> Str {
  :waiting  => "is back in the queue"
  :canon    => "is in the canon"
  :legend   => "is a legend"
  :rejected => "is rejected"
}

table story_outcome(status: Status) -> Str {
  :waiting  => "returned to the queue"
  :canon    => "admitted to the canon"
  :legend   => "recorded as legend"
  :rejected => "rejected"
}

// Gives all of these claims their statuses, or none of them. Returns whether it was done. If it
// wasn't, the editor is told why.
fn App.set_statuses(edit self, statuses: Statuses) -> Bool {
  // What's saved and shown is the world that the editor saw, with just those statuses changed.
  claim if result {
    last WorldFile.save(_, saved) returned _
      and identical(saved, @findings.world.value)
      and is_decided(saved, old @findings.world.value, statuses)
  }

  // All that's turned away is admissions that can't be true, and an admission or a legend that
  // can't be read. Anything else is done if it can be saved.
  claim result == (WorldFile.save returned _)
  claim if WorldFile.save never called { not can_decide(old @findings.world.value, statuses) }

  world = @findings.world.with_statuses(statuses) catch refused {
    number = "#{refused.place + 1}"
    @messages.warn(match refused.refusal {
      :unreadable(reason) => "{number} can't be read: {reason}."
      :contradicted if statuses.size == 1 =>
        "{number} contradicts the canon, so it can't be admitted."
      :contradicted =>
        "Nothing was changed: {number} can't be true with the rest of its story and the canon."
    })

    return false
  }

  @commit(world)
}
