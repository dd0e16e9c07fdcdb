// The state of the interface. Each part has one kind of thing that the editor can do to it.
part app/cursors, app/deciding, app/find, app/renames, app/saving, app/typing, app/undo

import ./boxes { NewClaimBox, OpenBox, RenameBox, RewordingBox }
import ./claims { Status }
import ./decisions { Changes }
import ./findings { Findings }
import ./following { best_match, same_claim, same_event, same_story }
import ./line_breaks { on_one_line }
import ./messages { Messages }
import ./pick { Pick }
import ./renaming { Rename, first_spelling, follow_event, renamed, undone }
import ./stories { Story, are_changes_for, changes_for }
import ./texts { appearance, folded }
import ./titles { has_look_alike, title_for }
import ./world { BadLine, Obstacle, Statuses, World, can_decide, is_decided, unknown_story }
import ./world_file { WorldFile }

pub table Screen | title: Str | key: Char {
  queue          | "Queue"    | '1'
  decided        | "Decided"  | '2'
  timeline       | "Timeline" | '3'
  stories        | "Stories"  | '4'
}

// The panel that reviews the claim at this place. Each claim that comes up gets a new panel, which
// starts scrolled to its top. Panels are counted, and not named by place, so that one with a picked
// link can stay as it is when its claim is renumbered.
pub data Details { place: Size = 0, number: Int = 0 }

pub data App {
  file: WorldFile,
  findings: Findings,
  screen: Screen = :queue,
  // For each screen, the number of a claim or an event, and not its row, so that the cursor stays
  // on it as others come and go. A story is known by one of its claims.
  selected: Map<Screen, Size> = Map(),
  pick: Pick = Pick.new(),
  details: Details = Details {},
  box: OpenBox? = none,
  last_query: Text = "",
  undos: List<Undo> = [],
  messages: Messages = Messages.new(),
  // Why the file can't be read, if it can't. The last good world stays on the screen meanwhile.
  file_problem: Text? = none,
}

pub fn App.new(take file: WorldFile, take world: World) -> App {
  App { file, findings: Findings.new(world) }
}

// Acts on what's been typed. If that can't be done, the box stays open, so that none of it is lost.
pub fn App.submit_box(edit self) {
  open_box = copy @box else return
  match open_box {
    :new_claim(box) => @submit_claim(box)
    :rewording(box) => @submit_rewording(box)
    :rename(box) => @submit_rename(box)
    :find(query) => @submit_query(query)
  }
}
