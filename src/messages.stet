// What the editor is told below the panels, and how long each message stays.
import ./decisions { Changes }
import ./world { World }

pub data Notice { text: Text, is_warning: Bool }

pub type Messages {
  // This stays until the next key, or the next notice.
  pub readonly notice: Notice? = none,
  // What others have done to the decisions since the editor last dismissed the warning. It's kept
  // apart from the notice, so that no later message can replace it.
  pub readonly outside_changes: Changes = Changes {},
  // Whether those counts have grown since the last key.
  is_warning_fresh: Bool = false,
}

pub fn Messages.new() -> Messages { Messages {} }

pub fn Messages.tell(edit self, take text: Text) { @notice = Notice { text, is_warning: false } }

pub fn Messages.warn(edit self, take text: Text) { @notice = Notice { text, is_warning: true } }

// Says that someone else has changed the file. A fresh warning says so by itself.
pub fn Messages.note_reload(edit self, earlier: World, later: World) {
  counted = @outside_changes
  @outside_changes.add(earlier, later)
  if @outside_changes != counted { @is_warning_fresh = true }
  if @is_warning_fresh {
    @notice = none
  } else {
    @tell("The file has changed, and was read again.")
  }
}

// A key shows that the editor has seen the screen.
pub fn Messages.note_key(edit self) {
  @notice = none
  @is_warning_fresh = false
}

// Returns whether there was a warning about decisions to dismiss. Any notice stays.
pub fn Messages.dismiss_warning(edit self) -> Bool {
  if @outside_changes.is_empty() { return false }

  @outside_changes = Changes {}
  @is_warning_fresh = false
  true
}
