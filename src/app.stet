// The state of the interface, and what the editor can do to it.
import ./findings { Findings }
import ./world { World }
import ./world_file { WorldFile }

pub data App {
  file: WorldFile,
  findings: Findings,
  // A claim's position in the history, and not its row, so that the cursor stays on it as others
  // come and go.
  selected: Size = 0,
}

pub fn App.new(take file: WorldFile, take world: World) -> App {
  App { file, findings: Findings.new(world) }
}

// The positions of the claims that are waiting.
pub fn App.rows(self) -> List<Size> {
  var rows = List<Size>()
  for at, entry in @findings.world.history.claims {
    if entry.status is :waiting { rows.push(at) }
  }

  rows
}

// The row of the selected claim. If that has left the list, it's the next one's, or else the last.
pub fn App.selected_row(self, rows: [Size]) -> Size {
  rows.find_where(at => at >= @selected) else max(rows.size - 1, 0)
}
