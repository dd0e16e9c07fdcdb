// The dialog in which an event is renamed.
import extra/term_ui as ui
import ./app { App }
import ./styles { bad, muted }

const hint = "Type it as in a claim. If another event has this name, the two merge."

// This leaves room below the box, at 24 rows, for a warning about the file's decisions.
const max_reason_rows = 10

pub fn show(edit app: App) {
  var box = copy app.rename_box else return
  var is_submitted = false, is_canceled = false
  ui.dialog("rename", "Rename “{box.name.text}”", width: :fixed(76), () => {
    if ui.text_input("name", edit box.typed) { is_submitted = true }

    ui.separator()
    if app.notice is some(notice) and notice.is_warning {
      ui.column(height: :at_most(max_reason_rows), () => ui.text(notice.text, style: bad))
    } else {
      ui.text(hint, style: muted)
    }

    ui.label("enter rename  esc cancel", style: muted)
    if ui.is_pressed(:escape) { is_canceled = true }
  })

  app.rename_box = if is_canceled { none } else { box }
  if is_submitted { app.submit_rename() }
}
