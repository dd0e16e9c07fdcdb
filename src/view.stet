// What the screen shows, and what each key does.
import extra/term_ui as ui
import extra/tui { Style }
import ./app { App }
import ./claim_view

// From this width on, a list and its details go side by side.
const wide_screen = 130

const reload_interval = 1s

// This runs again after every key or timer, so the state only changes inside a handler, apart from
// what the findings remember.
pub fn show(edit app: App) {
  if ui.every("reload", reload_interval) { app.reload() }

  ui.label(" Admit It to the Canon", style: Style { bold: true })
  ui.with_size((columns, _) => {
    if columns >= wide_screen {
      ui.row(height: :fill, () => claim_view.show(edit app, list_height: :fill))
    } else {
      claim_view.show(edit app, list_height: :percent(33))
    }
  })

  if ui.is_pressed(:char('u'), help: "undo") { app.undo() }
  if ui.is_pressed(:char('q'), help: "quit") { ui.quit() }
  if app.file_problem is some(problem) {
    ui.text("Nothing can be saved until the file is mended: {problem}", style: Style {
      color: :red,
    })
  }

  notice_line(edit app)
  ui.key_help()
}

// A notice stays until the next key.
fn notice_line(edit app: App) {
  ui.intercept_keys(_ => {
    app.notice = none
    false
  })

  notice = app.notice else return ui.label("")
  ui.text(notice.text, style: Style { color: if notice.is_warning { :red } else { :green } })
}
