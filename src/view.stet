// What the screen shows, and what each key does.
import extra/term_ui as ui
import extra/tui { Event, Style }
import ./app { App, Screen }
import ./box_view
import ./claim_view
import ./decisions { Changes }
import ./findings { Findings }
import ./messages { Messages }
import ./story_view
import ./styles { bad, good, muted, strong }
import ./timeline_view
import ./world_file { WorldFile }

const program_name = "Admit It to the Canon"

// From this width on, a list and its details go side by side.
const wide_screen = 130

const reload_interval = 1s

// This runs again after every key or timer, so the state only changes inside a handler, apart from
// what the findings remember.
pub fn show(edit app: App) {
  // Another world only reaches the screen once it has been saved to the file, or read from it.
  claim before Findings.new(world) {
    (last WorldFile.save(_, saved) returned _ and identical(saved, world))
      or (last WorldFile.reload returned some(loaded) and identical(loaded, world))
  }

  // However a change to the file is noticed, its decisions are compared with those before.
  claim after WorldFile.reload returned some(loaded) {
    any Changes.add(_, _, later) returned _ { identical(later, loaded) }
  }

  if ui.every("reload", reload_interval) { app.reload() }

  heading(edit app)
  ui.with_size((columns, _) => {
    if columns >= wide_screen {
      ui.row(height: :fill, () => panels(edit app, is_wide: true))
    } else {
      panels(edit app, is_wide: false)
    }
  })

  if ui.is_pressed(:char('n'), help: "new") { app.start_claim() }
  if ui.is_pressed(:char('/'), help: "find") { app.start_finding() }
  if ui.is_pressed(:char('u'), help: "undo") { app.undo() }
  if ui.is_pressed(:char('q'), help: "quit") { ui.quit() }
  if app.file_problem is some(problem) {
    message(
      "Nothing can be saved until the file is mended: {problem}",
      Style { color: :red },
      max_rows: 6,
    )
  }

  ui.intercept_keys(event => before_key(edit app, event))
  footer(app.messages, is_box_open: app.box is not none)
  box_view.show(edit app)
}

fn heading(edit app: App) {
  tabs = Screen.all.map(screen => {
    count = if screen is :queue | :decided { " ({app.rows(screen).size})" } else { "" }
    " {screen.key} {screen.title}{count} "
  })

  ui.with_size(height: :fixed(1), (columns, _) => {
    // With large counts, the tabs only fit in 80 columns if the spaces between them are left out.
    has_room = program_name.size + 2 + tabs.sum(tab => tab.size + 1) <= columns
    ui.row(gap: if has_room { 1 } else { 0 }, () => {
      ui.label(if has_room { " {program_name} " } else { program_name }, style: strong)
      for index, screen in Screen.all {
        ui.row(() => {
          style = if screen == app.screen { Style { reverse: true, bold: true } } else { muted }
          ui.label(tabs[index], style: style)
          if ui.is_clicked() or ui.is_pressed(:char(screen.key)) { app.open_screen(screen) }
        })
      }
    })
  })
}

fn panels(edit app: App, is_wide: Bool) {
  match app.screen {
    :queue | :decided =>
      claim_view.show(edit app, list_height: if is_wide { :fill } else { :percent(33) })
    :timeline => timeline_view.show(edit app)
    :stories => story_view.show(edit app, list_height: if is_wide { :fill } else { :percent(36) })
  }
}

// Sees every key before any widget does. Returns whether it has used the key up.
fn before_key(edit app: App, event: Event) -> Bool {
  if app.box is none {
    if event is :key(:escape, :plain) and app.messages.dismiss_warning() { return true }
    if event is not :key(:char('x'), :plain) { app.pick.forget_loss() }
  }

  app.messages.note_key()
  false
}

fn footer(messages: Messages, is_box_open: Bool) {
  changes = messages.outside_changes
  if messages.notice is some(notice) {
    message(notice.text, if notice.is_warning { bad } else { good }, max_rows: 2)
  } else if changes.is_empty() {
    ui.label("")
  }

  if changes.is_empty() { return ui.key_help() }

  // A box has its own help, so the warning then takes the last rows, which the box doesn't cover.
  counts = "The file has changed. Decisions lost: {changes.lost}. Decisions added: {changes.added}."
  if is_box_open {
    ui.text("{counts}\nClose the box, then Esc to dismiss.", style: bad)
  } else {
    ui.text("{counts} Esc to dismiss.", style: bad)
    ui.key_help()
  }
}

// A message may quote any amount of text, so it's cut short to leave room for the world.
fn message(text: Str, style: Style, max_rows: Size) {
  ui.column(height: :at_most(max_rows), () => ui.text(text, style: style))
}
