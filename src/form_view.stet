// The dialog in which a claim is typed or reworded.
import extra/term_ui as ui
import ./app { App }
import ./phrases
import ./sentence { Name }
import ./styles { bad, good, muted }
import ./world { World }

const examples = """
  X in 2071 · X in the 2070s · X between 2060 and 2070
  X before Y · X no later than 2071 · X in the same year as Y
  X 20 to 30 years before Y · X at least 5 years after Y
  """

// This leaves room below the box, at 24 rows, for a warning about the file's decisions.
const max_reading_rows = 12

pub fn show(edit app: App) {
  var form = copy app.form else return
  var is_submitted = false, is_canceled = false
  title = if form.replaces is some((place, _)) { "Reword #{place + 1}" } else { "New claim" }
  ui.dialog("form", title, width: :fixed(76), () => {
    ui.autofocus(if form.starts_at_story { "story" } else { "wording" })
    if form.replaces is none {
      field(
        "Story",
        () => if ui.text_input("story", edit form.story, placeholder: "Title, by Author") {
          ui.focus("wording")
        },
      )
    }

    field("Claim", () => if ui.text_input("wording", edit form.wording, max_rows: 3) {
      is_submitted = true
    })

    ui.separator()
    ui.column(height: :at_most(max_reading_rows), () => {
      if app.notice is some(notice) and notice.is_warning {
        ui.text(notice.text, style: bad)
      } else {
        reading(app.findings.world, form.wording)
      }
    })

    ui.label("enter save  tab next field  esc cancel", style: muted)
    if ui.is_pressed(:escape) { is_canceled = true }
  })

  app.form = if is_canceled { none } else { form }
  if is_submitted { app.submit_form() }
}

fn field(title: Str, input: fn()) {
  ui.row(gap: 1, () => {
    ui.label(title, style: muted)
    input()
  })
}

// Says how the sentence is understood so far, so that a misspelled name shows up as a new event.
fn reading(world: World, wording: Str) {
  parsed = sentence.parse(wording) catch problem {
    return if problem is :no_relation {
      ui.text(examples, style: muted)
    } else {
      ui.text(problem.message(), style: bad)
    }
  }

  when = match parsed.anchor {
    some(anchor) => "{phrases.gap(parsed.gap)} {introduced(world, anchor)}"
    none => phrases.dates(parsed.gap)
  }

  ui.text("{introduced(world, parsed.event)}: {when}", style: good)
}

fn introduced(world: World, name: Name) -> Text {
  if world.is_new(name) { "“{name.text}” (a new event)" } else { "“{name.text}”" }
}
