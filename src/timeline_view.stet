// The timeline, and the sources of the event that's selected.
import extra/term_ui as ui
import extra/tui
import ./app { App }
import ./bars { Scale }
import ./citations
import ./phrases
import ./styles { allowed, legendary, muted, strong }
import ./timeline { Entry }
import ./world { World }

pub fn show(edit app: App) {
  timeline = app.findings.timeline()
  entries = timeline.value
  if entries.is_empty() {
    return ui.panel("Timeline", width: :fill, height: :fill, padding: (1, 0), () => {
      ui.text("Events appear here once a claim about them is admitted, or recorded as a legend.")
    })
  }

  scale = Scale.of(entries.map(entry => entry.dates.span))
  var row = entries.find_where(entry => app.selected.get(:timeline) == entry.event) else 0
  ui.panel("Timeline", width: :fill, height: :fill, () => {
    row = ui.list(
      "events",
      entries.size,
      row,
      index => event_row(app.findings.world, entries[index], scale),
    )
  })

  entry = entries[row]
  app.selected[:timeline] = entry.event
  ui.component("event {entry.event}", () => sources(edit app, entry))
  if ui.is_pressed(:char('e'), help: "rename") { app.start_renaming(entry.event) }
}

fn event_row(world: World, entry: Entry, scale: Scale) {
  section = entry.section()
  (years, style) = match section {
    :dated => (phrases.dates(entry.dates.span), allowed)
    :undated => (copy section.title, muted)
    :legendary => (copy section.title, legendary)
  }

  ui.row(gap: 1, () => {
    // The column grows for years that are unusually long, as a cut-off number would mislead.
    ui.label(years, style: style, align: :right, width: :fixed(max(16, tui.display_width(years))))
    ui.label(world.events[entry.event], width: :fill)
    if section is :dated {
      bars.show(entry.dates.span, scale, style, width: :percent(33))
    }
  })
}

fn sources(edit app: App, entry: Entry) {
  reasons = app.findings.reasons(entry)
  world = app.findings.world
  ui.panel(world.events[entry.event], width: :fill, height: :fill, padding: (1, 0), () => {
    ui.scroll_list("sources", reasons.value.size, index => match reasons.value[index] {
      :heading(heading) => ui.label("{heading}:", style: strong)
      :step(step) => citations.step_rows(world, step)
      :source(position) => citations.cite(world, world.places[position])
    })
  })
}
