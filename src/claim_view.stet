// The list of claims, and the review of the one that's selected.
import extra/term_ui as ui
import extra/tui { Run, Style }
import ./app { App }
import ./bars { Scale }
import ./claims { Claim, Span }
import ./phrases
import ./review { Effect, Step }
import ./world { World }

const muted = Style { dim: true }
const strong = Style { bold: true }
const good = Style { color: :green }
const bad = Style { color: :red }
const claimed = Style { color: :yellow }
const allowed = Style { color: :cyan }

pub fn show(edit app: App, list_height: ui.Length) {
  rows = app.rows()
  if rows.is_empty() {
    return ui.panel("Queue", width: :fill, height: :fill, padding: (1, 0), () => {
      ui.text("No claims are waiting.")
    })
  }

  var row = app.selected_row(rows)
  ui.panel("Queue", width: :fill, height: list_height, () => {
    row = ui.list("claims", rows.size, row, index => claim_row(edit app, rows[index]))
  })

  app.selected = rows[row]
  ui.component("claim {rows[row]}", () => details(edit app, rows[row]))
  decision_keys(edit app, rows[row])
}

fn decision_keys(edit app: App, at: Size) {
  if ui.is_pressed(:char('a'), help: "admit") { app.decide(at, :canon) }
  if ui.is_pressed(:char('r'), help: "reject") { app.decide(at, :rejected) }
  if ui.is_pressed(:char('l'), help: "legend") { app.decide(at, :legend) }
}

fn claim_row(edit app: App, at: Size) {
  is_contradicted = app.findings.is_contradicted(at)
  ui.row(gap: 1, () => {
    ui.label(
      if is_contradicted { " ✗" } else { " ✓" },
      style: if is_contradicted { bad } else { good },
      width: :fixed(2),
    )
    cite(app.findings.world, at, wraps: false)
  })
}

// A claim's number, wording and story.
fn cite(world: World, at: Size, wraps: Bool = true) {
  source = world.sources[at]
  ui.styled_text(
    [
      Run { text: "#{at + 1} ", style: muted },
      Run { text: source.wording },
      Run { text: " — {source.story}", style: muted },
    ],
    wraps: wraps,
    width: :fill,
  )
}

fn details(edit app: App, at: Size) {
  review = app.findings.review(at)
  world = app.findings.world
  entry = world.history.claims[at]
  title = "#{at + 1} · {world.sources[at].story}"
  ui.panel(title, width: :fill, height: :fill, padding: (1, 0), () => {
    ui.text(world.sources[at].wording, style: strong)
    comparison(world, entry, review.allowed)
    ui.separator()
    match review.verdict {
      :follows => ui.text("✓ The rest of the canon already says as much.", style: good)
      :fits(effects) => effect_list(world, effects)
      :contradicts(steps, missed_by) => {
        ui.text("✗ It misses the canon by {phrases.years(missed_by)}, because of:", style: bad)
        chain(world, steps)
      }
    }
  })
}

// The range that's claimed, above the one that's allowed.
fn comparison(world: World, entry: Claim, range: Span) {
  scale = Scale.of([entry.gap, range])
  for (title, span, style) in [("Claimed", entry.gap, claimed), ("Allowed", range, allowed)] {
    ui.row(gap: 1, () => {
      ui.label(title, style: style, width: :fixed(7))
      bars.show(span, scale, style, width: :fixed(16))
      ui.text(phrases.when(span, entry.anchor, world.events), width: :fill)
    })
  }
}

fn effect_list(world: World, effects: [Effect]) {
  if effects.is_empty() {
    return ui.text("✓ It fits the canon, and narrows no calendar date.", style: good)
  }

  ui.text(
    "✓ It fits the canon, and narrows {effects.size.with_noun("date", "dates")}:",
    style: good,
  )
  ui.scroll_list("effects", effects.size, index => {
    effect = effects[index]
    ui.styled_text([
      Run { text: "{world.events[effect.event]}: " },
      Run { text: "{phrases.dates(effect.without)} → ", style: muted },
      Run { text: phrases.dates(effect.within), style: claimed },
    ])
  })
}

fn chain(world: World, steps: [Step]) {
  ui.scroll_list("chain", steps.size, index => step_rows(world, steps[index]))
}

// A claim of a chain, and what it lets us conclude.
fn step_rows(world: World, step: Step) {
  cite(world, step.at)
  conclusion = phrases.when(step.span, step.anchor, world.events)
  ui.text("   ↳ {world.events[step.event]}: {conclusion}", style: allowed)
}
