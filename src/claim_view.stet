// The list of claims, and the review of the one that's selected.
import extra/term_ui as ui
import extra/tui { Run }
import ./app { App, Details }
import ./bars { Scale }
import ./citations
import ./claims { Claim, Span, calendar }
import ./phrases
import ./review { Effect }
import ./steps { Step }
import ./styles { allowed, bad, claimed, doubtful, good, muted, strong }
import ./world { World }

pub fn show(edit app: App, list_height: ui.Length) {
  rows = app.rows(app.screen)
  if rows.is_empty() or ui.has_focus("claims") { app.pick.release() }
  if app.pick.state is :lost(loss) and ui.is_pressed(:char('x')) {
    app.messages.warn("Nothing was retracted: the claim that you picked {loss.reason}.")
  }

  if rows.is_empty() {
    return ui.panel(app.screen.title, width: :fill, height: :fill, padding: (1, 0), () => {
      ui.text(
        if app.screen is :queue {
          "No claims are waiting. Press n to type one, or add a story to the file."
        } else {
          "Nothing is decided yet."
        }
      )
    })
  }

  selected = app.selected_row(rows)
  var row = selected
  ui.panel(app.screen.title, width: :fill, height: list_height, () => {
    row = ui.list("claims", rows.size, row, index => claim_row(edit app, rows[index]))
  })

  place = rows[row]
  app.selected[app.screen] = place
  if row != selected { app.pick.forget_loss() }
  if place != app.details.place {
    app.details = Details { place, number: app.details.number + 1 }
  }

  ui.component("details {app.details.number}", () => details(edit app, place))

  // In a chain, these keys would seem to be about the highlighted link.
  if not ui.has_focus("chain") { decision_keys(edit app, place) }
}

fn decision_keys(edit app: App, place: Size) {
  if ui.is_pressed(:char('a'), help: "admit") { app.decide(place, :canon) }
  if ui.is_pressed(:char('r'), help: "reject") { app.decide(place, :rejected) }
  if ui.is_pressed(:char('l'), help: "legend") { app.decide(place, :legend) }
  if app.screen is :queue and ui.is_pressed(:char('e'), help: "reword") {
    app.start_rewording(place)
  }

  if app.screen is :decided and ui.is_pressed(:char('x'), help: "retract") {
    app.decide(place, :waiting)
  }
}

fn claim_row(edit app: App, place: Size) {
  status = app.findings.world.status(place)
  ui.row(gap: 1, () => {
    if status is not :waiting {
      citations.status_label(status)
    } else {
      match app.findings.world.readings[place] {
        :unreadable(_, _) => ui.label(" ?", style: doubtful)
        :understood(position) => if app.findings.is_contradicted(position) {
          ui.label(" ✗", style: bad)
        } else {
          ui.label(" ✓", style: good)
        }
      }
    }

    citations.cite(app.findings.world, place, wraps: false)
  })
}

fn details(edit app: App, place: Size) {
  world = app.findings.world
  title = "#{place + 1} · {world.sources[place].story}"
  ui.panel(title, width: :fill, height: :fill, padding: (1, 0), () => {
    wording = world.sources[place].wording
    match world.readings[place] {
      :understood(position) => {
        ui.text(wording, style: strong)
        findings_on(edit app, position)
      }
      :unreadable(reason, _) => {
        // It may be a whole paragraph, so it's cut short to leave room for the reason.
        ui.column(height: :at_most(5), () => ui.text(wording, style: strong))
        ui.separator()
        ui.text("? It can't be read: {reason}.", style: doubtful)
      }
    }
  })
}

fn findings_on(edit app: App, position: Size) {
  review = app.findings.review(position)
  world = app.findings.world
  comparison(world, world.history.claims[position], review.allowed)
  new_events(world, position)
  ui.separator()
  match review.verdict {
    :follows => ui.text("✓ The rest of the canon already says as much.", style: good)
    :fits(effects) => effect_list(world, effects)
    :contradicts(clash) => {
      ui.text("✗ {clash.summary(world)} (Tab to pick one):", style: bad)
      chain(edit app, clash.steps)
    }
  }
}

// The links of an explanation. The editor can move in among them, and retract one.
fn chain(edit app: App, steps: [Step]) {
  world = app.findings.world
  var row = if app.pick.state is :link(_, picked) { picked } else { 0 }
  row = ui.list("chain", steps.size, row, index => citations.step_rows(world, steps[index]))
  place = world.places[steps[row].position]
  if ui.has_focus("chain") {
    if app.pick.must_leave_chain { ui.focus("claims") } else { app.pick.choose(place, row) }
  }

  if ui.is_pressed(:char('x'), help: "retract this claim") { app.decide(place, :waiting) }
}

// The range that's claimed, above the one that's allowed.
pub fn comparison(world: World, entry: Claim, range: Span) {
  scale = Scale.of([entry.gap, range])
  for (title, span, style) in [("Claimed", entry.gap, claimed), ("Allowed", range, allowed)] {
    ui.row(gap: 1, () => {
      ui.label(title, style: style, width: :fixed(7))
      bars.show(span, scale, style, width: :fixed(16))
      ui.text(phrases.when(span, entry.anchor, world.events), width: :fill)
    })
  }
}

// A misspelled name makes a new event, which would fit any canon, so the editor is told of those.
fn new_events(world: World, position: Size) {
  entry = world.history.claims[position]
  for event in [entry.event, entry.anchor] {
    if event != calendar and world.history.is_new(event, besides: position) {
      ui.text("New event: nothing else in the canon names “{world.events[event]}”.", style: muted)
    }
  }
}

fn effect_list(world: World, effects: [Effect]) {
  if effects.is_empty() {
    return ui.text("✓ It fits the canon, and narrows no calendar date.", style: good)
  }

  ui.text(
    "✓ It fits the canon, and narrows {effects.size.with_noun("date", "dates")}:",
    style: good,
  )
  ui.scroll_list("effects", effects.size, index => effect_row(world, effects[index]))
}

pub fn effect_row(world: World, effect: Effect) {
  ui.styled_text([
    Run { text: "{world.events[effect.event]}: " },
    Run { text: "{phrases.dates(effect.without)} → ", style: muted },
    Run { text: phrases.dates(effect.within), style: claimed },
  ])
}
