// How claims are cited, alone and in chains.
import extra/term_ui as ui
import extra/tui { Run, Style }
import ./app { App }
import ./claims { Status }
import ./clash { is_waiting, waiting_link }
import ./phrases
import ./steps { Step }
import ./styles { allowed, bad, doubtful, good, legendary, muted }
import ./world { World }

// The number, wording and story of the claim at this place.
pub fn cite(world: World, place: Size, wraps: Bool = true) {
  cite_with(world, place, Run { text: " — {world.sources[place].story}", style: muted }, wraps)
}

fn cite_with(world: World, place: Size, origin: Run, wraps: Bool = true) {
  ui.styled_text(
    [
      Run { text: "#{place + 1} ", style: muted },
      Run { text: world.sources[place].wording },
      origin,
    ],
    wraps: wraps,
    width: :fill,
  )
}

pub fn status_label(status: Status) {
  style: Style = match status {
    :waiting => muted
    :canon => good
    :legend => legendary
    :rejected => bad
  }

  ui.label(status.name, style: style, align: :right, width: :fixed(9))
}

// The links of an explanation. The editor can move in among them, and retract one.
pub fn chain(edit app: App, steps: [Step]) {
  world = app.findings.world
  var row = if app.pick is :link(_, picked) { picked } else { 0 }
  row = ui.list("chain", steps.size, row, index => step_rows(world, steps[index]))
  place = world.places[steps[row].position]
  if ui.has_focus("chain") { app.pick = :link(place, row) }
  if ui.is_pressed(:char('x'), help: "retract this claim") { app.decide(place, :waiting) }
}

// A claim of a chain, and what it lets us conclude.
pub fn step_rows(world: World, step: Step) {
  place = world.places[step.position]
  if is_waiting(world, step) {
    cite_with(world, place, Run { text: " {waiting_link}", style: doubtful })
  } else {
    cite(world, place)
  }

  conclusion = phrases.when(step.span, step.anchor, world.events)
  ui.text("   ↳ {world.events[step.event]}: {conclusion}", style: allowed)
}
