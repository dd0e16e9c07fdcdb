// How claims are cited, alone and in chains.
import extra/term_ui as ui
import extra/tui { Run, Style }
import ./claims { Status }
import ./clash { is_waiting, waiting_link }
import ./phrases
import ./steps { Step }
import ./styles { allowed, bad, doubtful, good, legendary, muted }
import ./world { World }

// The number, wording and story of the claim at this place.
pub fn cite(world: World, place: Size, wraps: Bool = true) {
  cite_with(world, place, Run { text: " — {world.sources[place].story}", style: muted }, wraps)
}

fn cite_with(world: World, place: Size, origin: Run, wraps: Bool = true) {
  ui.styled_text(
    [
      Run { text: "#{place + 1} ", style: muted },
      Run { text: world.sources[place].wording },
      origin,
    ],
    wraps: wraps,
    width: :fill,
  )
}

pub fn status_label(status: Status) {
  style: Style = match status {
    :waiting => muted
    :canon => good
    :legend => legendary
    :rejected => bad
  }

  ui.label(status.name, style: style, align: :right, width: :fixed(9))
}

// A claim of a chain, and what it lets us conclude.
pub fn step_rows(world: World, step: Step) {
  place = world.places[step.position]
  if is_waiting(world, step) {
    cite_with(world, place, Run { text: " {waiting_link}", style: doubtful })
  } else {
    cite(world, place)
  }

  conclusion = phrases.when(step.span, step.anchor, world.events)
  ui.text("   ↳ {world.events[step.event]}: {conclusion}", style: allowed)
}
