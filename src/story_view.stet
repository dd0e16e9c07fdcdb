// The list of stories, and the trial of the one that's selected.
import extra/term_ui as ui
import extra/tui { Style }
import ./app { App }
import ./citations
import ./claim_view
import ./claims { Status }
import ./outlook { Outlook }
import ./phrases
import ./review { Effect }
import ./steps { Step }
import ./stories { Story }
import ./styles { bad, doubtful, good, muted, strong }
import ./trial { Trial }
import ./world { World }

pub fn show(edit app: App, list_height: ui.Length) {
  listed = app.findings.stories()
  stories = listed.value
  if stories.is_empty() {
    return ui.panel("Stories", width: :fill, height: :fill, padding: (1, 0), () => {
      ui.text("No story has a claim yet. Press n to type one, or add a story to the file.")
    })
  }

  var row = app.selected_story(stories)
  ui.panel("Stories", width: :fill, height: list_height, () => {
    row = ui.list("stories", stories.size, row, index => story_row(edit app, stories[index]))
  })

  story = stories[row]
  app.selected[:stories] = story.places[0]
  ui.component("story {story.title}", () => details(edit app, story))
  if ui.is_pressed(:char('a'), help: "admit") { app.decide_story(story.title, :canon) }
  if ui.is_pressed(:char('r'), help: "reject") { app.decide_story(story.title, :rejected) }
  if ui.is_pressed(:char('l'), help: "legend") { app.decide_story(story.title, :legend) }
  if ui.is_pressed(:char('x'), help: "withdraw") { app.decide_story(story.title, :waiting) }
  if ui.is_pressed(:enter, help: "go") { app.open_story(story) }
}

fn story_row(edit app: App, story: Story) {
  ui.row(gap: 1, () => {
    match app.findings.mark(story.title) {
      :nothing_waiting => ui.label("  ")
      :passes => ui.label(" ✓", style: good)
      :unreadable => ui.label(" ?", style: doubtful)
      :clashes => ui.label(" ✗", style: bad)
    }

    ui.label(story.title, width: :fill)
    ui.label(counts(app.findings.world, story), style: muted)
  })
}

fn counts(world: World, story: Story) -> Text {
  Status.all
    .filter_map(status => {
      count = story.count(world, status)
      if count == 0 { none } else { "{count} {status.name}" }
    })
    .join(", ")
}

// An item of the details. A story may have thousands, so a problem is only explained once it's on
// the screen.
type Item =
  | heading(Text, Style)
  | rule
  | gist(place: Size)
  | problem(place: Size)
  | effect(Effect)
  | new_event(Size)
  | shut_out(position: Size)

fn details(edit app: App, story: Story) {
  trial = app.findings.trial(story.title)
  var items = trial_items(trial)
  if not trial.passed.is_empty() {
    items.extend(outlook_items(app.findings.outlook(story.title), trial.passed.size))
  }

  world = app.findings.world
  ui.panel(story.title, width: :fill, height: :fill, padding: (1, 0), () => {
    ui.scroll_list("trial", items.size, index => match items[index] {
      :heading(text, style) => ui.text(text, style: style)
      :rule => ui.separator()
      :gist(place) => gist(edit app, place)
      :problem(place) => problem(edit app, place)
      :effect(effect) => claim_view.effect_row(world, effect)
      :new_event(event) => ui.text("“{world.events[event]}”", style: muted)
      :shut_out(position) => citations.cite(world, world.places[position])
    })
  })
}

fn trial_items(trial: Trial) -> List<Item> {
  tried = trial.passed.size + trial.problems.size
  if tried == 0 { return [:heading("Nothing is waiting.", muted)] }

  waiting = tried.with_noun("waiting claim", "waiting claims")
  if trial.problems.is_empty() { return [:heading("✓ Its {waiting} can be admitted.", good)] }

  count = trial.problems.size.with_noun("problem", "problems")
  var items: List<Item> = [:heading("{count} in its {waiting} (Tab to scroll):", strong)]

  // One chain can fill the panel, so several problems are first given a row each.
  if trial.problems.size > 1 { items.extend(trial.problems.map(place => Item.gist(place))) }
  items + trial.problems.map(place => Item.problem(place))
}

fn outlook_items(outlook: Outlook, passed: Size) -> List<Item> {
  subject = "Its {passed.with_noun("passing claim", "passing claims")}"
  dates = outlook.effects.size.with_noun("date", "dates")
  var items: List<Item> = [:rule]
  if outlook.effects.is_empty() {
    items.push(:heading("{subject} would narrow no calendar date.", strong))
  } else {
    items.push(:heading("{subject} would narrow {dates}:", strong))
    items.extend(outlook.effects.map(effect => Item.effect(effect)))
  }

  if not outlook.new_events.is_empty() {
    events = outlook.new_events.size.with_noun("event", "events")
    items.push(:heading("{events} would be new to the canon:", strong))
    items.extend(outlook.new_events.map(event => Item.new_event(event)))
  }

  if outlook.shut_out.is_empty() {
    items.push(:heading("Nothing in another story would be shut out.", muted))
  } else {
    others = outlook.shut_out.size.with_noun("waiting claim", "waiting claims")
    items.push(:heading("Elsewhere, {others} would be shut out:", doubtful))
    items.extend(outlook.shut_out.map(position => Item.shut_out(position)))
  }

  items
}

fn gist(edit app: App, place: Size) {
  world = app.findings.world
  wording = world.sources[place].wording
  match world.readings[place] {
    :unreadable(_, _) => ui.label("? #{place + 1} can't be read: {wording}", style: doubtful)
    :understood(position) => {
      miss = phrases.years(app.findings.clash(position).missed_by)
      ui.label("✗ #{place + 1} misses by {miss}: {wording}", style: bad)
    }
  }
}

fn problem(edit app: App, place: Size) {
  world = app.findings.world
  ui.separator()

  // It may be a whole paragraph, so it's cut short to leave room for the reason.
  ui.column(height: :at_most(5), () => {
    ui.text("#{place + 1} {world.sources[place].wording}", style: strong)
  })

  match world.readings[place] {
    :unreadable(reason, _) => ui.text("? It can't be read: {reason}.", style: doubtful)
    :understood(position) => {
      clash = app.findings.clash(position)
      claim_view.comparison(world, world.history.claims[position], clash.allowed)
      ui.text("✗ {clash.summary(world)}:", style: bad)
      links(world, place, clash.steps)
    }
  }
}

// An item is laid out whole for every frame, so a longer chain than this scrolls by itself.
const max_unfolded_links = 200

fn links(world: World, place: Size, steps: [Step]) {
  if steps.size <= max_unfolded_links {
    for step in steps { citations.step_rows(world, step) }
    return
  }

  ui.text("(Tab again to scroll through this long chain.)", style: muted)
  ui.scroll_list(
    "links of {place}",
    steps.size,
    height: :fixed(6),
    index => citations.step_rows(world, steps[index]),
  )
}
