// The list of stories, and the trial of the one that's selected.
import extra/term_ui as ui
import ./app { App }
import ./claims { Status }
import ./stories { Story }
import ./styles { bad, doubtful, good, muted }
import ./world { World }

pub fn show(edit app: App, list_height: ui.Length) {
  listed = app.findings.stories()
  stories = listed.value
  if stories.is_empty() {
    return ui.panel("Stories", width: :fill, height: :fill, padding: (1, 0), () => {
      ui.text("No story has a claim yet. Press n to type one, or add a story to the file.")
    })
  }

  var row = app.selected_story(stories)
  ui.panel("Stories", width: :fill, height: list_height, () => {
    row = ui.list("stories", stories.size, row, index => story_row(edit app, stories[index]))
  })

  story = stories[row]
  app.selected[:stories] = story.places[0]
  ui.component("story {story.title}", () => details(edit app, story))
}

fn story_row(edit app: App, story: Story) {
  ui.row(gap: 1, () => {
    match app.findings.mark(story.title) {
      :nothing_waiting => ui.label("  ")
      :passes => ui.label(" ✓", style: good)
      :unreadable => ui.label(" ?", style: doubtful)
      :clashes => ui.label(" ✗", style: bad)
    }

    ui.label(story.title, width: :fill)
    ui.label(counts(app.findings.world, story), style: muted)
  })
}

fn counts(world: World, story: Story) -> Text {
  Status.all
    .filter_map(status => {
      count = story.count(world, status)
      if count == 0 { none } else { "{count} {status.name}" }
    })
    .join(", ")
}

fn details(edit app: App, story: Story) {
  ui.panel(story.title, width: :fill, height: :fill, padding: (1, 0), () => {
    ui.text(counts(app.findings.world, story))
  })
}
