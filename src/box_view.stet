// The box that's open, if one is.
import extra/term_ui as ui
import ./app { App }
import ./boxes { NewClaimBox, OpenBox, RenameBox }
import ./phrases
import ./sentence { Name }
import ./styles { bad, good, muted }
import ./world { World }

const examples = """
  X in 2071 · X in the 2070s · X between 2060 and 2070
  X before Y · X no later than 2071 · X in the same year as Y
  X 20 to 30 years before Y · X at least 5 years after Y
  """

const rename_hint = "Type it as in a claim. If another event has this name, the two merge."

// These leave room below a box, at 24 rows, for a warning about the file's decisions.
const max_reading_rows = 12
const max_reason_rows = 10

pub fn show(edit app: App) {
  var box = copy app.box else return
  var is_submitted = false, is_canceled = false
  (name, title, width) = frame_of(box)
  ui.dialog(name, title, width: width, () => {
    is_submitted = contents(app, edit box)
    is_canceled = ui.is_pressed(:escape)
  })

  app.box = if is_canceled { none } else { box }
  if is_submitted { app.submit_box() }
}

fn frame_of(open_box: OpenBox) -> (Text, Text, ui.Length) {
  match open_box {
    :new_claim(_) => ("new claim", "New claim", :fixed(76))
    :rewording(box) => ("rewording", "Reword #{box.place + 1}", :fixed(76))
    :rename(box) => ("rename", "Rename “{box.name.text}”", :fixed(76))
    :find(_) => ("find", "Find", :fixed(50))
  }
}

// This and the functions for each box return whether Enter has submitted it.
fn contents(app: App, edit open_box: OpenBox) -> Bool {
  match edit open_box {
    :new_claim(box) => new_claim(app, edit box)
    :rewording(box) => claim_words(app, edit box.wording)
    :rename(box) => new_name(app, edit box)
    :find(query) => ui.text_input("query", edit query, placeholder: app.last_query)
  }
}

fn new_claim(app: App, edit box: NewClaimBox) -> Bool {
  ui.autofocus(if box.filled_story is none { "story" } else { "wording" })
  field("Story", () => {
    if ui.text_input("story", edit box.story, placeholder: "Title, by Author") {
      ui.focus("wording")
    }
  })

  claim_words(app, edit box.wording)
}

fn claim_words(app: App, edit wording: Text) -> Bool {
  var is_submitted = false
  field("Claim", () => {
    is_submitted = ui.text_input("wording", edit wording, max_rows: 3)
  })

  ui.separator()
  ui.column(height: :at_most(max_reading_rows), () => {
    if app.messages.notice is some(notice) and notice.is_warning {
      ui.text(notice.text, style: bad)
    } else {
      reading(app.findings.world, wording)
    }
  })

  ui.label("enter save  tab next field  esc cancel", style: muted)
  is_submitted
}

fn new_name(app: App, edit box: RenameBox) -> Bool {
  is_submitted = ui.text_input("name", edit box.typed)

  ui.separator()
  if app.messages.notice is some(notice) and notice.is_warning {
    ui.column(height: :at_most(max_reason_rows), () => ui.text(notice.text, style: bad))
  } else {
    ui.text(rename_hint, style: muted)
  }

  ui.label("enter rename  esc cancel", style: muted)
  is_submitted
}

fn field(title: Str, input: fn()) {
  ui.row(gap: 1, () => {
    ui.label(title, style: muted)
    input()
  })
}

// Says how the sentence is understood so far, so that a misspelled name shows up as a new event.
fn reading(world: World, wording: Str) {
  parsed = sentence.parse(wording) catch problem {
    return if problem is :no_relation {
      ui.text(examples, style: muted)
    } else {
      ui.text(problem.message(), style: bad)
    }
  }

  when = match parsed.anchor {
    some(anchor) => "{phrases.gap(parsed.gap)} {introduced(world, anchor)}"
    none => phrases.dates(parsed.gap)
  }

  ui.text("{introduced(world, parsed.event)}: {when}", style: good)
}

fn introduced(world: World, name: Name) -> Text {
  if world.is_new(name) { "“{name.text}” (a new event)" } else { "“{name.text}”" }
}
