// canon FILE [--timeline | --report TITLE]
//
// A continuity queue for the shared fictional world that's kept in FILE.
import cli
import file_changes
import io
import printf
import screen_io { ScreenIo }
import terminal
import extra/term_ui as ui
import ./app { App }
import ./stories { stories_in }
import ./story_report
import ./timeline
import ./view
import ./world { World }
import ./world_file { WorldFile }

// The file is only ever written by a save that first checks for other people's changes.
claim never uses files except [files.read, file_changes.Snapshot.replace_if_unchanged]

// Tests the timeline claims in FILE against the accepted history.
data Options {
  file: cli.File,
  timeline: Bool,  // print the timeline as Markdown, and exit
  report: Text?,   // print a report on this story for its writer, as Markdown, and exit
}

Options is cli.Cli { file as "FILE", report as "--report TITLE" }

// How long the program has to finish after a signal such as SIGTERM.
const time_to_stop = 5s

// Takes over the terminal, runs the view until it ends, and then puts the terminal back.
fn run_on_screen(edit app: App) -> ui.Ending {
  (ending, received) = terminal.full_screen(time_to_stop, screen => with ScreenIo = screen.io() {
    ui.run(edit app, (edit draft, edit provider) => with ui.View = edit provider {
      view.show(edit draft)
    })
  })

  // If a signal stopped the program, it exits by that signal once main has returned.
  if received is some(signal) { Signals.exit_with_signal(signal) }
  ending
}

fn print_timeline(world: World) -> u8 {
  io.write_stdout(timeline.markdown(world)) catch e {
    return io.report(1, "canon: can't print the timeline: {e}")
  }

  0
}

fn print_story_report(world: World, path: Path, typed: Str) -> u8 {
  titles = stories_in(world).map(story => copy story.title)
  (problem, candidates) = match story_report.matching(titles, typed) {
    [title] => {
      io.write_stdout(story_report.markdown(world, title)) catch e {
        return io.report(1, "canon: can't print the report: {e}")
      }

      return 0
    }
    [] if titles.is_empty() => return print_problem(path, "there are no stories")
    [] => ("no story's title matches. The stories are:", copy titles)
    several => ("several stories' titles match:", copy several)
  }

  print_problem(
    path,
    problem + candidates.map(title => "\n  {printf.replace_control_chars(title)}").join(""),
  )
}

// Says on standard error what went wrong with the file, and returns the exit code.
fn print_problem(path: Path, problem: Str) -> u8 {
  io.print_error("canon: {path.display()}: {problem}")
  1
}

// Gives words that were appended during a save their last chance. If they can't go in the file,
// they're printed.
fn finish_saving(file: WorldFile, path: Path) -> Bool {
  file.carry_over() catch _ {}
  words = world_file.stranded_words() catch e {
    _ = print_problem(path, "can't tell whether words were added during a save: {e.reason}")
    return false
  }

  if words.is_empty() { return true }
  _ = print_problem(
    path,
    "these words were added during a save, and couldn't be put back:\n{words}",
  )
  false
}

fn main() -> u8 {
  options = cli.read<Options>("canon") catch e { return cli.report(e) }
  if options.timeline and options.report is not none {
    return cli.report(cli.invalid("canon", "--timeline and --report can't be given together"))
  }

  path = options.file.path()
  (file, world) = WorldFile.open(path) catch e { return print_problem(path, e.message) }
  if options.timeline or options.report is not none {
    if not file.exists() { return print_problem(path, "no such file") }
    if options.report is some(title) { return print_story_report(world, path, title) }
    return print_timeline(world)
  }

  var app = App.new(file, world)
  ending = run_on_screen(edit app) catch e {
    return io.report(1, "canon: can't use the terminal: {e}")
  }

  if not finish_saving(app.file, path) { return 1 }

  match ending {
    :quit => 0
    :interrupted => 130  // as a shell reports Ctrl-C
  }
}
