// These tests run whole copies of the program on one simulated machine.
import file_details
import sim
import extra/tui
import server/scenarios {
  CommandResult, HostProcess, becomes_true, main_host, power_loss, read_file, run_command,
  start_command, wait, write_file,
}
import ./keys { ctrl_u, down }
import ./main
import ./samples { breaks, lagos, rain, sun_and_sunrise }

const rivals = "# Rivals\nthe flood in 2071\nthe flood in 2080\n"

fn shows(editor: HostProcess, text: Str) -> Bool {
  var pane = tui.Pane.new(80, 24, 0)
  _ = pane.push(editor.terminal_output().bytes)
  pane.frame(0).text().contains(text)
}

fn open_editor() -> HostProcess {
  editor = start_command("world.txt", has_terminal: true)
  expect becomes_true(1s, () => shows(editor, "Claimed"))
  editor
}

test "a file that doesn't exist is only created once there's a claim to save" with scenarios {
  scenarios.run(main.main, autostart: false, () => {
    first = start_command("world.txt", has_terminal: true)
    expect becomes_true(1s, () => shows(first, "No claims are waiting."))
    first.type_text("2")
    expect becomes_true(1s, () => shows(first, "Nothing is decided yet."))
    first.type_text("3")
    wait(500ms)
    expect shows(first, "Events appear here once a claim about them is admitted, or recorded as a")
    expect shows(first, "│ legend.")
    first.type_text("eq")
    expect first.wait_for_exit(5s) == 0 and read_file("world.txt") is none

    second = start_command("world.txt", has_terminal: true)
    expect becomes_true(1s, () => shows(second, "No claims are waiting."))
    second.type_text("nRain\rThe flood is in 2071\r")
    wait(500ms)
    expect read_file("world.txt") == "# Rain\n[waiting] The flood is in 2071\n"
  })
}

test "of two editors who admit rival claims at once, just one succeeds" with scenarios {
  scenarios.run(main.main, autostart: false, () => {
    write_file("world.txt", rivals)
    first = open_editor()
    second = open_editor()
    first.type_text("a")
    second.type_text("{down}a")
    wait(500ms)

    (winner, loser, year) = if shows(first, "is in the canon") {
      (first, second, 2071)
    } else {
      (second, first, 2080)
    }

    expect shows(winner, "is in the canon") and shows(loser, "That wasn't done")
    expect shows(loser, "Decisions lost: 0. Decisions added: 1.") and not shows(winner, "Decisions")
    expect shows(loser, "It misses the canon by 9 years")
    expect read_file("world.txt")
      == rivals.replace("the flood in {year}", "[canon] the flood in {year}")
  })
}

test "whatever fails, the file stays whole, and a decision that was shown is kept" with scenarios {
  scenarios.run(main.main, autostart: false, () => {
    write_file("world.txt", rivals)
    editor = open_editor()
    simulate(() => {
      editor.type_text("a")
      wait(500ms)
    })

    was_shown = shows(editor, "is in the canon")
    power_loss()
    admitted = rivals.replace("the flood in 2071", "[canon] the flood in 2071")
    expect read_file("world.txt") == admitted
      or (read_file("world.txt") == rivals and not was_shown)
  })
}

const pair = "# Pair\nthe war in 2080\nthe peace after the war\n"

test "whatever fails, a story is admitted whole or not at all" with scenarios {
  scenarios.run(main.main, autostart: false, () => {
    write_file("world.txt", pair)
    editor = open_editor()
    simulate(() => {
      editor.type_text("4a")
      wait(500ms)
    })

    was_shown = shows(editor, "2 claims admitted")
    power_loss()
    expect read_file("world.txt") == pair.replace("\nthe", "\n[canon] the")
      or (read_file("world.txt") == pair and not was_shown)
  })
}

test "of two editors who decide one story at once, just one succeeds, and wholly" with scenarios {
  scenarios.run(main.main, autostart: false, () => {
    write_file("world.txt", pair)
    first = open_editor()
    second = open_editor()
    first.type_text("4a")
    second.type_text("4r")
    wait(500ms)

    (loser, mark) = if shows(first, "2 claims admitted") {
      (second, "canon")
    } else {
      (first, "rejected")
    }

    expect shows(loser, "That wasn't done") and shows(loser, "Decisions added: 2.")
    expect read_file("world.txt") == pair.replace("\nthe", "\n[{mark}] the")
  })
}

const floods = "[canon] flood in 2071\n[legend] war after flood\npeace after flood\n"

test "whatever fails, a rename or its undo is in the file whole or not at all" with scenarios {
  scenarios.run(main.main, autostart: false, () => {
    write_file("world.txt", floods)
    editor = open_editor()
    surges = floods.replace("flood", "surge")
    editor.type_text("3e{ctrl_u}surge")
    is_undo = each(false, true)
    if is_undo { editor.type_text("\r") }
    wait(500ms)
    (before, after) = if is_undo { (copy surges, copy floods) } else { (copy floods, copy surges) }
    expect read_file("world.txt") == before

    simulate(() => {
      editor.type_text(if is_undo { "u" } else { "\r" })
      wait(500ms)
    })

    was_shown = shows(editor, if is_undo { "Undone" } else { "Renamed" })
    power_loss()
    expect read_file("world.txt") == after or (read_file("world.txt") == before and not was_shown)
  })
}

test "of two editors who rename one event at once, just one succeeds, and wholly" with scenarios {
  scenarios.run(main.main, autostart: false, () => {
    write_file("world.txt", floods)
    first = open_editor()
    second = open_editor()
    first.type_text("3e{ctrl_u}surge\r")
    second.type_text("3e{ctrl_u}deluge\r")
    wait(500ms)

    (winner, loser, name) = if shows(first, "3 claims changed") {
      (first, second, "surge")
    } else {
      (second, first, "deluge")
    }

    expect shows(winner, "3 claims changed") and not shows(winner, "Decisions")
    expect shows(loser, "That wasn't done") and shows(loser, "Decisions lost: 2.")
    expect read_file("world.txt") == floods.replace("flood", name)
  })
}

fn append(text: Str) {
  main_host()
    .run_function(() => file_details.append("world.txt", text, 0o644) catch e { panic("{e}") })
}

test "a story that's appended at any point of a save is kept, in order" with scenarios {
  scenarios.run(main.main, autostart: false, () => {
    write_file("world.txt", rivals)
    editor = open_editor()
    operation = each(1..=40)
    (_, appended) = sim.pause_at_file_operation(
      operation,
      1m,
      () => {
        editor.type_text("a")
        wait(500ms)
      },
      _ => append("# Late\n"),
    )

    // So no operation was left out.
    if operation == 40 { expect appended is none }
    if appended is none { append("# Late\n") }

    was_shown = shows(editor, "is in the canon")
    expect was_shown or shows(editor, "That wasn't done")
    append("the war in 2090\n")
    editor.type_text("q")
    expect editor.wait_for_exit(5s) == 0
    mark = if was_shown { "[canon] " } else { "" }
    expect read_file("world.txt")
      == "# Rivals\n{mark}the flood in 2071\nthe flood in 2080\n# Late\nthe war in 2090\n"
  })
}

test "--timeline leaves out a sentence that can't be read, but counts it" with scenarios {
  scenarios.run(main.main, autostart: false, () => {
    write_file(
      "world.txt",
      """
        # Sun
        [canon] The flood is in 2071
        The war is over in 2080
        Adaeze is probably born in 2050
        [canon] Tunde is born after the flood
        """,
    )
    expect run_command("world.txt --timeline") == CommandResult {
      stdout: """
        # Timeline

        ## Dated

        - **2071: The flood**
          - Claim 1: The flood is in 2071 — *Sun* (sets the date)
          - Claim 4: Tunde is born after the flood — *Sun*
        - **2072 or later: Tunde is born**
          - Claim 4: Tunde is born after the flood — *Sun* (sets the earliest year)

        """,
    }
  })
}

test "--timeline prints the timeline, with no terminal" with scenarios {
  scenarios.run(main.main, autostart: false, () => {
    expect run_command("world.txt --timeline")
      == CommandResult { exit_code: 1, stderr: "canon: world.txt: no such file\n" }

    write_file("world.txt", "# Rain\n[canon] the flood in 2071")
    expect run_command("world.txt --timeline") == CommandResult {
      stdout: """
        # Timeline

        ## Dated

        - **2071: the flood**
          - Claim 1: the flood in 2071 — *Rain* (sets the date)

        """,
    }
  })
}

test "--report prints one story's report, and leaves the file alone" with scenarios {
  scenarios.run(main.main, autostart: false, () => {
    expect run_command("world.txt --report Sun")
      == CommandResult { exit_code: 1, stderr: "canon: world.txt: no such file\n" }
    expect read_file("world.txt") is none

    write_file("world.txt", sun_and_sunrise + lagos)
    for (typed, start) in [
      ("Sun", "# Sun\n\n**Verdict:** ?"),
      ("RISE", "# Sunrise\n\n**Verdict:** ✓"),
      ("salt", "# Salt and Signal, by Ibrahim Lawal\n\n**Verdict:** ✗"),
      ("makoko", "# Makoko Rising, by Tunde Bakare\n\n**Verdict:** Every claim has been decided."),
    ] {
      ran = run_command("world.txt --report {typed}")
      expect ran.exit_code == 0 and ran.stderr == "" and ran.stdout.starts_with(start)
    }

    expect read_file("world.txt") == sun_and_sunrise + lagos
  })
}

test "--report lists the candidates if no title matches, or several do" with scenarios {
  scenarios.run(main.main, autostart: false, () => {
    write_file("world.txt", sun_and_sunrise + "# Rain\nrain in 1\n# Moon\n")
    expect run_command("world.txt --report su") == CommandResult {
      exit_code: 1,
      stderr: "canon: world.txt: several stories' titles match:\n  Sun\n  Sunrise\n",
    }

    expect run_command("world.txt --report moon") == CommandResult {
      exit_code: 1,
      stderr: "canon: world.txt: no story's title matches. The stories are:\n  Sun\n  Sunrise\n  Rain\n",
    }

    both = run_command("world.txt --report Sun --timeline")
    expect both.exit_code == 2 and both.stdout == "" and both.stderr.contains("together")

    write_file("world.txt", "# Sun\n")
    expect run_command("world.txt --report Sun")
      == CommandResult { exit_code: 1, stderr: "canon: world.txt: there are no stories\n" }
  })
}

test "--report has a story's claims, whatever ends its lines" with scenarios {
  scenarios.run(main.main, autostart: false, () => {
    write_file("world.txt", lagos + rain.replace("\n", each(breaks)))
    report = run_command("world.txt --report rain").stdout
    expect report.split_text("\n## ").list() is [verdict, flood, war]
      and verdict.contains("**Verdict:** ✗")
      and flood.starts_with("#19")
      and flood.contains("It misses the canon by 1 year,")
      and war.starts_with("#20")
      and war.contains("It passes")
  })
}
