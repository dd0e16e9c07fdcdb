// These tests run the real main on a fake terminal. Time is simulated, so waiting takes no time.
import io
import sockets { FakeSignals }
import system { FakeDisk, FakeEnv, FakeLog, FakeStdin, FakeStdout }
import tasks
import unix { FakeStderr, FakeTerminal }
import ./keys { ctrl_c }

with Env = FakeEnv { vars: Map(), arguments: ["world.txt"] },
  Fs, Disk, FileInfo = FakeDisk.new(),
  Log = FakeLog.new(),
  Signals = FakeSignals.new(),
  Stderr = FakeStderr.new(),
  Stdin = FakeStdin { input: [], stays_open: true },
  Stdout, Console = FakeStdout.new(),
  Terminal = FakeTerminal.new()

test "q quits, and the terminal is put back" {
  // If the q were lost, the program would rightly keep running.
  run_as_written()
  Stdin.after(2s, "q")
  expect main() == 0 and Terminal.mode is :normal
  expect Stdout.out.contains("No claims are waiting")
}

test "Ctrl-C isn't a success" {
  run_as_written()
  Stdin.after(1s, ctrl_c)
  expect main() == 130
}

test "the terminal is put back after SIGTERM" {
  run_as_written()  // If the signal were lost, the program would rightly keep running.
  Signals.after(1s, :term)
  _ = main()
  expect Terminal.mode is :normal and Signals.exit_signal == :term
}

test "words that come just before quitting are put back, or else printed" {
  run_as_written()
  has_room = each(true, false)
  io.save("world.txt", "flood in 2071\n")
  pen = io.open_to_write("world.txt")
  Stdin.after(100ms, "l")
  Stdin.after(500ms, "q")
  (code, _) = tasks.all(
    () => main(),
    () => {
      _ = tasks.sleep(300ms)
      pen.add("war in 2090\n")
      if not has_room { Fs.free_bytes = 0 }
    },
  )

  if has_room {
    expect code == 0 and io.read_text("world.txt") == "[legend] flood in 2071\nwar in 2090\n"
  } else {
    expect code == 1 and Stderr.bytes.contains("couldn't be put back:\nwar in 2090")
  }
}

test "words that can't be put back are printed line by line" {
  run_as_written()
  io.save("world.txt", "flood in 2071\n")
  pen = io.open_to_write("world.txt")
  Stdin.after(100ms, "l")
  Stdin.after(500ms, "q")
  _ = tasks.all(
    () => main(),
    () => {
      _ = tasks.sleep(300ms)
      pen.add("# Rain\rwar in 2090\x0bpeace in 2091")
      Fs.free_bytes = 0
    },
  )

  expect Stderr.bytes.contains("\n# Rain\nwar in 2090\npeace in 2091")
}

test "it says so if there's no terminal" {
  Terminal.attached = false
  expect main() == 1 and Log.lines.any(line => line.contains("can't use the terminal"))
}

test "a file that can't be understood is reported, and left alone" {
  (contents, message) = each(
    (concat(["flood in 2071\n[canon] milk and eggs"]), "world.txt: line 2: it doesn't say when"),
    (concat([[u8(0xff)]]), "world.txt: it isn't UTF-8 text"),
  )
  Fs.files["world.txt"] = contents
  Stdin.after(1s, "q")
  expect main() == 1 and Fs.files["world.txt"] == contents
  expect Stderr.bytes.contains(message)
}
