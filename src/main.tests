// These tests run the real main on a fake terminal. Time is simulated, so waiting takes no time.
import sockets { FakeSignals }
import system { FakeDisk, FakeEnv, FakeLog, FakeStdin, FakeStdout }
import unix { FakeTerminal }

fn disk_with_export() -> FakeDisk {
  var disk = FakeDisk.new()
  disk.files["model.txt"] = copy "Plan!A1\t=B1*2\n".bytes
  disk
}

with Env = FakeEnv { arguments: ["model.txt"] },
  Fs, Disk, FileInfo, FileControl = disk_with_export(),
  Log = FakeLog.new(),
  Signals = FakeSignals.new(),
  Stdin = FakeStdin { input: [], stays_open: true },
  Stdout, Console = FakeStdout.new(),
  Terminal = FakeTerminal.new()

test "q quits, and the terminal is put back" {
  // If the q were lost, the program would rightly keep running.
  run_as_written()
  Stdin.after(2s, "q")
  expect main() == 0 and Terminal.mode is :normal
  expect Stdout.out.contains("Plan!A1")
}

test "Ctrl-C isn't a success" {
  run_as_written()
  Stdin.after(1s, "\x03")
  expect main() == 130
}

test "the terminal is put back after SIGTERM" {
  run_as_written()  // If the signal were lost, the program would rightly keep running.
  Signals.after(1s, :term)
  _ = main()
  expect Terminal.mode is :normal and Signals.exit_signal == :term
}

test "the program says so if there's no terminal" {
  Terminal.attached = false
  expect main() == 1 and Log.lines.any(line => line.contains("can't use the terminal"))
}

test "a damaged export is refused, with the line that's wrong" {
  Fs.files["model.txt"] = copy "Plan!A1\t1\nPlan!A2\n".bytes
  expect main() == 1 and Log.lines.any(line => line.contains("line 2: expected an address, a tab"))
}

test "a byte order mark hides no repeated address, and can't be inside one" {
  start = "\u{feff}Plan!A1\t=Basis!A1*Rate\n\u{feff}Basis!A1\t5\n"
  name = "\u{feff}Rate\t=Basis!$A$2\n"
  (rest, message) = each(
    ("Basis!A2\t60\n{name}\u{feff}Basis!A2\t61\n", "line 5: an earlier line has the same address"),
    ("Basis!A2\u{feff}\t60\n{name}", "line 3: expected an address"),
  )

  Fs.files["model.txt"] = concat([start, rest])
  Env.arguments = ["model.txt", "--report"]
  expect main() == 1 and Log.lines.any(line => line.contains(message))
}

test "an export that isn't UTF-8 is refused" {
  Fs.files["model.txt"] = [0xff, 0xfe, 'P', 0]
  expect main() == 1 and Log.lines.any(line => line.contains("UTF-8"))
}

test "the program says so if the export is missing" {
  Fs.files.clear()
  expect main() == 1 and Log.lines.any(line => line.contains("no such file"))
}

test "the program says so if the export has no cells" {
  Fs.files["model.txt"] = []
  expect main() == 1 and Log.lines.any(line => line.contains("has no cells"))
}

test "--report needs no terminal" {
  Terminal.attached = false
  Env.arguments = ["model.txt", "--report"]
  expect main() == 0 and Stdout.out == "open\tblock\tPlan!A1\t\t=B1*2\t\n".bytes
}

test "a report of an absent review creates no file" {
  Env.arguments = ["model.txt", "--report", "--review", "review"]
  expect main() == 0 and Stdout.out.starts_with("open\t") and Fs.files.size == 1
}

test "a report refuses a file that isn't a review" {
  Env.arguments = ["model.txt", "--report", "--review", "model.txt"]
  expect main() == 1 and Log.lines.any(line => line.contains("isn't a whole review"))
}
