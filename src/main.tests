// These tests run the real main on a fake terminal. Time is simulated, so waiting takes no time.
import sockets { FakeSignals }
import system { FakeDisk, FakeEnv, FakeLog, FakeStdin, FakeStdout }
import unix { FakeTerminal }
import ./samples { two_buses }

fn disk_with_feed() -> FakeDisk {
  var disk = FakeDisk.new()
  disk.files["feed.csv"] = copy two_buses.bytes
  disk
}

with Env = FakeEnv { vars: Map(), arguments: ["feed.csv", "out"] },
  Fs, Disk, FileInfo, FileControl = disk_with_feed(),
  Log = FakeLog.new(),
  Signals = FakeSignals.new(),
  Stdin = FakeStdin { input: [], stays_open: true },
  Stdout, Console = FakeStdout.new(),
  Terminal = FakeTerminal.new()

test "q quits, and the terminal is put back" {
  // If the q were lost, the program would rightly keep running.
  run_as_written()
  Stdin.after(2s, "q")
  expect main() == 0 and Terminal.mode is :normal
  expect Stdout.out.contains("Fleet")
}

test "Ctrl-C isn't a success" {
  run_as_written()
  Stdin.after(1s, "\x03")
  expect main() == 130
}

test "the terminal is put back after SIGTERM" {
  run_as_written()  // If the signal were lost, the program would rightly keep running.
  Signals.after(1s, :term)
  _ = main()
  expect Terminal.mode is :normal and Signals.exit_signal == :term
}

test "it says so if there's no terminal" {
  Terminal.attached = false
  expect main() == 1 and Log.lines.any(line => line.contains("can't use the terminal"))
}

test "it says so if the feed is missing" {
  io.remove("feed.csv")
  expect main() == 1 and Log.lines.any(line => line.contains("no such file"))
}

test "an exclusion is saved however the program ends" {
  run_as_written()
  Stdin.after(300ms, "x")
  match each("quit", "interrupt", "signal") {
    "quit" => Stdin.after(400ms, "q")
    "interrupt" => Stdin.after(400ms, "\x03")
    else => Signals.after(400ms, :term)
  }

  _ = main()
  expect io.read_text("out/totals.json").contains("\"excluded\": [\n    \"7\"\n")
}

test "a feed that isn't a plain file is refused, and nothing is created" {
  io.remove("feed.csv")
  io.make_folders("feed.csv")
  expect main() == 1 and not io.exists("out")
  expect Log.lines.any(line => line.contains("folder"))
}
