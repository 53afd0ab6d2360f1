// These tests run the real main on a fake terminal. Time is simulated, so waiting takes no time.
import json
import sockets { FakeSignals }
import system { FakeDisk, FakeEnv, FakeLog, FakeStdin, FakeStdout, Stdout }
import tasks
import unix { FakeTerminal, Terminal }
import /test/columns { sum_of_on }
import ./inputs { ByKey, BySignal, WayOut }
import ./samples { two_buses }

fn disk_with_feed() -> FakeDisk {
  var disk = FakeDisk.new()
  disk.files["feed.csv"] = copy two_buses.bytes
  disk
}

with Env = FakeEnv { vars: Map(), arguments: ["feed.csv", "out"] },
  Fs, Disk, FileInfo, FileControl = disk_with_feed(),
  Log = FakeLog.new(),
  Signals = FakeSignals.new(),
  Stdin = FakeStdin { input: [], stays_open: true },
  Stdout, Console = FakeStdout.new(),
  Terminal = FakeTerminal.new()

fn leave_after(delay: Duration, way_out: WayOut) {
  if way_out.key is some(key) { return Stdin.after(delay, key) }
  Signals.after(delay, way_out.signal else panic("this terminal's power can't be cut"))
}

type Tenths = Int where 0 <= it <= 30
type Press = write | exclude | pause | suspend | leave(ByKey)
type Presses = List<(Tenths, Press)> where it.size <= 5

fn press_after(delay: Duration, press: Press) {
  match press {
    :write => Stdin.after(delay, "w")
    :exclude => Stdin.after(delay, "x")
    :pause => Stdin.after(delay, " ")
    :suspend => Stdin.after(delay, "\x1a")
    :leave(way_out) => leave_after(delay, way_out)
  }
}

// An h for each time that the screen has opened, and an l for each time that it has closed.
fn switches() -> Text {
  Stdout.out.utf8_lossy().split_text("\x1b[?1049").list()[1..].map(rest => copy rest[..1]).join("")
}

// A terminal that checks that the screen has closed before Ctrl-Z stops the program.
type Shell {}

Shell is Terminal {
  fn set_input_mode(self, mode: unix.InputMode) -> Terminal.set_input_mode {
    if mode is :stopped and switches() != "hl" { panic("it stopped with the screen open") }
    Terminal.set_input_mode(mode)
  }

  forward is_terminal, size, set_exit_sequence, redirect_output, restore_output
}

// A terminal that takes no output from `time` on.
type Freezing { time: MonotonicTime }

Freezing is Stdout {
  fn write(self, data: [u8]) {
    if Clock.monotonic() >= @time { panic("this would block, and no signal could interrupt it") }
    Stdout.write(data)
  }

  fn write_unbuffered(self, data: [u8], more_ms: Int) -> Stdout.write_unbuffered {
    if Clock.monotonic() < @time { return Stdout.write_unbuffered(data, more_ms) }
    if tasks.sleep(forever) is :timed_out { :timed_out } else { :canceled }
  }

  forward flush
}

// A terminal that takes the first 100 bytes of a write, and then no more.
type Clogged {}

Clogged is Stdout {
  fn write_unbuffered(self, data: [u8], more_ms: Int) -> Stdout.write_unbuffered {
    if data.size <= 100 { return :done }
    _ = tasks.sleep(forever)
    if more_ms > 2000 { panic("this would go on waiting after the signal") }
    :torn(100)
  }

  forward write, flush
}

test "it says so if there's no terminal" {
  Terminal.attached = false
  expect main() == 1 and Log.lines.any(line => line.contains("can't use the terminal"))
}

test "it says so if the feed is missing" {
  io.remove("feed.csv")
  expect main() == 1 and Log.lines.any(line => line.contains("no such file"))
}

test "a feed that isn't a plain file is refused, and nothing is created" {
  io.remove("feed.csv")
  io.make_folders("feed.csv")
  expect main() == 1 and not io.exists("out")
  expect Log.lines.any(line => line.contains("folder"))
}

test "q quits, and the terminal is put back" {
  // If the q were lost, the program would rightly keep running.
  run_as_written()
  leave_after(2s, :q)
  expect main() == 0 and Terminal.mode is :normal
  expect Stdout.out.contains("Fleet")
}

test "Ctrl-C isn't a success" {
  run_as_written()
  leave_after(1s, :control_c)
  expect main() == 130
}

test "the terminal is put back after SIGTERM" {
  run_as_written()  // If the signal were lost, the program would rightly keep running.
  leave_after(1s, :sigterm)
  _ = main()
  expect Terminal.mode is :normal and Signals.exit_signal == :term
}

test "Ctrl-Z closes the screen before the program stops, and resuming opens it again" {
  run_as_written()
  press_after(1s, :suspend)
  leave_after(2s, :q)
  with Terminal = Shell {} { expect main() == 0 }
  expect switches() == "hlhl"
}

test "an exclusion is saved however the program ends" {
  run_as_written()
  press_after(300ms, :exclude)
  leave_after(400ms, each(:q, :control_c, :sigterm))
  _ = main()
  expect io.read_text("out/totals.json").contains("\"excluded\": [\n    \"7\"\n")
}

test "QUIT writes all three files, and then ends the program" {
  run_as_written()
  io.save("feed.csv", samples.morning)
  press_after(300ms, :exclude)
  leave_after(400ms, :sigquit)
  _ = main()
  expect Signals.exit_signal == :quit
  expect json.decode<Snapshot>(io.read("out/totals.json")).totals.riders == 710
  expect sum_of_on(io.read_text("out/routes.csv")) == 710
    and sum_of_on(io.read_text("out/calls.csv")) == 710
}

test "after a signal the three files agree, whenever the terminal froze" (
  frozen_at: Tenths,
  presses: Presses,
  signal: BySignal,
  signal_at: Tenths,
  is_replay: Bool,
) {
  set_time_limit(120s)
  run_as_written()
  if is_replay { Env.arguments = ["--replay", "feed.csv", "out"] }
  for (at, press) in presses { press_after(100ms * at, press) }

  // The keys come between the other events, since a terminal might freeze in the midst of Ctrl-Z.
  start = Clock.monotonic()
  leave_after(100ms * signal_at + 20ms, signal)
  with Stdout = Freezing { time: start + 100ms * frozen_at - 50ms } { _ = main() }
  expect Clock.monotonic() - start < 100ms * signal_at + 10s and Terminal.mode is :normal

  saved = json.decode<Snapshot>(io.read("out/totals.json"))
  expect sum_of_on(io.read_text("out/routes.csv"))
    == saved.totals.riders
    == sum_of_on(io.read_text("out/calls.csv"))
  expect saved.excluded.all(id => not io.read_text("out/calls.csv").contains("\n{id},"))
}

test "if a file can't be written, a signal on a frozen terminal exits with 1" {
  run_as_written()
  io.make_folders("out/routes.csv")
  leave_after(2s, :sigterm)
  with Stdout = Freezing { time: Clock.monotonic() + 1s } { expect main() == 1 }
  expect Signals.exit_signal is none and sum_of_on(io.read_text("out/calls.csv")) == 67
}

test "a signal cuts short a frame that the terminal has only taken part of" {
  run_as_written()
  leave_after(1s, :sigterm)
  with Stdout = Clogged {} { _ = main() }
  expect Signals.exit_signal == :term
    and sum_of_on(io.read_text("out/calls.csv")) == sum_of_on(io.read_text("out/routes.csv"))
}
