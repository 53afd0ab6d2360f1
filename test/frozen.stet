// Signals the built program after its terminal has stopped taking output.
import exec
import io
import json
import net
import tasks
import unix
import extra/tui
import ./columns { sum_of_on }
import ./driver { wait_for }

const morning: Str = embed "../examples/morning.csv"

// This is Ctrl-S, once the terminal has been told to heed it.
fn freeze(terminal: net.Conn) {
  :ok(found) = Exec.modes(terminal) else panic("it isn't a terminal")
  var modes = copy found
  modes.set([:ixon], true)
  if Exec.set_modes(terminal, modes) is not :done { panic("its modes can't be set") }
  terminal.add("\x13".bytes)
  _ = tasks.sleep(200ms)
}

fn check_signal(signal: unix.SignalKind) {
  folder: Path = "./{signal.name}"
  child = driver.start(signal.name)
  terminal = Exec.stream(child, :input) else panic("it has no terminal")
  var screen = tui.Pane.new(80, 24, 0)
  wait_for(terminal, edit screen, "Riders: 974")
  terminal.add("wx".bytes)
  wait_for(terminal, edit screen, "Riders: 710")
  _ = tasks.sleep(2s)

  freeze(terminal)
  _ = Exec.signal(child, signal, false)
  ending = tasks.limit_waits(11s, () => exec.wait_for_end(child))
  if ending is not :killed(number) or number != signal.number { panic("it ended as {ending}") }

  riders = [
    json.parse(io.read_text("{folder}/totals.json")).at("totals").at("riders").int(),
    sum_of_on(io.read_text("{folder}/routes.csv")),
    sum_of_on(io.read_text("{folder}/calls.csv")),
  ]
  if riders != [710, 710, 710] { panic("after {signal}, the files have {riders} riders") }
  if io.read_text("{folder}/calls.csv").contains("\n101,") { panic("bus 101 is in calls.csv") }
}

fn main() {
  io.save("feed.csv", morning)
  signals: List<unix.SignalKind> = [:term, :hup, :int]
  tasks.each_index(signals.size, at => check_signal(signals[at]))
}
