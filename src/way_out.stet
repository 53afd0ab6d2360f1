// The steps from q, Ctrl-C or a signal to the exit code.
//
// 1. Before the screen opens, main starts to queue `stop_signals`, so they can't end the program.
// 2. The key or the signal makes `display.show` return, without waiting for the terminal.
// 3. main lets any autosave end, and calls `finish`.
// 4. That writes the three files and closes the screen side by side, so neither holds up the other.
// 5. It reports what went wrong or is unread, unless that would go to a frozen terminal.
// 6. The exit code is 1 if a file wasn't written. Otherwise the program ends by the first signal
//    to have come, or else as the key asks.
import io
import sockets { SignalQueue }
import tasks
import unix { SignalKind, Terminal }
import ./app { WriteOutcome }
import ./display { LeftScreen }
import ./monitor { Monitor }

pub const stop_signals: List<SignalKind> = [:term, :int, :hup, :quit]

// How long the terminal has to close the screen after a signal.
const time_to_close = 5s

// Returns the exit code.
pub fn finish(edit state: Monitor, screen: LeftScreen, signals: SignalQueue) -> u8 {
  (outcome, (first_signal, is_frozen)) =
    tasks.all(() => state.write_all(), () => close_screen(screen, signals))

  // A message to a frozen terminal would only hold up the end.
  if not (is_frozen and Terminal.is_terminal(:error)) { report(state, outcome) }
  if outcome is not :written(_) { return 1 }

  // A signal may have come while the files were written. This takes effect once main returns.
  if (first_signal else signals.next(wait: 0s)) is some(signal) { Signals.exit_with_signal(signal) }

  match screen.ending {
    :quit => 0
    :interrupted => 130  // as a shell reports Ctrl-C
  }
}

// Until a signal comes, this waits for as long as the terminal takes. It returns the first signal
// to have come, and whether the terminal was given up on.
fn close_screen(screen: LeftScreen, signals: SignalQueue) -> (SignalKind?, Bool) {
  tasks.race(
    () => {
      first = screen.signal else signals.next()
      _ = tasks.sleep(time_to_close)
      first
    },
    () => {
      io.write_stdout(screen.closing_output) catch e { return e.reason is :canceled }
      false
    },
  )
}

fn report(state: Monitor, outcome: WriteOutcome) {
  if outcome is :no_totals(e) { return Log.line("busload: can't save the totals: {e}") }

  if state.has_unread_feed() {
    line = state.app.lines_read
    Log.line("busload: the totals stop at line {line}, and the rest of the feed is unread")
  }

  if outcome is :no_sheet(e) { Log.line("busload: can't write {e}") }
}
