// The full screen, on a terminal that may stop taking output at any time.
//
// The libraries open and close the screen by writes that block the whole program, signal or no
// signal. Here those go into a backlog, which is sent by a write that can be given up.
import io
import screen_io { ScreenIo }
import sockets { SignalQueue }
import system { Stdout }
import tasks
import terminal
import unix { SignalKind, Terminal }
import extra/term_ui as ui

pub const stop_signals: List<SignalKind> = [:term, :int, :hup, :quit]

// How long the terminal has to close the screen after a signal.
const time_to_close = 5s

type Unsent { bytes: List<u8> = [] }

fn Unsent.add(edit self, more: [u8]) { @bytes.extend(more) }

fn Unsent.take_all(edit self) -> List<u8> { replace(edit @bytes, []) }

fn Unsent.put_back(edit self, take earlier: List<u8>) { @bytes = earlier + @bytes }

shared port Backlog = Unsent { add, take_all, put_back }

// Returns false if the terminal has gone, or the wait was canceled.
fn send_backlog() -> Bool {
  bytes = Backlog.take_all()
  if bytes.is_empty() { return true }

  io.write_stdout(bytes) catch _ {
    Backlog.put_back(bytes)
    return false
  }

  true
}

type Deferring {}

Deferring is Stdout {
  fn write(self, data: [u8]) { Backlog.add(data) }

  fn flush(self) -> Stdout.flush { :done }

  // This draws a frame, which a signal cuts short even if it's half drawn. Whatever stops the
  // backlog stops the frame too.
  fn write_unbuffered(self, data: [u8], _more_ms: Int) -> Stdout.write_unbuffered {
    _ = send_backlog()
    Stdout.write_unbuffered(data, 0)
  }
}

// Ctrl-Z is put off until the terminal is taking output, since `Stopping` then has to block.
type Suspending {}

Suspending is ScreenIo {
  fn suspend(self) -> ScreenIo.suspend {
    if send_backlog() { ScreenIo.suspend() } else { :unavailable }
  }

  forward size, palette, is_full_screen, hold, release, draw, write, read, wait_for_resize
}

// The screen has to close before the program stops, and this operation can't wait.
type Stopping {}

Stopping is Terminal {
  fn set_input_mode(self, mode: unix.InputMode) -> Terminal.set_input_mode {
    if mode is :stopped {
      Stdout.write(Backlog.take_all())
      _ = Stdout.flush()
    }

    Terminal.set_input_mode(mode)
  }

  forward is_terminal, size, set_exit_sequence, redirect_output, restore_output
}

// How the screen ended, and the signal that ended it, if one did. It's on show until it's closed.
pub type Ended { pub readonly ending: ui.Ending, signal: SignalKind?, unsent: List<u8> }

// Shows the view until it quits or a signal comes, and then returns without waiting for the
// terminal. `signals` has those that came before the screen could hear them.
pub fn show(signals: SignalQueue, view: fn(edit ui.ViewProvider)) -> Ended {
  with Backlog = Unsent {}, Terminal = Stopping {} {
    (ending, signal) = run_deferring(signals, view)
    Ended { ending, signal, unsent: Backlog.take_all() }
  }
}

fn run_deferring(signals: SignalQueue, view: fn(edit ui.ViewProvider)) -> (ui.Ending, SignalKind?) {
  ((ending, early), received) = with Stdout = Deferring {} {
    // A grace period that ran out could end the program between two of its files.
    terminal.full_screen(forever, screen => with ScreenIo = screen.io(), ScreenIo = Suspending {} {
      // `ui.run` would copy the whole fleet's counts at every key.
      tasks.race(() => ui.run_without_undo(ui.Options {}, view), () => signals.next())
    })
  }

  (ending, early else received)
}

// `signal` is the first to have come. `is_frozen` says that the terminal was given up on.
pub data Closed { signal: SignalKind?, is_frozen: Bool }

// Until a signal comes, this waits for as long as the terminal takes.
pub fn Ended.close(self, signals: SignalQueue) -> Closed {
  (signal, is_frozen) = tasks.race(
    () => {
      first = @signal else signals.next()
      _ = tasks.sleep(time_to_close)
      first
    },
    () => {
      io.write_stdout(@unsent) catch e { return e.reason is :canceled }
      false
    },
  )
  Closed { signal, is_frozen }
}

// A message to a frozen terminal would only hold up the end.
pub fn Closed.can_log(self) -> Bool { not (@is_frozen and Terminal.is_terminal(:error)) }
