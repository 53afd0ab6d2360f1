// The full screen, on a terminal that may stop taking output at any time.
//
// The libraries open and close the screen by writes that block the whole program, signal or no
// signal. Here those go into a backlog, which is sent by a write that can be given up.
import io
import screen_io { ScreenIo }
import sockets { SignalQueue }
import system { Stdout }
import tasks
import terminal
import unix { SignalKind, Terminal }
import extra/term_ui as ui

type Unsent { bytes: List<u8> = [] }

fn Unsent.add(edit self, more: [u8]) { @bytes.extend(more) }

fn Unsent.take_all(edit self) -> List<u8> { replace(edit @bytes, []) }

fn Unsent.put_back(edit self, take earlier: List<u8>) { @bytes = earlier + @bytes }

shared port Backlog = Unsent { add, take_all, put_back }

// Returns false if the terminal has gone, or the wait was canceled.
fn send_backlog() -> Bool {
  bytes = Backlog.take_all()
  if bytes.is_empty() { return true }

  io.write_stdout(bytes) catch _ {
    Backlog.put_back(bytes)
    return false
  }

  true
}

// A plain write to a frozen terminal would block the whole program, so it goes into the backlog.
type NoBlockingWrite {}

NoBlockingWrite is Stdout {
  fn write(self, data: [u8]) { Backlog.add(data) }

  fn flush(self) -> Stdout.flush { :done }

  // This draws a frame, which a signal cuts short even if it's half drawn. Whatever stops the
  // backlog stops the frame too.
  fn write_unbuffered(self, data: [u8], _more_ms: Int) -> Stdout.write_unbuffered {
    _ = send_backlog()
    Stdout.write_unbuffered(data, 0)
  }
}

// Ctrl-Z is put off until the terminal is taking output, since `NoStopWithScreenOpen` then has to
// block.
type NoSuspendWhileFrozen {}

NoSuspendWhileFrozen is ScreenIo {
  fn suspend(self) -> ScreenIo.suspend {
    if send_backlog() { ScreenIo.suspend() } else { :unavailable }
  }

  forward size, palette, is_full_screen, hold, release, draw, write, read, wait_for_resize
}

// If Ctrl-Z stopped the program with a backlog, the shell would be left on the open screen. This
// operation can't wait, so it sends the backlog by a plain write.
type NoStopWithScreenOpen {}

NoStopWithScreenOpen is Terminal {
  fn set_input_mode(self, mode: unix.InputMode) -> Terminal.set_input_mode {
    if mode is :stopped {
      Stdout.write(Backlog.take_all())
      _ = Stdout.flush()
    }

    Terminal.set_input_mode(mode)
  }

  forward is_terminal, size, set_exit_sequence, redirect_output, restore_output
}

// How the screen was left, and the signal that ended it, if one did. It stays on show until the
// terminal is sent `closing_output`, which way_out.stet does.
pub data LeftScreen { ending: ui.Ending, signal: SignalKind?, closing_output: List<u8> }

// Shows the view until it quits or a signal comes, and then returns without waiting for the
// terminal. `signals` has those that came before the screen could hear them.
pub fn show(signals: SignalQueue, view: fn(edit ui.ViewProvider)) -> LeftScreen {
  with Backlog = Unsent {}, Terminal = NoStopWithScreenOpen {} {
    (ending, signal) = run_view(signals, view)
    LeftScreen { ending, signal, closing_output: Backlog.take_all() }
  }
}

fn run_view(signals: SignalQueue, view: fn(edit ui.ViewProvider)) -> (ui.Ending, SignalKind?) {
  ((ending, early), received) = with Stdout = NoBlockingWrite {} {
    // A grace period that ran out could end the program between two of its files.
    terminal.full_screen(
      forever,
      screen => with ScreenIo = screen.io(), ScreenIo = NoSuspendWhileFrozen {} {
        // `ui.run` would copy the whole fleet's counts at every key.
        tasks.race(() => ui.run_without_undo(ui.Options {}, view), () => signals.next())
      },
    )
  }

  (ending, early else received)
}
