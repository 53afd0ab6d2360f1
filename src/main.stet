// busload
//
// Follows a feed of door counts on the terminal until the analyst quits.
import cli
import error
import io
import queue
import sockets { SignalQueue }
import extra/term_ui as ui
import ./display { LeftScreen }
import ./follower
import ./monitor { Monitor }
import ./profile { CrowdedLoad }
import ./runs { Percent }
import ./saver
import ./sheet_files
import ./snapshot { Snapshot }
import ./totals_file { TotalsFile }
import ./view
import ./way_out

// Nothing is written by its path, which may have come to name a folder that isn't locked.
claim never uses files except [files.read, io.Folder.open_or_create, io.Folder.lock, io.Folder.save]

// Nothing else writes a file, so the claims on these functions cover all that's saved.
claim never uses io.Folder.save except [saver.write_totals, sheet_files.write_beside]
claim never uses saver.write_totals except [TotalsFile.save, saver.attempt]
claim never uses saver.start except [TotalsFile.autosave]

// Shows bus loads from the door counts in FEED, and saves totals and CSV files in FOLDER.
data Options {
  feed: cli.File,
  folder: cli.File,
  replay: Bool,  // read the feed slowly, to watch a recorded day
  // a load of this many people or more is crowded; by default as saved, or 50
  crowded: CrowdedLoad?,
  // reject a run if more than this share of its counts has to change; by default as saved, or 10
  max_correction: Percent?,
}

Options is cli.Cli {
  feed as "FEED", folder as "FOLDER", max_correction as "--max-correction PERCENT"
}

const read_interval = 100ms
const replay_interval = 250ms
const save_interval = 1s

fn run_on_screen(edit state: Monitor, is_replay: Bool, signals: SignalQueue) -> LeftScreen {
  interval = if is_replay { replay_interval } else { read_interval }
  lines = if is_replay { 1 } else { follower.batch_lines }
  display.show(signals, (edit provider) => with ui.View = edit provider {
    if not state.app.is_paused and ui.every("read", interval) { state.read_feed(lines) }
    if state.is_autosaving() and ui.every("saving", read_interval) { state.check_autosave() }
    if ui.every("save", save_interval) { state.autosave() }
    if ui.is_pressed(:char('w')) { state.write_on_request() }
    view.show(edit state.app)
  })
}

fn run_with_saver(
  edit state: Monitor,
  folder: io.Folder,
  is_replay: Bool,
  signals: SignalQueue,
) -> LeftScreen {
  with saver.Jobs = queue.Queue<Snapshot>.new(1),
      saver.Outcomes = queue.Queue<saver.Outcome>.new(1) {
    saver.beside(folder, () => run_on_screen(edit state, is_replay, signals))
  }
}

fn run(options: Options) -> u8 {
  // A mistyped name is refused here, before anything is created.
  _ = follower.open_plain_file(options.feed.path())

  folder = io.Folder.open_or_create(options.folder.path())
  _lock = folder.lock(0s) catch io.Error { reason: :busy, .. } {
    fail error.other("another monitor is saving to that folder")
  }

  var state = Monitor.open(options.feed.path(), folder, options.max_correction, options.crowded)

  // Until here, a signal ends the program at once and changes no file. From here on it waits for
  // all three files, except that a second INT during a long `w` acts as a kill.
  sockets.receive_signals(way_out.stop_signals, signals => {
    screen = run_with_saver(edit state, folder, options.replay, signals) catch e {
      fail error.other("can't use the terminal: {e}")
    }

    way_out.finish(edit state, screen, signals)
  })
}

fn main() -> u8 {
  options = cli.read<Options>("busload") catch e { return cli.report(e) }
  run(options) catch e { io.report(1, "busload: {e}") }
}
