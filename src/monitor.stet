// Connects the app to its files.
import io
import system
import ./app { App }
import ./follower { Follower }
import ./profile { CrowdedLoad }
import ./restore
import ./runs { Percent }
import ./saver { stat_of_totals, totals_name, write_totals }
import ./sheets
import ./snapshot { Snapshot }

pub type SheetProblem = is_feed | refused(system.FsError)

pub data Unwritten { name: Text, problem: SheetProblem }

pub Unwritten is Shown {
  fn text(self) -> LogLine {
    name = system.unquoted_line(@name)
    match @problem {
      :is_feed => "{name}: it's the feed, so choose another folder"
      :refused(reason) => "{name}: {reason}"
    }
  }
}

// The file in `folder` holds `saved` for as long as it still has `saved_stat`.
pub type Monitor {
  pub app: App,
  feed: Follower,
  folder: read io.Folder,
  pub readonly is_autosaving: Bool = false,
  saved: Snapshot? = none,
  saved_stat: io.Stat? = none,
}

// Carries on from the totals in `folder`, if it has any.
pub fn Monitor.open(
  feed_path: Path,
  folder: io.Folder,
  max_correction: Percent?,
  crowded_load: CrowdedLoad?,
) -> Monitor {
  claim if succeeds { restore.from_folder returned result.app }

  var feed = Follower.new(feed_path)
  app = restore.from_folder(folder, edit feed, max_correction, crowded_load)
  Monitor { app, feed, folder }
}

// A failure is shown on the screen, and the next call tries again.
pub fn Monitor.read_feed(edit self, max_lines: Size) {
  var lines = List<List<u8>>()
  @app.feed_warning = none
  while lines.size < max_lines {
    line = @feed.next_line() catch e {
      @app.feed_warning = "Can't read the feed: {e}"
      break
    }

    if line is none and @feed.is_in_mid_line() {
      @app.feed_warning = "Waiting for the feed's last line to end."
    }

    lines.push(line else break)
  }

  @app.add_lines(lines)
}

pub fn Monitor.has_unread_feed(self) -> Bool { @feed.has_unread() }

pub fn Monitor.save(edit self) {
  claim before write_totals(_, written) {
    written.describes((old self).app.fleet, (old self).app.crowded_load)
  }

  claim if succeeds {
    @saved is some(kept) and kept.describes(@app.fleet, @app.crowded_load)
  }

  claim if fails { io.Folder.save failed _ }

  // Totals are only taken to be saved once they've been written.
  claim if @saved is some(kept) {
    if write_totals called { write_totals(totals: kept) returned _ } else { old @saved == kept }
  }

  // It only leaves the file alone if it has just found it as it was written.
  claim if succeeds and write_totals never called {
    any stat_of_totals(_) returned seen { seen is not none and seen == old @saved_stat }
  }

  current = @unsaved_totals() else return
  write_totals(@folder, current)
  (@saved, @saved_stat) = (current, stat_of_totals(@folder))
}

// Returns none if the file already holds them.
fn Monitor.unsaved_totals(edit self) -> Snapshot? {
  current =
    Snapshot.new(@app.fleet, @app.crowded_load, @feed.bookmark(), @app.skipped?.lines else 0)
  found = stat_of_totals(@folder)
  if current == @saved and found is not none and found == @saved_stat { return none }

  // A save that fails may still have replaced the file.
  @saved = none
  current
}

// Starts to save in the background. A failure is shown on the screen, and the next call tries
// again.
pub fn Monitor.autosave(edit self) {
  claim before saver.start(totals) {
    totals.describes((old self).app.fleet, (old self).app.crowded_load)
  }

  if @is_autosaving { return }
  if take @unsaved_totals() is some(current) {
    saver.start(current)
    @is_autosaving = true
  } else {
    @app.save_warning = none
  }
}

pub fn Monitor.check_autosave(edit self) { @end_autosave(saver.outcome() else return) }

fn Monitor.end_autosave(edit self, take outcome: saver.Outcome) {
  @is_autosaving = false
  @app.save_warning = none
  match take outcome {
    :saved(totals, stat) => (@saved, @saved_stat) = (totals, stat)
    :failed(e) => @app.save_warning = "Not saved: {e}"
  }
}

pub fn Monitor.write_sheets(self) {
  // All three files come from the same counts.
  proved require @saved is some(kept) and kept.describes(@app.fleet, @app.crowded_load)
  claim if succeeds {
    io.Folder.save.calls.size == 2 and io.Folder.save never failed
  }

  var failure: Unwritten? = none
  @write_sheet("calls.csv", sheets.calls_csv(@app.fleet)) catch e { failure = e }
  @write_sheet("routes.csv", sheets.routes_csv(@app.fleet, @app.crowded_load))
  if failure is some(e) { fail e }
}

fn Monitor.write_sheet(self, name: Str, text: Str) {
  {
    if @is_feed(name) { fail Unwritten { name, problem: :is_feed } }
    @folder.save(name, text)
  } catch io.Error(e) {
    fail Unwritten { name, problem: :refused(e.reason) }
  }
}

fn Monitor.is_feed(self, name: Str) -> Bool {
  found = @folder.stat(name) else return false
  io.stat(@feed.path) is some(feed) and feed.is_same_file(found)
}

// Writes all three files, and says on the screen how that went.
pub fn Monitor.write_on_request(edit self) {
  // Otherwise the autosave could replace these totals with its older ones.
  if @is_autosaving { @end_autosave(saver.wait_for_outcome() else return) }

  @save() catch e {
    @app.last_write = :failed("{totals_name}: {e.reason}")
    return
  }

  @app.save_warning = none
  @app.last_write = :written(@app.lines_read)
  @write_sheets() catch e { @app.last_write = :failed("{e}") }
}
