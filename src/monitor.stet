// Connects the app to its files.
import io
import ./app { App, WriteOutcome }
import ./follower { Follower }
import ./profile { CrowdedLoad }
import ./restore
import ./runs { Percent }
import ./sheet_files
import ./totals_file { TotalsFile }

pub type Monitor { pub app: App, feed: Follower, totals: TotalsFile }

// Carries on from the totals in `folder`, if it has any.
pub fn Monitor.open(
  feed_path: Path,
  folder: io.Folder,
  max_correction: Percent?,
  crowded_load: CrowdedLoad?,
) -> Monitor {
  // The app is the restored one, by these options, so the claims on `from_folder` hold of it.
  claim if succeeds {
    restore.from_folder(
      max_correction: max_correction,
      crowded_load: crowded_load,
    ) returned result.app
  }

  var feed = Follower.new(feed_path)
  app = restore.from_folder(folder, edit feed, max_correction, crowded_load)
  Monitor { app, feed, totals: TotalsFile.new(folder) }
}

// A failure is shown on the screen, and the next call tries again.
pub fn Monitor.read_feed(edit self, max_lines: Size) {
  var lines = List<List<u8>>()
  @app.feed_warning = none
  while lines.size < max_lines {
    line = @feed.next_line() catch e {
      @app.feed_warning = "Can't read the feed: {e}"
      break
    }

    if line is none and @feed.is_in_mid_line() {
      @app.feed_warning = "Waiting for the feed's last line to end."
    }

    lines.push(line else break)
  }

  @app.add_lines(lines)
}

pub fn Monitor.has_unread_feed(self) -> Bool { @feed.has_unread() }

pub fn Monitor.autosave(edit self) { @totals.autosave(@app, @feed) }

pub fn Monitor.is_autosaving(self) -> Bool { @totals.is_autosaving }

pub fn Monitor.check_autosave(edit self) {
  @totals.check_autosave()
  @show_autosave_failure()
}

// Writes all three files, and says on the screen how that went.
pub fn Monitor.write_on_request(edit self) {
  if not @totals.wait_for_autosave() { return }
  @app.last_write = @write_all()
  @show_autosave_failure()
}

// The totals come first, and the CSV files are left alone if they can't be saved. No autosave may
// be under way.
pub fn Monitor.write_all(edit self) -> WriteOutcome {
  @totals.save(@app, @feed) catch e { return :no_totals(e) }
  sheet_files.write_beside(@totals, @app, @feed.path) catch e { return :no_sheet(e) }
  :written(@app.lines_read)
}

fn Monitor.show_autosave_failure(edit self) {
  @app.save_warning = @totals.autosave_failure.map(e => "Not saved: {e}")
}
