// Writes routes.csv and calls.csv beside totals.json.
import io
import system
import ./app { App }
import ./sheets
import ./totals_file { TotalsFile }

pub type SheetProblem = is_feed | refused(system.FsError)

pub data Unwritten { name: Text, problem: SheetProblem }

pub Unwritten is Shown {
  fn text(self) -> LogLine {
    name = system.unquoted_line(@name)
    match @problem {
      :is_feed => "{name}: it's the feed, so choose another folder"
      :refused(reason) => "{name}: {reason}"
    }
  }
}

// If one can't be written, the other still is.
pub fn write_beside(totals: TotalsFile, app: App, feed_path: Path) {
  // All three files come from the same counts.
  proved require totals.has_totals_of(app)
  claim if succeeds {
    io.Folder.save.calls.size == 2 and io.Folder.save never failed
  }

  folder = totals.folder
  var failure: Unwritten? = none
  write_sheet(folder, "calls.csv", sheets.calls_csv(app.fleet), feed_path) catch e { failure = e }
  write_sheet(folder, "routes.csv", sheets.routes_csv(app.fleet, app.crowded_load), feed_path)
  if failure is some(e) { fail e }
}

fn write_sheet(folder: io.Folder, name: Str, text: Str, feed_path: Path) {
  {
    if is_feed(folder, name, feed_path) { fail Unwritten { name, problem: :is_feed } }
    folder.save(name, text)
  } catch io.Error(e) {
    fail Unwritten { name, problem: :refused(e.reason) }
  }
}

fn is_feed(folder: io.Folder, name: Str, feed_path: Path) -> Bool {
  found = folder.stat(name) else return false
  io.stat(feed_path) is some(feed) and feed.is_same_file(found)
}
