// Keeps totals.json up to date, and writes it only when it isn't.
import io
import ./app { App }
import ./follower { Follower }
import ./saver { stat_of_totals, write_totals }
import ./snapshot { Snapshot }

// The file in `folder` holds `saved` for as long as it still has `saved_stat`.
pub type TotalsFile {
  pub readonly folder: read io.Folder,
  pub readonly is_autosaving: Bool = false,
  // Why an autosave failed, until any later save succeeds.
  pub readonly autosave_failure: io.Error? = none,
  saved: Snapshot? = none,
  saved_stat: io.Stat? = none,
}

pub fn TotalsFile.new(folder: io.Folder) -> TotalsFile { TotalsFile { folder } }

pub spec fn TotalsFile.has_totals_of(self, app: App) -> Bool {
  @saved is some(kept) and kept.describes(app.fleet, app.crowded_load)
}

// No autosave may be under way, or it could replace these totals with its older ones.
pub fn TotalsFile.save(edit self, app: App, feed: Follower) {
  claim before write_totals(_, written) { written.describes(app.fleet, app.crowded_load) }
  claim if succeeds { @has_totals_of(app) }
  claim if fails { io.Folder.save failed _ }

  // Totals are only taken to be saved once they've been written.
  claim if @saved is some(kept) {
    if write_totals called { write_totals(totals: kept) returned _ } else { old @saved == kept }
  }

  // It only leaves the file alone if it has just found it as it was written.
  claim if succeeds and write_totals never called {
    any stat_of_totals(_) returned seen { seen is not none and seen == old @saved_stat }
  }

  current = @unsaved_totals(app, feed) else return
  write_totals(@folder, current)
  @record_saved(current, stat_of_totals(@folder))
}

// Starts to save in the background. If that fails, the next call tries again.
pub fn TotalsFile.autosave(edit self, app: App, feed: Follower) {
  claim before saver.start(totals) { totals.describes(app.fleet, app.crowded_load) }

  if @is_autosaving { return }
  saver.start(@unsaved_totals(app, feed) else return)
  @is_autosaving = true
}

pub fn TotalsFile.check_autosave(edit self) { @end_autosave(saver.outcome() else return) }

// Returns false if the program is told to stop meanwhile.
pub fn TotalsFile.wait_for_autosave(edit self) -> Bool {
  if @is_autosaving { @end_autosave(saver.wait_for_outcome() else return false) }
  true
}

fn TotalsFile.end_autosave(edit self, take outcome: saver.Outcome) {
  @is_autosaving = false
  match take outcome {
    :saved(totals, stat) => @record_saved(totals, stat)
    :failed(e) => @autosave_failure = e
  }
}

// Returns none if the file already holds them.
fn TotalsFile.unsaved_totals(edit self, app: App, feed: Follower) -> Snapshot? {
  current = Snapshot.new(app.fleet, app.crowded_load, feed.bookmark(), app.skipped?.lines else 0)
  found = stat_of_totals(@folder)
  if current == @saved and found is not none and found == @saved_stat { return none }

  // A save that fails may still have replaced the file.
  @saved = none
  current
}

fn TotalsFile.record_saved(edit self, take totals: Snapshot, stat: io.Stat?) {
  (@saved, @saved_stat) = (totals, stat)
  @autosave_failure = none
}
