// Carries on from the totals that an earlier start saved in a folder.
import error
import io
import json
import ./app { App }
import ./follower { Bookmark, Follower, batch_lines }
import ./profile { CrowdedLoad }
import ./runs { Percent }
import ./saver { totals_name }
import ./snapshot { Snapshot }

const default_max_correction = 10
const default_crowded_load = 50

// Reads `feed` as far as the totals in `folder` go, if it has any.
pub fn from_folder(
  folder: io.Folder,
  edit feed: Follower,
  max_correction: Percent?,
  crowded_load: CrowdedLoad?,
) -> App {
  // It only starts afresh if there are no totals, and never because they couldn't be read.
  claim if succeeds {
    io.Folder.read failed io.Error { reason: :missing, .. }
      or json.decode_saved<Snapshot> returned _
  }

  // It only starts if every exclusion that it read is back in force, and it adds no other.
  claim if succeeds {
    every json.decode_saved<Snapshot>(_) returned kept {
      every id: Text { result.fleet.excludes(id) == kept.excluded.has(id) }
    }
  }

  // A limit that's given wins. Otherwise it's the saved one, or 10 if there are no totals.
  claim if succeeds {
    every json.decode_saved<Snapshot>(_) returned kept {
      result.fleet.max_correction == (max_correction else kept.max_correction_percent)
    }
  }

  claim if succeeds and json.decode_saved<Snapshot> never called {
    result.fleet.max_correction == (max_correction else 10)
  }

  // So does a crowded load. Otherwise it's the one that the totals were counted by, or else 50.
  claim if succeeds {
    every json.decode_saved<Snapshot>(_) returned kept {
      result.crowded_load == (crowded_load else kept.crowded_load else 50)
    }
  }

  claim if succeeds and json.decode_saved<Snapshot> never called {
    result.crowded_load == (crowded_load else 50)
  }

  found = read_totals(folder)
  limit = max_correction else found?.max_correction_percent else default_max_correction
  crowded = crowded_load else found?.crowded_load else default_crowded_load
  var app = App.new(limit, crowded)
  earlier = found else return app

  catch_up(edit app, edit feed, earlier.feed)
  for done, id in earlier.excluded {
    invariant every each: Text {
      app.fleet.excludes(each) == earlier.excluded[..done].has(each)
    }

    at = app.fleet.find(id)
      else fail error.other("totals.json excludes {id}, which isn't in the feed")
    app.set_excluded(at, true)
  }

  app
}

fn read_totals(folder: io.Folder) -> Snapshot? {
  bytes = folder.read(totals_name) catch io.Error { reason: :missing, .. } { return none }
  json.decode_saved<Snapshot>(bytes) catch e { fail error.other("totals.json is damaged: {e}") }
}

// Totals that came from other counts can't be worked out again, so they mustn't be overwritten.
fn catch_up(edit app: App, edit feed: Follower, bookmark: Bookmark) {
  claim every id: Text { app.fleet.excludes(id) == (old app).fleet.excludes(id) }

  var lines = List<List<u8>>()
  while feed.position < bookmark.bytes {
    lines.push(feed.next_line() else break)
    if lines.size == batch_lines { app.add_lines(replace(edit lines, [])) }
  }

  if feed.bookmark() != bookmark {
    fail error.other("totals.json was made from a different feed, so choose another folder")
  }

  app.add_lines(lines)
}
