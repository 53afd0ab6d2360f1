// Connects the app to its files.
import ./app { App }
import ./follower { Follower }

// A long feed is read in batches, so that keys are answered meanwhile.
pub const batch_lines = 20_000

pub type Monitor { pub app: App, feed: Follower }

pub fn Monitor.new(take app: App, feed_path: Path) -> Monitor {
  Monitor { app, feed: Follower.new(feed_path) }
}

// A failure is shown on the screen, and the next call tries again.
pub fn Monitor.read_feed(edit self, max_lines: Size) {
  var lines = List<List<u8>>()
  @app.feed_warning = none
  while lines.size < max_lines {
    line = @feed.next_line() catch e {
      @app.feed_warning = "Can't read the feed: {e}"
      break
    }

    if line is none and @feed.is_in_mid_line() {
      @app.feed_warning = "Waiting for the feed's last line to end."
    }

    lines.push(line else break)
  }

  @app.add_lines(lines)
}
