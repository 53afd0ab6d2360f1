// Reads a file line by line while another program adds to it.
import codec
import io
import sha256 { Sha256 }

// A long feed is read in batches, so that keys are answered meanwhile.
pub const batch_lines = 20_000

// Identifies the part of a file that has been read.
pub data Bookmark { bytes: Size, sha256: Text }

// The file no longer holds what was read from it.
pub data Rewritten {}

pub Rewritten is Shown {
  fn text(self) -> LogLine { "the feed was truncated or rewritten" }
}

// `position` is the end of `last_line` in the file, and `buffer[used..]` is what comes after it.
pub type Follower {
  pub readonly path: Path,
  pub readonly position: Size = 0,
  hash: Sha256 = Sha256.new(),
  last_line: List<u8> = [],
  buffer: List<u8> = [],
  used: Size = 0,
}

pub fn Follower.new(path: Path) -> Follower { Follower { path } }

// A pipe is refused, since waiting on it would freeze the screen, and it can't be read twice.
pub fn open_plain_file(path: Path) -> io.File {
  file = io.open(path)
  match file.stat().kind {
    :file => file
    :folder => fail file.error(:is_folder)
    else => fail file.error(:not_file)
  }
}

// Returns none if no whole line is ready. One with no line break may still be being written.
pub fn Follower.next_line(edit self) -> List<u8>? {
  if not @buffer[@used..].has('\n') { @refill() }

  size = (try @buffer[@used..].find('\n')) + 1
  @last_line = @buffer[@used..@used + size]
  @used += size
  @position += size
  @hash.add(@last_line)
  @last_line
}

pub fn Follower.bookmark(self) -> Bookmark {
  Bookmark { bytes: @position, sha256: codec.hex(@hash.digest()) }
}

pub fn Follower.is_in_mid_line(self) -> Bool {
  @used < @buffer.size and not @buffer[@used..].has('\n')
}

// If the file can't be looked at, this goes by what it last held.
pub fn Follower.has_unread(self) -> Bool {
  size = open_plain_file(@path).size() catch _ { return @used < @buffer.size }
  size > @position
}

// The file is opened each time, so that a writer may replace it with a longer copy.
fn Follower.refill(edit self) {
  file = open_plain_file(@path)
  if file.read_exact(@position - @last_line.size, @last_line.size) != @last_line {
    fail Rewritten {}
  }

  var ahead = List<u8>(), at = @position
  while file.next_at(edit at) is some(chunk) {
    ahead.extend(chunk)
    if chunk.has('\n') { break }
  }

  (@buffer, @used) = (ahead, 0)
}
