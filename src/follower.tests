import system { FakeDisk }

with Fs, Disk, FileInfo, FileControl = FakeDisk.new()

fn Follower.ready_lines(edit self) -> List<Text> {
  var lines = List<Text>()
  while @next_line() is some(line) { lines.push(line.utf8_lossy()) }
  lines
}

test "each line is read once, wherever the writer pauses" {
  text = "one\n\ntwo\r\nthree\n"
  written = text[..each(0..text.size)]
  var reader = Follower.new("feed")
  io.save("feed", written)
  early = reader.ready_lines()
  expect reader.is_in_mid_line() == not (written.is_empty() or written.ends_with("\n"))

  io.save("feed", text)
  expect early + reader.ready_lines() == ["one\n", "\n", "two\r\n", "three\n"]
  expect not reader.is_in_mid_line()
  expect reader.bookmark() == Bookmark { bytes: text.size, sha256: codec.hex(sha256.sha256(text)) }
}

test "a line can be longer than one read" {
  long = "x".repeat(300_000) + "\n"
  io.save("feed", "a\n{long}b\n")
  var reader = Follower.new("feed")
  expect reader.ready_lines() == ["a\n", long, "b\n"]
}

test "a file that's truncated or rewritten isn't read from the middle" {
  io.save("feed", "one\n")
  var reader = Follower.new("feed")
  _ = reader.ready_lines()
  io.save("feed", each("", "uno\ndos\n"))
  expect reader.next_line() fails Rewritten {}
}

test "a file that has gone has unread lines just if it had when it was last read" {
  lines = each(1, 2)
  io.save("feed", "one\ntwo\n")
  var reader = Follower.new("feed")
  for _ in 0..lines { _ = reader.next_line() }
  io.remove("feed")
  expect reader.has_unread() == (lines == 1)
}
