// Names come from the feed and may be of any length, so they give way to the numbers beside them.
import unicode
import extra/tui

// However little room there is, a name keeps this many columns.
pub const min_columns = 7

// The middle is left out, since stops and vehicles often differ only in how their names end.
pub fn shorten(name: Str, columns: Int) -> Text {
  room = max(columns, min_columns)
  if unicode.display_width(name) <= room { return name }

  start = unicode.truncate(name, (room - 1) / 2, "")
  start + unicode.truncate_start(name, room - unicode.display_width(start))
}

// Joins the three, and shortens the name if they wouldn't fit.
pub fn in_line(before: Str, name: Str, after: Str, columns: Int) -> Text {
  room = columns - tui.display_width(before) - tui.display_width(after)
  "{before}{shorten(name, room)}{after}"
}
