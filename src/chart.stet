// Draws a load profile as a bar for each call, with its trips above and its counts below.
import extra/tui { Frame, Style }
import ./counts { Count, People }
import ./profile { CrowdedLoad, Profile }
import ./styles
import ./window { Window }

const min_call_width = 2
const max_call_width = 6
const eighths = [" ", "▁", "▂", "▃", "▄", "▅", "▆", "▇", "█"]

// Counts that differ from `raw` are marked. A bar of `top_load` fills the height.
pub data Chart {
  shown: read Profile,
  raw: [Count],
  cursor: Size,
  crowded_load: CrowdedLoad,
  top_load: People,
  bar_style: Style,
}

// The calls in `first..end` are in view. The bars stand on the row `axis`.
data Layout {
  margin: Size,
  call_width: Size,
  first: Size,
  end: Size,
  axis: Int,
  bar_rows: Int,
  has_numbers: Bool,
}

pub fn Chart.draw(self, edit frame: Frame) {
  layout = @layout(frame.columns, frame.rows)
  @draw_scale(edit frame, layout)
  @draw_trips(edit frame, layout)
  for call in layout.first..layout.end {
    @draw_bar(edit frame, layout, call)
    if layout.has_numbers { @draw_counts(edit frame, layout, call) }
  }

  layout.put_at_call(edit frame, @cursor, layout.axis, "▲", styles.heading)
}

// The shape of the whole run matters most, so the numbers are dropped before it has to scroll.
fn Chart.layout(self, columns: Size, rows: Size) -> Layout {
  calls = @shown.loads.size
  margin = max("{@crowded_load}".size, "off".size) + 1
  room = columns - margin - 1
  call_width = (room / calls).clamp(min_call_width, max_call_width)
  Window { first, end } = window.around(@cursor, calls, room / call_width)

  has_numbers = @shown.loads[first..end].all(load => "{load}".size < call_width)
    and @shown.counts[first..end].all(count => "{max(count.on, count.off)}".size < call_width)
  axis = rows - if has_numbers { 3 } else { 1 }

  // Above the tallest bar are its load and the trips' names.
  Layout { margin, call_width, first, end, axis, bar_rows: max(axis - 2, 1), has_numbers }
}

fn Layout.column(self, call: Size) -> Int { @margin + (call - @first) * @call_width }

// The text lines up with the right edge of the call's bar.
fn Layout.put_at_call(self, edit frame: Frame, call: Size, row: Int, text: Str, style: Style) {
  frame.put(@column(call + 1) - 1 - text.char_count(), row, text, style)
}

// This rounds up, so that one passenger can be told from none.
fn Chart.height_in_eighths(self, layout: Layout, load: People) -> Int {
  load.mul_div(layout.bar_rows * 8, @top_load, :ceiling) else panic("no load is above the top one")
}

fn Chart.draw_scale(self, edit frame: Frame, layout: Layout) {
  width = max(frame.columns - layout.margin, 0)
  crowded_row = layout.axis - @height_in_eighths(layout, @crowded_load).ceil_div(8)
  frame.put(0, crowded_row, "{@crowded_load}".pad_start(layout.margin - 1), styles.muted)
  frame.put(layout.margin, crowded_row, "┄".repeat(width), styles.muted)
  frame.put(layout.margin - 2, layout.axis, "0 " + "─".repeat(width), styles.muted)
  if layout.first > 0 {
    frame.put(layout.margin - 1, layout.axis, "«", styles.heading)
  }

  if layout.end < @shown.loads.size {
    frame.put(frame.columns - 1, layout.axis, "»", styles.heading)
  }

  if layout.has_numbers {
    frame.put(layout.margin - 3, layout.axis + 1, "on", styles.muted)
    frame.put(layout.margin - 4, layout.axis + 2, "off", styles.muted)
  }
}

fn Chart.draw_trips(self, edit frame: Frame, layout: Layout) {
  for trip in @shown.trips {
    first = max(trip.first, layout.first)
    end = min(trip.end, layout.end)
    if first >= end { continue }

    right = if end == layout.end { frame.columns } else { layout.column(end) }
    label = tui.truncate("▏{trip.name}", max(right - layout.column(first), 0))
    frame.put(layout.column(first), 0, label, styles.muted)
  }
}

fn Chart.draw_bar(self, edit frame: Frame, layout: Layout, call: Size) {
  load = @shown.loads[call]
  is_crowded = profile.is_crowded(load, @crowded_load)
  style = if is_crowded { styles.crowded } else { @bar_style }
  height = @height_in_eighths(layout, load)
  for row in 0..height.ceil_div(8) {
    blocks = eighths[min(height - 8 * row, 8)].repeat(layout.call_width - 1)
    layout.put_at_call(edit frame, call, layout.axis - 1 - row, blocks, style)
  }

  // The double line shows a crowded stretch on a terminal with no color.
  if is_crowded {
    frame.put(layout.column(call), layout.axis, "═".repeat(layout.call_width), style)
  }

  var above = layout.axis - 1 - height.ceil_div(8)
  if layout.has_numbers {
    layout.put_at_call(edit frame, call, above, "{load}", style)
    above -= 1
  }

  if @shown.is_overdrawn(call) {
    layout.put_at_call(edit frame, call, above, "!", styles.warning)
  }
}

fn Chart.draw_counts(self, edit frame: Frame, layout: Layout, call: Size) {
  count = @shown.counts[call]
  for row, (people, counted) in [(count.on, @raw[call].on), (count.off, @raw[call].off)] {
    style = if people == counted { styles.plain } else { styles.changed }
    layout.put_at_call(edit frame, call, layout.axis + 1 + row, "{people}", style)
  }
}
