// Draws a row for each of a route's stops, with its figures and a bar of its mean load.
import extra/tui { Frame, Style }
import ./names
import ./route_stops { MeanLoad, Stop }
import ./styles
import ./window { Window }

const min_bar_columns = 5
const part_blocks = ["", "▏", "▎", "▍", "▌", "▋", "▊", "▉"]

table Figure | title: Str {
  trips      | "Trips"
  on         | "On"
  off        | "Off"
  mean       | "Mean"
  peak       | "Peak"
  crowded    | "Crowded"
}

fn Figure.at(self, stop: Stop) -> Text {
  match self {
    :trips => "{stop.trips}"
    :on => "{stop.on}"
    :off => "{stop.off}"
    :mean => "{stop.mean_load()}"
    :peak => "{stop.peak_load}"
    :crowded => "{stop.crowded_trips}"
  }
}

// How many columns each part of a row has. A bar of `top_load` fills its part.
data Layout { name: Size, figures: List<Size>, bar: Size, top_load: MeanLoad }

pub fn draw(edit frame: Frame, stops: [Stop], chosen: Size) {
  require chosen < stops.size

  Window { first, end } = window.around(chosen, stops.size, frame.rows - 1)
  layout = Layout.new(stops, stops[first..end], frame.columns)
  frame.put(0, 0, " Stop", styles.heading)
  frame.put(1 + layout.name, 0, layout.line_up(figure => figure.title), styles.heading)
  for at in first..end {
    layout.draw_row(edit frame, 1 + at - first, stops[at], at == chosen)
  }
}

// The figures come first, and then the names. The bars have what's left.
fn Layout.new(stops: [Stop], in_view: [Stop], columns: Size) -> Layout {
  figures = Figure.all.map(figure => widest(figure.title, in_view.map(stop => figure.at(stop))))

  // The chosen stop's mark takes a column, and there's a space before each figure and the bar.
  room = columns - 1 - figures.sum() - (figures.size + 1)
  longest_name = widest("Stop", in_view.map(stop => copy stop.id.name))
  name = min(longest_name, max(room - min_bar_columns, names.min_columns))
  top_load = stops.map(stop => stop.mean_load()).max() else panic("a stop is chosen")
  Layout { name, figures, bar: max(room - name, 1), top_load }
}

fn widest(title: Str, cells: [Text]) -> Size {
  var columns = tui.display_width(title)
  for cell in cells { columns = max(columns, tui.display_width(cell)) }
  columns
}

fn Layout.line_up(self, cell: fn(Figure) -> Text) -> Text {
  Figure.all.map(figure => cell(figure).pad_start(@figures[Int(figure)] + 1)).join("")
}

fn Layout.draw_row(self, edit frame: Frame, row: Int, stop: Stop, is_chosen: Bool) {
  if is_chosen { frame.put(0, row, "▸", styles.heading) }
  frame.put(1, row, names.shorten(stop.id.name, @name), Style { reverse: is_chosen })

  figures = @line_up(figure => figure.at(stop))
  frame.put(1 + @name, row, figures, styles.plain)

  style = if stop.crowded_trips > 0 { styles.crowded } else { styles.corrected }
  frame.put(1 + @name + figures.size + 1, row, @bar_of(stop), style)
}

// A stop that anyone left aboard has a bar, even if its mean is rounded to 0.
fn Layout.bar_of(self, stop: Stop) -> Text {
  if stop.mean_load() == 0 { return part_blocks[min(stop.peak_load, 1)] }

  eighths = stop.mean_load().units.mul_div(@bar * 8, @top_load.units, :ceiling)
    else panic("no load is above the top one")
  "█".repeat(eighths / 8) + part_blocks[eighths % 8]
}
