// The keys, and what's drawn around either view: the header, the warnings and the line of help.
import extra/term_ui as ui
import extra/tui
import ./app { App, WriteOutcome }
import ./bus_view
import ./route_view
import ./styles

const bus_keys = [
  ("↑↓←→", "move"),
  ("[ ]", "run"),
  ("f", "follow"),
  ("r", "raw"),
  ("x", "exclude"),
  ("Tab", "routes"),
]

const route_keys = [("↑↓", "route"), ("←→", "stop"), ("Enter", "peak's bus"), ("Tab", "buses")]
const shared_keys = [("w", "write"), ("Space", "pause"), ("q", "quit")]

pub fn show(edit app: App) {
  handle_keys(edit app)
  header(app)
  if app.shows_routes { route_view.show(edit app) } else { bus_view.show(edit app) }

  warnings(app)
  if app.last_write is some(outcome) { write_outcome(outcome) }
  if app.shows_routes { key_help(route_keys) } else { key_help(bus_keys) }
}

// main handles w, since it has the files.
fn handle_keys(edit app: App) {
  if ui.is_pressed(:tab) { app.switch_view() }
  if ui.is_pressed(:char(' ')) { app.is_paused = not app.is_paused }
  if ui.is_pressed(:char('q')) { ui.quit() }
  if app.shows_routes { handle_route_keys(edit app) } else { handle_bus_keys(edit app) }
}

fn handle_bus_keys(edit app: App) {
  if ui.is_pressed(:left) { app.move_by_calls(-1) }
  if ui.is_pressed(:right) { app.move_by_calls(1) }
  if ui.is_pressed(:char('[')) { app.move_by_runs(-1) }
  if ui.is_pressed(:char(']')) { app.move_by_runs(1) }
  if ui.is_pressed(:char('f')) { app.follow() }
  if ui.is_pressed(:char('r')) { app.shows_raw = not app.shows_raw }
  if ui.is_pressed(:char('x')) { app.toggle_exclusion() }
}

fn handle_route_keys(edit app: App) {
  if ui.is_pressed(:left) { app.move_by_route_stops(-1) }
  if ui.is_pressed(:right) { app.move_by_route_stops(1) }
  if ui.is_pressed(:enter) { app.open_peak() }
}

// The bus view's line takes all of 80 columns, so the keys stand out by their style and not by
// gaps.
fn key_help(own_keys: [(Str, Str)]) {
  var line = List<tui.Run>()
  for (key, action) in own_keys + shared_keys {
    line.push(tui.Run {
      text: if line.is_empty() { "{key}" } else { " {key}" },
      style: styles.heading,
    })

    line.push(tui.Run { text: " {action}", style: styles.muted })
  }

  ui.styled_text(line, wraps: false)
}

fn header(app: App) {
  excluded = app.fleet.vehicles.count(vehicle => vehicle.is_excluded)
  runs = "{app.totals.corrected_runs} corrected, {app.totals.rejected_runs} rejected"
  ui.row(gap: 2, () => {
    ui.label("Riders: {app.totals.riders.with_commas()}", style: styles.heading)
    ui.label("Runs: {runs}")
    if excluded > 0 { ui.label("Excluded: {excluded}") }
    if app.is_paused { ui.label("Paused", style: styles.warning) }
    ui.label("line {app.lines_read}", style: styles.muted, align: :right, width: :fill)
  })
}

fn warnings(app: App) {
  if app.skipped is some(skipped) {
    latest = "Line {skipped.latest_line}: {skipped.problem.message}"
    ui.label("{skipped.lines.with_noun("line", "lines")} skipped. {latest}", style: styles.warning)
  }

  if app.save_warning is some(warning) { ui.label(warning, style: styles.warning) }
  if app.feed_warning is some(warning) { ui.label(warning, style: styles.warning) }
}

fn write_outcome(outcome: WriteOutcome) {
  match outcome {
    :written(line) =>
      ui.label("totals.json, routes.csv and calls.csv are written, up to line {line}.")
    :no_totals(e) => ui.label("Can't write totals.json: {e.reason}", style: styles.warning)
    :no_sheet(e) => ui.label("Can't write {e}", style: styles.warning)
  }
}
