// The screen's layout, its list of vehicles, and the keys.
import extra/term_ui as ui
import extra/tui { Style }
import ./app { App, WriteOutcome }
import ./bias { Bias }
import ./fleet { Vehicle }
import ./names
import ./profile
import ./route_view
import ./run_panel
import ./styles

const bus_keys = [
  ("↑↓←→", "move"),
  ("[ ]", "run"),
  ("f", "follow"),
  ("r", "raw"),
  ("x", "exclude"),
  ("Tab", "routes"),
]

const route_keys = [("↑↓", "route"), ("←→", "stop"), ("Enter", "peak's bus"), ("Tab", "buses")]
const shared_keys = [("w", "write"), ("Space", "pause"), ("q", "quit")]

const max_id_columns = 12

const vehicle_columns = [
  ui.TableColumn { title: "Bus", width: :at_most(max_id_columns) },
  ui.TableColumn { title: "Load", width: :fit, align: :right },
  ui.TableColumn { title: "", width: :fill },
]

pub fn show(edit app: App) {
  handle_keys(edit app)
  header(app)
  if app.shows_routes { route_view.show(edit app) } else { bus_view(edit app) }

  warnings(app)
  if app.last_write is some(outcome) { write_outcome(outcome) }
  if app.shows_routes { key_help(route_keys) } else { key_help(bus_keys) }
}

fn bus_view(edit app: App) {
  if app.selected() is some(selected) {
    ui.row(() => {
      vehicle_list(edit app, selected)
      if app.vehicle() is some(vehicle) {
        ui.with_size((columns, _) => run_panel.show(app, vehicle, columns))
      }
    })
  } else {
    ui.panel("", height: :fill, () => ui.label("Waiting for the first door counts."))
  }
}

// main handles w, since it has the files.
fn handle_keys(edit app: App) {
  if ui.is_pressed(:tab) { app.switch_view() }
  if ui.is_pressed(:char(' ')) { app.is_paused = not app.is_paused }
  if ui.is_pressed(:char('q')) { ui.quit() }
  if app.shows_routes { handle_route_keys(edit app) } else { handle_bus_keys(edit app) }
}

fn handle_bus_keys(edit app: App) {
  if ui.is_pressed(:left) { app.move_by_stops(-1) }
  if ui.is_pressed(:right) { app.move_by_stops(1) }
  if ui.is_pressed(:char('[')) { app.move_by_runs(-1) }
  if ui.is_pressed(:char(']')) { app.move_by_runs(1) }
  if ui.is_pressed(:char('f')) { app.follow() }
  if ui.is_pressed(:char('r')) { app.shows_raw = not app.shows_raw }
  if ui.is_pressed(:char('x')) { app.toggle_exclusion() }
}

fn handle_route_keys(edit app: App) {
  if ui.is_pressed(:left) { app.move_by_route_stops(-1) }
  if ui.is_pressed(:right) { app.move_by_route_stops(1) }
  if ui.is_pressed(:enter) { app.open_peak() }
}

// The bus view's line takes all of 80 columns, so the keys stand out by their style and not by
// gaps.
fn key_help(own_keys: [(Str, Str)]) {
  var line = List<tui.Run>()
  for (key, action) in own_keys + shared_keys {
    line.push(tui.Run {
      text: if line.is_empty() { "{key}" } else { " {key}" },
      style: styles.heading,
    })

    line.push(tui.Run { text: " {action}", style: styles.muted })
  }

  ui.styled_text(line, wraps: false)
}

fn header(app: App) {
  excluded = app.fleet.vehicles.count(vehicle => vehicle.is_excluded)
  runs = "{app.totals.corrected_runs} corrected, {app.totals.rejected_runs} rejected"
  ui.row(gap: 2, () => {
    ui.label("Riders: {app.totals.riders.with_commas()}", style: styles.heading)
    ui.label("Runs: {runs}")
    if excluded > 0 { ui.label("Excluded: {excluded}") }
    if app.is_paused { ui.label("Paused", style: styles.warning) }
    ui.label("line {app.lines_read}", style: styles.muted, align: :right, width: :fill)
  })
}

fn vehicle_list(edit app: App, selected: Size) {
  ui.panel("Fleet", width: :fixed(23), () => {
    chosen = ui.table_list(
      "vehicles",
      vehicle_columns,
      app.fleet.vehicles.size,
      selected,
      (row, column) => vehicle_cell(app, app.fleet.vehicles[row], column),
    )
    app.select(chosen)
  })
}

fn vehicle_cell(app: App, vehicle: Vehicle, column: Size) {
  match column {
    0 => id_cell(vehicle)
    1 => load_cell(app, vehicle)
    else => status_cell(vehicle, app.biases.get(vehicle.id))
  }
}

fn status_cell(vehicle: Vehicle, found: Bias?) {
  if vehicle.is_excluded {
    // A silent vehicle, or one with a dead door, is always highlighted.
    style = if found is some(:silent(_) | :dead(_)) { styles.warning } else { styles.muted }
    note_cell("excluded", "ex", style)
  } else if found is some(:silent(_)) {
    note_cell("silent", "si", styles.warning)
  } else if found is some(blamed) {
    number = if blamed.door() is some(door) { "{door + 1}" } else { "?" }
    note_cell("door {number}", "d{number}", styles.warning)
  } else {
    ui.label("")
  }
}

fn id_cell(vehicle: Vehicle) {
  style = if vehicle.is_excluded { styles.muted } else { styles.plain }
  ui.label(names.shorten(vehicle.id, max_id_columns), style: style)
}

// Long ids only leave room for the short form.
fn note_cell(full: Str, short: Str, style: Style) {
  ui.with_size(height: :fixed(1), (columns, _) => {
    ui.label(if full.size <= columns { full } else { short }, style: style)
  })
}

fn load_cell(app: App, vehicle: Vehicle) {
  run = vehicle.latest_run()
  if run.status is not :under_way { return ui.label("0", style: styles.muted, align: :right) }

  load = profile.provisional(run).loads.last() else panic("a run has a stop")
  style = if profile.is_crowded(load, app.crowded_load) { styles.crowded } else { styles.plain }
  ui.label("{load}", style: style, align: :right)
}

fn warnings(app: App) {
  if app.skipped is some(skipped) {
    latest = "Line {skipped.latest_line}: {skipped.problem.message}"
    ui.label("{skipped.lines.with_noun("line", "lines")} skipped. {latest}", style: styles.warning)
  }

  if app.save_warning is some(warning) { ui.label(warning, style: styles.warning) }
  if app.feed_warning is some(warning) { ui.label(warning, style: styles.warning) }
}

fn write_outcome(outcome: WriteOutcome) {
  match outcome {
    :written(line) =>
      ui.label("totals.json, routes.csv and calls.csv are written, up to line {line}.")
    :no_totals(e) => ui.label("Can't write totals.json: {e.reason}", style: styles.warning)
    :no_sheet(e) => ui.label("Can't write {e}", style: styles.warning)
  }
}
