// The list of vehicles, beside the panel that shows a run of the selected one.
import extra/term_ui as ui
import extra/tui { Style }
import ./app { App }
import ./faults { Fault }
import ./fleet { Vehicle }
import ./names
import ./panels
import ./profile
import ./run_panel
import ./styles

const max_id_columns = 12

const vehicle_columns = [
  ui.TableColumn { title: "Bus", width: :at_most(max_id_columns) },
  ui.TableColumn { title: "Load", width: :fit, align: :right },
  ui.TableColumn { title: "", width: :fill },
]

pub fn show(edit app: App) {
  if app.selected() is some(selected) {
    ui.row(() => {
      vehicle_list(edit app, selected)
      if app.vehicle() is some(vehicle) {
        ui.with_size((columns, _) => run_panel.show(app, vehicle, columns))
      }
    })
  } else {
    ui.panel("", height: :fill, () => ui.label("Waiting for the first door counts."))
  }
}

fn vehicle_list(edit app: App, selected: Size) {
  ui.panel("Fleet", width: :fixed(panels.list_columns), () => {
    chosen = ui.table_list(
      "vehicles",
      vehicle_columns,
      app.fleet.vehicles.size,
      selected,
      (row, column) => vehicle_cell(app, app.fleet.vehicles[row], column),
    )
    app.select(chosen)
  })
}

fn vehicle_cell(app: App, vehicle: Vehicle, column: Size) {
  match column {
    0 => id_cell(vehicle)
    1 => load_cell(app, vehicle)
    else => status_cell(vehicle, app.faults.get(vehicle.id))
  }
}

fn id_cell(vehicle: Vehicle) {
  style = if vehicle.is_excluded { styles.muted } else { styles.plain }
  ui.label(names.shorten(vehicle.id, max_id_columns), style: style)
}

fn load_cell(app: App, vehicle: Vehicle) {
  run = vehicle.latest_run()
  if run.status is not :under_way { return ui.label("0", style: styles.muted, align: :right) }

  load = profile.provisional(run).loads.last() else panic("a run has a call")
  style = if profile.is_crowded(load, app.crowded_load) { styles.crowded } else { styles.plain }
  ui.label("{load}", style: style, align: :right)
}

fn status_cell(vehicle: Vehicle, found: Fault?) {
  if vehicle.is_excluded {
    // A silent vehicle, or one with a dead door, is always highlighted.
    style = if found is some(:silent(_) | :dead_door(_)) { styles.warning } else { styles.muted }
    return note_cell("excluded", "ex", style)
  }

  match found {
    none => ui.label("")
    some(:silent(_)) => note_cell("silent", "si", styles.warning)
    some(:dead_door(dead)) => door_cell("{dead.door + 1}")
    some(:biased(some(door), _)) => door_cell("{door + 1}")
    some(:biased(none, _)) => door_cell("?")
  }
}

fn door_cell(number: Str) { note_cell("door {number}", "d{number}", styles.warning) }

// Long ids only leave room for the short form.
fn note_cell(full: Str, short: Str, style: Style) {
  ui.with_size(height: :fixed(1), (columns, _) => {
    ui.label(if full.size <= columns { full } else { short }, style: style)
  })
}
