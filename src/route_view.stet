// The list of routes, and the panel that shows the chosen one.
import extra/term_ui as ui
import ./app { App }
import ./names
import ./panels
import ./profile { CrowdedLoad }
import ./route_stops { Stop }
import ./routes { Route }
import ./stop_table
import ./styles

const route_columns = [
  ui.TableColumn { title: "Route", width: :fill },
  ui.TableColumn { title: "Riders", width: :fit, align: :right },
  ui.TableColumn { title: "", width: :fixed(1) },
]

pub fn show(edit app: App) {
  if app.browser.routes.is_empty() {
    return ui.panel("", height: :fill, () => ui.label("No finished runs to show."))
  }

  ui.row(() => {
    route_list(edit app)
    if app.browser.route() is some(route) {
      ui.with_size((columns, _) => route_panel(app, route, columns))
    }
  })
}

fn route_list(edit app: App) {
  ui.panel("Routes", width: :fixed(panels.list_columns), () => {
    chosen = ui.table_list(
      "routes",
      route_columns,
      app.browser.routes.size,
      app.browser.route_at,
      (row, column) => route_cell(app.browser.routes[row], column, app.crowded_load),
    )
    app.select_route(chosen)
  })
}

fn route_cell(route: Route, column: Size, crowded_load: CrowdedLoad) {
  match column {
    0 => ui.with_size(
      height: :fixed(1),
      (columns, _) => ui.label(names.shorten(route.name, columns)),
    )
    1 => ui.label(route.riders.with_commas(), align: :right)
    else => ui.label(
      if profile.is_crowded(route.peak_load, crowded_load) { "!" } else { "" },
      style: styles.crowded,
    )
  }
}

fn route_panel(app: App, route: Route, columns: Size) {
  ui.panel(
    names.in_line("Route ", route.name, "", panels.title_room(columns)),
    height: :fill,
    () => {
      ui.label(
        "{route.riders.with_noun("rider", "riders")}, {route.stayed_aboard} stayed aboard",
        style: styles.heading,
      )
      ui.label("Trips: {route.trips.size} corrected, {route.rejected_trips} rejected")
      stop = app.browser.stop() else return ui.label("No stops to show.", style: styles.muted)

      ui.canvas((edit frame) => stop_table.draw(edit frame, app.browser.stops, app.browser.stop_at))
      ui.label(stop_details(stop, app.browser.stops.size, panels.line_room(columns)))
    },
  )
}

// This has more room for the name than the stop's row does.
fn stop_details(stop: Stop, stops: Size, columns: Int) -> Text {
  names.in_line("Stop {stop.order} of {stops}: ", stop.id.name, "", columns)
}
