// What's written in routes.csv and calls.csv.
import csv
import ./counts { People }
import ./fleet { Fleet, Vehicle }
import ./profile { CrowdedLoad }
import ./route_stops { MeanLoad }
import ./routes
import ./runs { Run }

// The fields of these two are the files' columns.
data RouteRow {
  route: Text,
  order: Size,
  stop: Text,
  trips: Int,
  on: People,
  off: People,
  mean_load: MeanLoad,
  peak_load: People,
  crowded_trips: Int,
}

// `run` counts the vehicle's runs from 1.
data CallRow {
  vehicle: Text,
  run: Int,
  trip: Text,
  stop: Text,
  status: Verdict,
  raw_on: People,
  raw_off: People,
  on: People? = none,
  off: People? = none,
  load: People? = none,
}

type Verdict = corrected | rejected

RouteRow is csv.Csv
CallRow is csv.Csv

pub fn routes_csv(buses: Fleet, crowded_load: CrowdedLoad) -> Text {
  to_csv(route_rows(buses, crowded_load))
}

pub fn calls_csv(buses: Fleet) -> Text { to_csv(call_rows(buses)) }

fn route_rows(buses: Fleet, crowded_load: CrowdedLoad) -> List<RouteRow> {
  claim result.sum(row => row.on) == buses.riders()
  claim every row in result { 0 <= row.crowded_trips <= row.trips }

  found = routes.find_all(buses)
  var rows = List<RouteRow>()
  for at, route in found {
    invariant rows.sum(row => row.on) == found[..at].sum(each => each.riders)

    rows += route_stops.find_all(buses, route, crowded_load).map(stop => RouteRow {
      route: route.name,
      order: stop.order,
      stop: stop.id.name,
      trips: stop.trips,
      on: stop.on,
      off: stop.off,
      mean_load: stop.mean_load(),
      peak_load: stop.peak_load,
      crowded_trips: stop.crowded_trips,
    })
  }

  rows
}

fn call_rows(buses: Fleet) -> List<CallRow> {
  claim result.sum(row => row.on else 0) == buses.riders()
  claim every row in result { not buses.excludes(row.vehicle) }
  claim result.size == buses.included().sum(vehicle => vehicle.runs.sum(run => finished_calls(run)))

  var rows = List<CallRow>()
  for vehicle in buses.vehicles {
    if not vehicle.is_excluded { rows += rows_of_vehicle(vehicle) }
  }

  rows
}

fn rows_of_vehicle(vehicle: Vehicle) -> List<CallRow> {
  claim result.sum(row => row.on else 0) == vehicle.riders()
  claim result.size == vehicle.runs.sum(run => finished_calls(run))
  claim every row in result { row.vehicle == vehicle.id }

  var rows = List<CallRow>()
  for at, run in vehicle.runs { rows += rows_of_run(vehicle.id, at + 1, run) }
  rows
}

fn rows_of_run(vehicle: Str, run: Int, made: Run) -> List<CallRow> {
  claim result.sum(row => row.on else 0) == fleet.corrected_boardings(made)
  claim result.size == finished_calls(made) and every row in result { row.vehicle == vehicle }

  if made.status is :under_way { return [] }

  raw = made.raw_counts()
  known = profile.best_known(made)
  List.filled_by(made.calls.size, at => {
    row = CallRow {
      vehicle,
      run,
      trip: made.calls[at].trip,
      stop: made.calls[at].stop,
      status: :rejected,
      raw_on: raw[at].on,
      raw_off: raw[at].off,
    }

    if made.status is :rejected(_) { return row }

    fixed = known.counts[at]
    CallRow { ..row, status: :corrected, on: fixed.on, off: fixed.off, load: known.loads[at] }
  })
}

// `for_people` would alter names such as `@Mall`, to keep a spreadsheet from running them.
fn to_csv<Row: csv.Csv>(rows: [Row]) -> Text {
  var sheet = csv.Writer.for_programs(',', line_ending: :lf)
  sheet.write_header<Row>()
  for row in rows {
    sheet.write_record(row) catch _ { panic("a row fits its own header") }
  }

  sheet.take_text()
}

spec fn finished_calls(run: Run) -> Int {
  if run.status is :under_way { 0 } else { run.calls.size }
}
