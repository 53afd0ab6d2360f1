// What the analyst is looking at, and what they can do to it. There are no ports here.
import io
import ./faults { Fault }
import ./feed
import ./fleet { Fleet, Totals, Vehicle }
import ./profile { CrowdedLoad }
import ./route_browser { RouteBrowser }
import ./runs { Percent }
import ./sheet_files { Unwritten }

// How many of the feed's lines couldn't be read, and the latest of them.
pub data Skipped { lines: Int, latest_line: Int, problem: feed.Problem }

// A call in one of the selected vehicle's runs.
pub data Cursor { run: Size, call: Size }

// What came of writing the three files, for w or on the way out.
pub type WriteOutcome = written(lines_read: Int) | no_totals(io.Error) | no_sheet(Unwritten)

// `totals` and `faults` are as of the last `review`, since they take a look at the whole fleet.
pub type App {
  pub readonly fleet: Fleet,
  pub readonly crowded_load: CrowdedLoad,
  pub readonly totals: Totals = Totals {},
  pub readonly faults: Map<Text, Fault> = Map(),
  pub readonly shows_routes: Bool = false,
  // This is only kept up to date while the routes are shown.
  pub readonly browser: RouteBrowser = RouteBrowser.new(),
  pub readonly lines_read: Int = 0,
  pub readonly skipped: Skipped? = none,
  pub feed_warning: Text? = none,
  pub save_warning: Text? = none,
  pub last_write: WriteOutcome? = none,
  pub is_paused: Bool = false,
  pub shows_raw: Bool = false,
  selected_id: Text? = none,
  // While this is none, the cursor follows the vehicle's latest call.
  pinned: Cursor? = none,
}
  // No other module ever sees totals or faults that are out of date.
  claim every method except [add_line] {
    if are_current(old @totals, old @faults, old @fleet, old @crowded_load) {
      are_current(@totals, @faults, @fleet, @crowded_load)
    }
  }
  // The same goes for the routes, while they are shown.
  claim every method except [add_line] {
    if @shows_routes and (not old @shows_routes or (old @browser).is_current(old @fleet)) {
      @browser.is_current(@fleet)
    }
  }
  // Nothing in the feed, and no other key, changes which vehicles are excluded.
  claim every method except [toggle_exclusion, set_excluded] {
    every id: Text { @fleet.excludes(id) == (old @fleet).excludes(id) }
  }
  claim every method { @fleet.max_correction == old @fleet.max_correction }
  claim every method { @crowded_load == old @crowded_load }

pub fn App.new(max_correction: Percent, crowded_load: CrowdedLoad) -> App {
  claim are_current(result.totals, result.faults, result.fleet, crowded_load)
    and not result.shows_routes

  var fresh = App { fleet: Fleet.new(max_correction), crowded_load }
  fresh.review()
  fresh
}

pub fn App.add_lines(edit self, lines: [List<u8>]) {
  if lines.is_empty() { return }
  for line in lines { @add_line(line) }
  @review()

  if @selected_id is none { @selected_id = @fleet.vehicles.first()?.id }
}

fn App.add_line(edit self, line: [u8]) {
  @lines_read += 1
  parsed = feed.parse_line(line) catch problem {
    @skipped = Skipped { lines: (@skipped?.lines else 0) + 1, latest_line: @lines_read, problem }
    return
  }

  if parsed is some(report) { @fleet.record(report) }
}

fn App.review(edit self) {
  @totals = @fleet.totals(@crowded_load)
  @faults = faults.find_all(@fleet)
  if @shows_routes { @browser.refresh(@fleet, @crowded_load) }
}

spec fn are_current(
  totals: Totals,
  found: Map<Text, Fault>,
  buses: Fleet,
  crowded_load: Int,
) -> Bool {
  buses.has_totals(totals, crowded_load)
    and faults.are_found_in(found, buses)
    and found == faults.find_all(buses)
}

// The selected vehicle's place in the fleet, which changes as others start to report.
pub fn App.selected(self) -> Size? { @fleet.find(try @selected_id) }

pub fn App.vehicle(self) -> read Vehicle? { @fleet.vehicles[try @selected()] }

pub fn App.select(edit self, at: Size) {
  if at == @selected() { return }
  @selected_id = @fleet.vehicles[at].id
  @follow()
}

pub fn App.toggle_exclusion(edit self) {
  claim every at, vehicle in (old @fleet).vehicles {
    if vehicle.id == old @selected_id {
      @fleet.only_differs_by_exclusion(old @fleet, at, not vehicle.is_excluded)
    }
  }

  at = @selected() else return
  @set_excluded(at, not @fleet.vehicles[at].is_excluded)
}

pub fn App.set_excluded(edit self, at: Size, is_excluded: Bool) {
  require at < @fleet.vehicles.size
  claim @fleet.only_differs_by_exclusion(old @fleet, at, is_excluded)
  claim every id: Text {
    @fleet.excludes(id)
      == if id == (old @fleet).vehicles[at].id { is_excluded } else { (old @fleet).excludes(id) }
  }

  @fleet.set_excluded(at, is_excluded)
  @review()
  if @last_write is some(:written(_)) { @last_write = none }
}

pub fn App.is_following(self) -> Bool { @pinned is none }

pub fn App.follow(edit self) { @pinned = none }

// `selected` has to be the selected vehicle.
pub fn App.cursor_on(self, selected: Vehicle) -> Cursor {
  @pinned else Cursor { run: selected.runs.size - 1, call: selected.latest_run().calls.size - 1 }
}

pub fn App.move_by_calls(edit self, step: Int) {
  selected = @vehicle() else return
  cursor = @cursor_on(selected)
  last_call = selected.runs[cursor.run].calls.size - 1
  @pinned = Cursor { ..cursor, call: (cursor.call + step).clamp(0, last_call) }
}

pub fn App.move_by_runs(edit self, step: Int) {
  selected = @vehicle() else return
  run = @cursor_on(selected).run + step
  if 0 <= run < selected.runs.size { @pinned = Cursor { run, call: 0 } }
}

pub fn App.switch_view(edit self) {
  @shows_routes = not @shows_routes
  if @shows_routes { @browser.refresh(@fleet, @crowded_load) }
}

pub fn App.select_route(edit self, at: Size) {
  require @shows_routes

  if at != @browser.route_at { @browser.open_route(at, @fleet, @crowded_load) }
}

pub fn App.move_by_route_stops(edit self, step: Int) { @browser.move_by_stops(step) }

// Opens the bus view at the call that had the chosen stop's peak.
pub fn App.open_peak(edit self) {
  require @shows_routes

  peak = @browser.stop()?.peak_call else return
  @select(peak.vehicle)
  @pinned = Cursor { run: peak.run, call: peak.call }
  @shows_routes = false
}
