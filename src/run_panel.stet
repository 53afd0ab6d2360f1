// The panel that shows one run of the selected vehicle.
import extra/term_ui as ui
import extra/tui { Style }
import ./app { App }
import ./chart { Chart }
import ./counts { Count, People }
import ./faults { Fault }
import ./fleet { Vehicle }
import ./names
import ./panels
import ./profile { Profile, Stretch }
import ./runs { Run }
import ./styles
import ./window

const max_run_marks = 7

pub fn show(app: App, vehicle: Vehicle, columns: Size) {
  cursor = app.cursor_on(vehicle)
  run = vehicle.runs[cursor.run]
  raw = profile.provisional(run)
  best = profile.best_known(run)
  shown = if app.shows_raw { raw } else { best }
  chart = Chart {
    shown,
    raw: raw.counts,
    cursor: cursor.call,
    crowded_load: app.crowded_load,
    // One scale serves both profiles, so that they can be compared.
    top_load: max(app.crowded_load, max(raw.peak(), best.peak())),
    bar_style: bar_style(run, app.shows_raw),
  }

  inside = panels.line_room(columns)
  ui.panel(title(app, vehicle, cursor.run, panels.title_room(columns)), () => {
    ui.row(gap: 1, () => {
      ui.label(verdict(app, run), style: Style { ..chart.bar_style, bold: true }, width: :fill)
      run_marks(vehicle, cursor.run)
    })

    ui.label(discrepancy(run, counts.total(raw.counts)))
    ui.canvas((edit frame) => chart.draw(edit frame))
    ui.label(call_details(run, shown, raw.counts[cursor.call], cursor.call, inside))
    ui.label(trip_details(shown, cursor.call, inside))
    crowding(run, shown.crowded_stretches(app.crowded_load), cursor.call, inside)
    if app.faults.get(vehicle.id) is some(found) {
      ui.label(describe(found), style: styles.warning)
    }
  })
}

fn title(app: App, vehicle: Vehicle, run: Size, columns: Int) -> Text {
  excluded = if vehicle.is_excluded { " (excluded)" } else { "" }
  following = if app.is_following() { ", following" } else { "" }
  state = "{excluded}, run {run + 1} of {vehicle.runs.size}{following}"
  names.in_line("Bus ", vehicle.id, state, columns)
}

// How the runs on each side of this one ended, so that a rejected one is easy to find.
fn run_marks(vehicle: Vehicle, current: Size) {
  in_view = window.around(current, vehicle.runs.size, max_run_marks)
  for at in in_view.first..in_view.end {
    run = vehicle.runs[at]
    mark = match run.status {
      :under_way => "○"
      :corrected(_, _) => "✓"
      :rejected(_) => "✗"
    }

    ui.label(mark, style: Style { ..bar_style(run, false), underline: at == current })
  }
}

fn bar_style(run: Run, shows_raw: Bool) -> Style {
  match run.status {
    :under_way => styles.provisional
    :corrected(_, _) => if shows_raw { styles.provisional } else { styles.corrected }
    :rejected(_) => styles.rejected
  }
}

fn verdict(app: App, run: Run) -> Text {
  match run.status {
    :under_way => "Provisional until the bus is empty"
    :corrected(_, _) if app.shows_raw => "Raw counts (r shows the correction)"
    :corrected(_, _) => "Corrected: {run.riders().with_noun("rider", "riders")}"
    :rejected(_) => "Rejected: over {app.fleet.max_correction}%, raw counts kept"
  }
}

fn discrepancy(run: Run, counted: Count) -> Text {
  text = "Counted {counted.on} on, {counted.off} off"
  match run.status {
    :under_way | :corrected(_, 0) => text
    :corrected(_, change) => "{text}; changed by {share_of(change, counted)}"
    :rejected(change) => "{text}; would change by {share_of(change, counted)}"
  }
}

// This rounds up, so that a rejected run never seems to be within the limit.
fn share_of(change: People, counted: Count) -> Text {
  tenths = (change * 1000).ceil_div(counted.on + counted.off)
  "{change} ({tenths / 10}.{tenths % 10}%)"
}

fn call_details(run: Run, shown: Profile, counted: Count, call: Size, columns: Int) -> Text {
  on = with_original(shown.counts[call].on, counted.on)
  off = with_original(shown.counts[call].off, counted.off)
  note = if shown.is_overdrawn(call) { ", too many off" } else { "" }
  numbers = ": {on} on, {off} off, {shown.loads[call]} aboard{note}"
  names.in_line("▲ ", run.calls[call].stop, numbers, columns)
}

fn with_original(people: People, counted: People) -> Text {
  if people == counted { "{people}" } else { "{counted}→{people}" }
}

fn trip_details(shown: Profile, call: Size, columns: Int) -> Text {
  trip = shown.trips.first_where(each => call < each.end) else panic("every call is in a trip")
  stayed = if trip.first > 0 { ", {trip.stayed_aboard} already aboard" } else { "" }
  names.in_line("Trip ", trip.name, ": {trip.boarded} boarded{stayed}", columns)
}

fn crowding(run: Run, stretches: [Stretch], call: Size, columns: Int) {
  if stretches.is_empty() { return ui.label("Not crowded", style: styles.muted) }

  in_full = stretches.map(each => whole_ends(run, each) + peak_note(each))
  listed = "Crowded: " + in_full.join(", ")
  if tui.display_width(listed) <= columns { return ui.label(listed, style: styles.crowded) }

  at = stretches.find_where(stretch => call < stretch.end) else stretches.size - 1
  heading = if stretches.size == 1 { "Crowded: " } else { "Crowded {at + 1} of {stretches.size}: " }
  peak = peak_note(stretches[at])
  room = max(columns - peak.size, 0)

  // The peak has a label of its own, so it stays even if the shortest names don't fit.
  ui.row(() => {
    ends = shortened_ends(run, stretches[at], room - heading.size)
    ui.label(heading + ends, style: styles.crowded, width: :at_most(room))
    ui.label(peak, style: styles.crowded)
  })
}

// A stretch lasts until the stop after the last one that the bus left crowded.
fn whole_ends(run: Run, stretch: Stretch) -> Text {
  from = run.calls[stretch.first].stop
  if run.calls.get(stretch.end) is some(until) { "{from} to {until.stop}" } else { "{from} onward" }
}

fn shortened_ends(run: Run, stretch: Stretch, columns: Int) -> Text {
  from = run.calls[stretch.first].stop
  until = run.calls.get(stretch.end) else return names.in_line("", from, " onward", columns)

  // Each name has half of the room, and what the other leaves.
  room = columns - " to ".size
  to = names.shorten(until.stop, max(room / 2, room - tui.display_width(from)))
  names.in_line("", from, " to {to}", columns)
}

fn peak_note(stretch: Stretch) -> Text { " ({stretch.peak})" }

fn describe(found: Fault) -> Text {
  match found {
    :silent(runs) => "Counted nobody in the last {runs} runs"
    :dead_door(dead) => "Door {dead.door + 1} counted nobody in the last {dead.runs} runs"
    :biased(door, shortfall) => {
      blame = if door is some(likeliest) { "Door {likeliest + 1} likely" } else { "Some door" }
      evidence = "short in {shortfall.short_runs} of {shortfall.runs} runs"
      "{blame} misses {shortfall.side.name}: {evidence}"
    }
  }
}
