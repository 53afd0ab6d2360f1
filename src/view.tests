// A Session runs the view with no terminal.
import extra/tui { Frame, Style }
import ./bias
import ./inputs { down, left, right, up }
import ./profile
import ./samples { Few, receive, run_lines, two_buses }

type Screen { app: App, session: ui.Session }

fn Screen.new(lines: Str, size: (Int, Int) = (80, 24)) -> Screen {
  var screen = Screen { app: App.new(10, 50), session: ui.Session.new(size) }
  receive(edit screen.app, lines)
  screen
}

fn Screen.frame(edit self) -> Frame {
  @session.render((edit provider) => with ui.View = edit provider { show(edit @app) })
}

fn Screen.press(edit self, keys: Str) -> Text {
  @session.send_keys(keys)
  @frame().text()
}

// The numbers that are drawn in this style, row by row.
fn Screen.numbers_in(edit self, style: Style) -> List<Int> {
  @frame().runs().flat_map(row => row.filter_map(run => if run.style == style {
    run.text.trim().to_int()
  } else {
    none
  }))
}

// All that's drawn in this style's color, row by row.
fn Screen.in_color_of(edit self, style: Style) -> List<Text> {
  texts = @frame().runs().flat_map(row => {
    row.filter(run => run.style.color == style.color).map(run => copy run.text.trim())
  })

  texts.filter(text => not text.is_empty())
}

// This leaves out the chart's marks.
fn Screen.warnings(edit self) -> List<Text> {
  @in_color_of(styles.warning).filter(text => text != "!")
}

// What the list of vehicles says of the selected one.
fn Screen.selected_row(edit self) -> Text { ui.highlighted_text(@frame()).words().list().join(" ") }

test "keys are harmless before any vehicle has reported" {
  var screen = Screen.new("")
  expect screen.press("x{down}").contains("Waiting for the first door counts.")
}

test "x takes the selected vehicle out of the totals, and puts it back" {
  var screen = Screen.new(two_buses)
  expect screen.press("").contains("Riders: 67  Runs: 1 corrected, 1 rejected")
  expect screen.press("x").contains("Riders: 0  Runs: 0 corrected, 1 rejected  Excluded: 1")
  expect screen.press("x{down}x").contains("Riders: 67  Runs: 1 corrected, 0 rejected  Excluded: 1")
}

test "the selection stays on its vehicle when another is listed above it" {
  var screen = Screen.new(two_buses)
  _ = screen.frame()
  receive(edit screen.app, "3,out,Depot,1,0,")
  _ = screen.press("x")
  expect screen.app.fleet.vehicles.map(vehicle => (copy vehicle.id, vehicle.is_excluded))
    == [("3", false), ("7", true), ("12", false)]
}

test "a biased door is named beside its vehicle" {
  var screen = Screen.new("5,out,Depot,20 0,0 0,\n5,out,Quay,0 0,2 14,yes\n".repeat(3))
  receive(edit screen.app, run_lines("6", "20 0", "2 18"))
  expect ui.highlighted_text(screen.frame()).contains("door 2")
  expect screen.press("").contains("Door 2 likely misses exits: short in 3 of 3 runs")
}

test "a dead door is highlighted from its third run, until it counts someone" {
  run = run_lines("1", "20 0", "20 0")
  var screen = Screen.new(run.repeat(2))
  expect screen.selected_row() == "1 0" and not screen.press("").contains("Door")

  receive(edit screen.app, run)
  expect screen.selected_row() == "1 0 door 2"
  text = screen.press("")
  expect text.contains("Door 2 counted nobody in the last 3 runs") and text.contains("Riders: 60 ")

  receive(edit screen.app, run_lines("1", "20 0", "19 1"))
  expect screen.selected_row() == "1 0" and not screen.press("").contains("Door")
}

test "a door isn't dead until the others have counted 100" {
  var screen = Screen.new(run_lines("1", "16 0", "16 0").repeat(3))
  expect screen.selected_row() == "1 0" and not screen.press("").contains("Door")

  receive(edit screen.app, run_lines("1", "2 0", "2 0"))
  expect screen.press("").contains("Door 2 counted nobody in the last 4 runs")
}

type Door = Int where 0 <= it <= 2
type Busy = Int where 17 <= it <= 255
type IdleRuns = List<(Busy, u8)> where 3 <= it.size <= 12

test "a dead door is highlighted, whatever the other doors and buses count" (
  dead: Door,
  idle: IdleRuns,
  has_peer: Bool,
  is_excluded: Bool,
) {
  var lines = run_lines("1", "9 9 9", "9 9 9")
  for (on, off) in idle {
    ons = List.filled_by(3, door => if door == dead { "0" } else { "{on}" })
    offs = List.filled_by(3, door => if door == dead { "0" } else { "{off}" })
    lines += run_lines("1", ons.join(" "), offs.join(" "))
  }

  if has_peer { lines += run_lines("2", "9 9 9", "9 9 9") }
  var screen = Screen.new(lines)
  if is_excluded { _ = screen.press("x") }
  expect screen.warnings() == [
    if is_excluded { "excluded" } else { "door {dead + 1}" },
    "Door {dead + 1} counted nobody in the last {min(idle.size, 10)} runs",
  ]
}

test "a door is only named while there's a bus to compare with" {
  no_guess: List<Text> = ["door ?", "Some door misses exits: short in 3 of 3 runs"]
  var screen = Screen.new(run_lines("1", "30 10", "10 0").repeat(3))
  expect screen.warnings() == no_guess

  receive(edit screen.app, run_lines("2", "30 10", "10 30"))
  expect screen.warnings() == ["door 2", "Door 2 likely misses exits: short in 3 of 3 runs"]

  _ = screen.press("{down}x{up}")
  expect screen.warnings() == no_guess
}

type DoorCount = Int where 1 <= it <= 4
type Other = sound | excluded | biased | dead_door | unfinished | more_doors | one_odd_run
type Others = List<Other> where it.size <= 4

// The rear door counts `rear`, and each of the others 40.
fn by_door(doors: Size, rear: Int = 40) -> Text { "{"40 ".repeat(doors - 1)}{rear}" }

fn other_bus(id: Str, kind: Other, doors: Size) -> Text {
  alike = run_lines(id, by_door(doors), by_door(doors))
  longer = run_lines(id, by_door(doors + 1), by_door(doors + 1))
  match kind {
    :sound | :excluded => alike
    :biased => run_lines(id, by_door(doors), by_door(doors, 1)).repeat(3)
    :dead_door => run_lines(id, by_door(doors, 0), by_door(doors, 0)).repeat(3)
    :unfinished => alike.replace("yes", "no")
    :more_doors => longer
    :one_odd_run => longer.repeat(3) + alike + longer
  }
}

test "the faulty door is named if there's a peer or no other door, and otherwise none is" (
  doors: DoorCount,
  side: bias.Side,
  seen: u8,
  others: Others,
) {
  (all, few) = (by_door(doors), by_door(doors, seen % 30))
  short = if side is :boardings { run_lines("1", few, all) } else { run_lines("1", all, few) }
  var screen = Screen.new(short.repeat(3))
  for at, kind in others {
    receive(edit screen.app, other_bus("{at + 2}", kind, doors))
    screen.app.set_excluded(at + 1, kind is :excluded)
  }

  (mark, blame) = if doors == 1 or others.has(:sound) {
    ("{doors}", "Door {doors} likely")
  } else {
    ("?", "Some door")
  }

  expect screen.selected_row() == "1 0 door {mark}"
  expect screen.warnings().last() == "{blame} misses {side.name}: short in 3 of 3 runs"
}

test "bad lines are reported, and the rest are still read" {
  var screen = Screen.new("nonsense\n7,out,Depot,-1,0,\n{two_buses}")
  text = screen.press("")
  expect text.contains("2 lines skipped. Line 2: expected a count") and text.contains("Riders: 67")
}

test "a provisional profile is corrected and redrawn when the bus empties" {
  var screen = Screen.new("7,out,Depot,19,0,\n7,out,Market,0,21,")
  before = screen.press("")
  expect before.contains("Provisional")
  expect before.contains("▲ Market: 0 on, 21 off, 0 aboard, too many off")

  receive(edit screen.app, "7,out,Quay,0,0,yes")
  after = screen.press(left)
  expect after.contains("Corrected: 21 riders") and after.contains("changed by 2 (5.0%)")
  expect after.contains("▲ Market: 0 on, 21 off, 0 aboard ")
  expect screen.press(left).contains("▲ Depot: 19→21 on, 0 off, 21 aboard")
  expect screen.press("r").contains("▲ Depot: 19 on, 0 off, 19 aboard")
}

test "a linked trip says who stayed aboard, and a crowded stretch is named" {
  var screen = Screen.new(two_buses)
  text = screen.press("")
  expect text.contains("Trip back: 6 boarded, 13 already aboard")
  expect text.contains("Crowded: Market to Quay (58)")

  receive(edit screen.app, "7,out,Depot,50,0,")
  expect screen.press("").contains("Crowded: Depot onward (50)")
}

test "a rejected run can be studied while counts arrive, until f is pressed" {
  var screen = Screen.new(two_buses)
  _ = screen.press("{down}[")
  receive(edit screen.app, "12,down,Bridge,1 0,0 0,")
  text = screen.press("")
  expect text.contains("Rejected: over 10%, raw counts kept")
    and text.contains("▲ Mill: 20 on, 0 off")
  expect text.contains("Counted 20 on, 5 off; would change by 15 (60.0%)") and text.contains("✗ ○")
  expect screen.press("f").contains("▲ Bridge: 1 on, 0 off, 10 aboard")
}

test "any keys work at any size, and no load is negative" (
  choices: List<u8>,
  columns: u8,
  rows: u8,
) {
  var screen = Screen.new("{two_buses}12,down,Bridge,0,40,", (columns % 120, rows % 40))
  _ = screen.frame()
  for choice in choices.first_items(30) {
    events = screen.session.active_events()
    screen.session.send_event(events[choice % events.size])
    expect not screen.frame().text().contains("-")
  }
}

test "the chart draws the corrected loads, or the raw ones after r" {
  var screen = Screen.new("7,out,Depot,19,0,\n7,out,Market,0,9,")
  expect screen.numbers_in(styles.provisional) == [19, 10]

  receive(edit screen.app, "7,out,Quay,0,12,yes")
  expect screen.numbers_in(styles.corrected) == [21, 12, 0]
  expect screen.numbers_in(styles.changed) == [21] and not screen.press("").contains("!")

  expect screen.press("r").contains("!")
  expect screen.numbers_in(styles.provisional) == [19, 10, 0]
  expect screen.numbers_in(styles.changed).is_empty()
}

test "a rejected run is drawn from its raw counts, and never seems within the limit" {
  var screen = Screen { app: App.new(3, 5000), session: ui.Session.new((80, 24)) }
  receive(edit screen.app, "7,out,Depot,1029,0,\n7,out,Quay,0,969,yes")
  expect screen.numbers_in(styles.rejected) == [1029, 60]

  text = screen.press("")
  expect text.contains("Rejected: over 3%") and text.contains("would change by 60 (3.1%)")
}

test "the chart and the list turn red at the crowded load" {
  var screen = Screen { app: App.new(10, 30), session: ui.Session.new((80, 24)) }
  receive(edit screen.app, "7,out,Depot,29,0,\n7,out,Market,1,0,\n8,out,Depot,29,0,")
  expect screen.numbers_in(styles.crowded) == [30]
  expect screen.numbers_in(styles.provisional) == [29]

  receive(edit screen.app, "8,out,Market,1,0,")
  expect screen.numbers_in(styles.crowded) == [30, 30]
}

test "the list has a vehicle's latest load, which is zero once it's known to be empty" {
  var screen = Screen.new("7,out,Depot,20,0,\n7,out,Market,0,6,")
  expect screen.selected_row() == "7 14"

  receive(edit screen.app, "7,out,Quay,0,{each(1, 13)},yes")
  expect screen.selected_row() == "7 0"
}

test "the cursor moves both ways through stops, trips and runs, and stops at the ends" {
  var screen = Screen.new("{two_buses}7,late,Mill,4,0,")
  expect screen.press("[[{left}").contains("▲ Depot: 32→34 on")
  expect screen.press("{right}{right}").contains("Trip out: 61 boarded ")
  expect screen.press(right).contains("Trip back: 6 boarded")
  expect screen.press("{right}{right}").contains("▲ Depot: 0 on, 19 off, 0 aboard")
  expect screen.press("]]").contains("▲ Mill: 4 on")
}

test "a whole screen, with a corrected load that's above the raw one" {
  var screen = Screen.new("7,out,Depot,82,0,\n7,out,Market,0,60,\n7,out,Quay,0,40,yes", (76, 24))
  expect screen.press(left).lines() == [
    "Riders: 100  Runs: 1 corrected, 0 rejected                            line 3",
    "╭ Fleet ──────────────╮╭ Bus 7, run 1 of 1 ────────────────────────────────╮",
    "│Bus Load             ││Corrected: 100 riders                             ✓│",
    "│7      0             ││Counted 82 on, 100 off; changed by 18 (9.9%)       │",
    "│                     ││    ▏out                                           │",
    "│                     ││      100                                          │",
    "│                     ││    █████                                          │",
    "│                     ││    █████                                          │",
    "│                     ││    █████                                          │",
    "│                     ││    █████                                          │",
    "│                     ││    █████                                          │",
    "│                     ││ 50 █████┄┄┄┄40┄┄┄┄┄┄┄┄┄┄┄┄┄┄┄┄┄┄┄┄┄┄┄┄┄┄┄┄┄┄┄┄┄┄┄┄│",
    "│                     ││    █████ █████                                    │",
    "│                     ││    █████ █████                                    │",
    "│                     ││    █████ █████                                    │",
    "│                     ││    █████ █████     0                              │",
    "│                     ││  0 ══════────▲────────────────────────────────────│",
    "│                     ││ on   100     0     0                              │",
    "│                     ││off     0    60    40                              │",
    "│                     ││▲ Market: 0 on, 60 off, 40 aboard                  │",
    "│                     ││Trip out: 100 boarded                              │",
    "│                     ││Crowded: Depot to Market (100)                     │",
    "╰─────────────────────╯╰───────────────────────────────────────────────────╯",
    "↑↓←→ move [ ] run f follow r raw x exclude Tab routes w write Space pause q…",
  ]
}

test "a real stop's name leaves room for its load" {
  var screen = Screen.new("7,out,Massachusetts Ave @ Marlborough St,45,0,")
  expect screen.press("").contains(": 45 on, 0 off, 45 aboard")
}

test "long ids can be told apart in the list, and leave room for the biased door" {
  run = "MTA NYCT_7101,out,Depot,20 0,0 0,\nMTA NYCT_7101,out,Quay,0 0,2 14,yes\n"
  var screen = Screen.new(run.repeat(3))
  expect screen.selected_row().contains("7101") and screen.selected_row().ends_with("d?")

  receive(edit screen.app, run_lines("MTA NYCT_7102", "20 0", "2 18"))
  expect screen.selected_row().contains("7101") and screen.selected_row().ends_with("2")
}

type NameSize = Int where 0 <= it <= 80

test "no name, however long, hides a number or a warning" (
  id_size: NameSize,
  trip_size: NameSize,
  stop_size: NameSize,
  is_wide: Bool,
) {
  letter = if is_wide { "駅" } else { "n" }
  id = "{letter.repeat(id_size)}7"
  trip = letter.repeat(trip_size)
  stop = letter.repeat(stop_size)
  run = """
    {id},{trip}A,{stop}A,100 0,0 0,
    {id},{trip}B,{stop}B,20 0,60 0,
    {id},{trip}B,{stop}C,0 0,40 0,yes

    """
  var screen = Screen.new(run.repeat(3))
  text = screen.press(left)
  expect text.contains("B: 20 on, 60→72 off, 48 aboard")
  expect text.contains("B: 20 boarded, 100 already aboard")
  expect text.contains("A to ") and text.contains("B (100)")
  expect screen.selected_row().contains("7 0 ") and screen.selected_row().ends_with("2")

  expect screen.press("fx").contains("7 (excluded), run 3 of 3, following")
  expect screen.selected_row().contains("7 0 ex")
}

test "crowded stretches are named in full if they fit together" {
  var screen = Screen.new("7,a,Mill,50,0,\n7,a,Royal Hospital,0,1,\n7,a,Quay,1,0,")
  expect screen.press("").contains("Crowded: Mill to Royal Hospital (50), Quay onward (50)")
}

// The chosen route's row in the list and the chosen stop's name, from the top of the screen down.
fn Screen.chosen_after(edit self, keys: Str) -> Text {
  _ = @press(keys)
  @selected_row()
}

test "a whole screen of routes" {
  var screen = Screen.new(samples.morning, (80, 18))
  expect screen.press("\t{right}").lines() == [
    "Riders: 974  Runs: 11 corrected, 1 rejected                             line 149",
    "╭ Routes ─────────────╮╭ Route 7 out ──────────────────────────────────────────╮",
    "│Route       Riders   ││344 riders, 0 stayed aboard                            │",
    "│7 out          344 ! ││Trips: 4 corrected, 0 rejected                         │",
    "│12 back        242 ! ││ Stop     Trips On Off Mean Peak Crowded               │",
    "│12 out         236 ! ││ Depot        4 27   0  6.8    8       0 █▊            │",
    "│7 back         152 ! ││▸Elm Park     4 50   0 19.3   23       0 ████▊         │",
    "│                     ││ School       4 62   0 34.8   40       0 ████████▋     │",
    "│                     ││ Library      4 64   7 49.0   56       3 ████████████▏ │",
    "│                     ││ Market       4 53  21 57.0   66       3 ██████████████│",
    "│                     ││ Station      4 37  37 57.0   67       3 ██████████████│",
    "│                     ││ Hospital     4 31  75 46.0   57       2 ███████████▍  │",
    "│                     ││ Museum       4 11 100 23.8   28       0 █████▉        │",
    "│                     ││ Bridge       4  9  80  6.0    8       0 █▌            │",
    "│                     ││ Quay         4  0  24  0.0    0       0               │",
    "│                     ││Stop 2 of 10: Elm Park                                 │",
    "╰─────────────────────╯╰───────────────────────────────────────────────────────╯",
    "↑↓ route ←→ stop Enter peak's bus Tab buses w write Space pause q quit",
  ]
}

test "the bus view's keys all fit in 80 columns" {
  var screen = Screen.new(two_buses)
  expect screen.press("").lines().last()
    == "↑↓←→ move [ ] run f follow r raw x exclude Tab routes w write Space pause q quit"
}

test "the route view waits for a finished run" {
  var screen = Screen.new(each("", "1,P,A,5,0,"))
  expect screen.press("\t{down}{right}\r").contains("No finished runs to show.")

  receive(edit screen.app, "2,Q,A,2,2,yes\n2,R,A,1,1,yes")
  expect screen.chosen_after("") == "Q 2 A" and screen.chosen_after(down) == "R 1 A"
}

test "Enter shows the call that had the stop's peak" {
  var screen = Screen.new(samples.crowded_route)
  at_a = screen.press("\t\r")
  expect at_a.contains("Bus 2, run 1 of 1 ") and at_a.contains("▲ A: 55 on")

  at_b = screen.press("\t{right}\r")
  expect at_b.contains("Bus 1, run 1 of 1 ") and at_b.contains("▲ B: 20 on")
}

test "a route is marked, and a stop's bar is red, while a trip that counts left it crowded" {
  var screen = Screen.new(samples.crowded_route)
  expect screen.chosen_after("\t") == "7 out 105 ! A"
  expect screen.press("").contains("▸A        2 85   0 42.5   55       1 █")
  expect screen.in_color_of(styles.crowded) == ["!", "█".repeat(18)]

  expect screen.chosen_after("\t{down}x\t") == "7 out 50 A"
    and screen.in_color_of(styles.crowded).is_empty()
}

test "the bus view's keys do nothing among the routes, and each view keeps its place" {
  var screen = Screen.new(samples.morning)
  buses = screen.press("{down}[{right}")
  routes = screen.press("\t{down}{down}{right}{right}")
  expect screen.press(each("x", "r", "f", "[", "]")) == routes
  expect screen.press("\t") == buses and screen.press("\t") == routes
  expect screen.press(" ").contains("Paused")
}

test "the route view is live, and what's chosen stays chosen" {
  var screen = Screen.new(samples.linked_routes)
  expect screen.chosen_after("\t{left}") == "7 out 20 A"
  expect screen.chosen_after("{right}{down}") == "9 5 B"
  expect screen.chosen_after("{right}{right}") == "9 5 C"
  expect screen.press("").contains("5 riders, 8 stayed aboard")

  receive(edit screen.app, samples.trip_lines("2", "9 06:40", "D 40 0; B 0 10; C 0 30"))
  expect screen.chosen_after("") == "9 45 C" and screen.app.browser.route_at == 0
  expect screen.app.browser.stops.map(stop => stop.id.name) == ["D", "B", "C"]
}

test "a route with only rejected trips has no stops, and Enter does nothing" {
  var screen = Screen.new(samples.rejected_route)
  text = screen.press("\t")
  expect screen.selected_row() == "5 0" and not text.contains("6")
  expect text.contains("0 riders") and text.contains("Trips: 0 corrected, 1 rejected")
  expect screen.press("{right}\r") == text
}

test "long lists scroll, and long names hide no figure" {
  long = each("n", "駅").repeat(70)
  calls = List.filled_by(40, stop => "{long}{stop} 1000 1000").join("; ")
  var screen = Screen.new(
    List.filled_by(30, route => samples.trip_lines("1", "{long}{route + 10}", calls)).join("")
  )
  text = screen.press("\t{down.repeat(29)}{right.repeat(39)}")
  expect text.contains("Stop 40 of 40") and not text.contains("10 40,000")
  expect text.contains("1 1000 1000  0.0    0       0")

  [stop, route] = ui.highlighted_text(screen.frame()).lines() else panic("two rows are chosen")
  expect stop.ends_with("39") and route.contains("39 40,000")
}

test "a silent bus is highlighted from its third run, even once it's excluded" {
  nobody = run_lines("2", "0 0", "0 0")
  var screen = Screen.new(run_lines("1", "40 15", "20 35").repeat(10) + nobody.repeat(2))
  _ = screen.press(down)
  expect screen.warnings().is_empty()

  receive(edit screen.app, nobody)
  expect screen.warnings() == ["silent", "Counted nobody in the last 3 runs"]

  receive(edit screen.app, nobody.repeat(9))
  expect screen.warnings() == ["silent", "Counted nobody in the last 10 runs"]

  _ = screen.press("x")
  expect screen.warnings() == ["excluded", "Counted nobody in the last 10 runs"]
}

test "silence replaces the word on a door, until a finished run counts someone" {
  var screen = Screen.new(run_lines("1", "20 0", "20 0").repeat(3))
  expect screen.selected_row() == "1 0 door 2"

  silent: List<Text> = ["silent", "Counted nobody in the last 3 runs"]
  receive(edit screen.app, run_lines("1", "0 0", "0 0").repeat(3))
  expect screen.warnings() == silent

  receive(edit screen.app, "1,out,Depot,20 0,0 0,")
  expect screen.warnings() == silent

  receive(edit screen.app, "1,out,Quay,0 0,20 0,yes")
  expect screen.warnings() == ["door 2", "Door 2 counted nobody in the last 4 runs"]
}

test "a silent bus isn't one to compare with" {
  var screen =
    Screen.new(run_lines("1", "30 10", "10 0").repeat(3) + run_lines("2", "30 10", "10 30"))
  expect screen.press("").contains("Door 2 likely misses exits")

  receive(edit screen.app, run_lines("2", "0 0", "0 0").repeat(3))
  expect screen.press("").contains("Some door misses exits")
}

// What the two doors count on, and then off. Each run may be repeated, as a fault would be.
type Habit = (Few, Few, Few, Few, Few)
type Habits = List<Habit> where it.size <= 5
type Silence = Int where 0 <= it <= 12

test "a bus is highlighted as silent just if its last three finished runs counted nobody" (
  habits: Habits,
  silence: Silence,
  under_way: Few?,
  has_long_id: Bool,
  is_excluded: Bool,
) {
  id = if has_long_id { "MTA NYCT_7101" } else { "1" }
  var lines = run_lines(id, "0 1", "0 0"), in_a_row = 0
  for (front_on, rear_on, front_off, rear_off, repeats) in habits {
    run = run_lines(id, "{front_on * 20} {rear_on}", "{front_off * 20} {rear_off}")
    lines += run.repeat(repeats + 1)
    in_a_row = if front_on + rear_on + front_off + rear_off > 0 {
      0
    } else {
      in_a_row + repeats + 1
    }
  }

  lines += run_lines(id, "0 0", "0 0").repeat(silence)
  in_a_row += silence
  if under_way is some(on) { lines += "{id},out,Depot,{on} 0,0 0," }

  var screen = Screen.new(lines)
  if is_excluded { _ = screen.press("x") }
  if in_a_row < 3 {
    expect not screen.warnings().any(text => text.starts_with("si") or text.starts_with("Counted"))
    return
  }

  mark = if is_excluded { "excluded" } else { "silent" }
  expect screen.warnings() == [
    if has_long_id { copy mark[..2] } else { copy mark },
    "Counted nobody in the last {min(in_a_row, 10)} runs",
  ]
}

// The panel's line on crowding.
fn Screen.crowding_after(edit self, keys: Str) -> Text {
  line = @press(keys).lines().first_where(each => each.contains("│Crowded")).map(each => copy each)
  (line else panic("nothing is crowded")).split_text("│").list()[3].trim()
}

test "stretches that don't fit together are shown one at a time, by the chosen stop" {
  to_second_run = "{down}{down}[[[]"
  var screen = Screen.new(samples.morning)
  expect screen.press(to_second_run).contains("Bus 205, run 2 of")
  for stop in 0..screen.app.fleet.vehicles[2].runs[1].stops.size {
    expect screen.crowding_after(if stop == 0 { "" } else { right })
      == if stop < 4 {
        "Crowded 1 of 2: College to Town Hall (63)"
      } else {
        "Crowded 2 of 2: Town Hall to Orchard (61)"
      }
  }

  var wide = Screen.new(samples.morning, (120, 24))
  expect wide.crowding_after(to_second_run)
    == "Crowded: College to Town Hall (63), Town Hall to Orchard (61)"
}

// Each stop's name has this many letters before its number, and the bus leaves with 48 to 51.
type Ride = List<(NameSize, Few)> where 1 <= it.size <= 12
type Columns = Int where 40 <= it <= 160

test "at any width, the crowded stretch at the chosen stop or the next one shows its peak" (
  ride: Ride,
  columns: Columns,
  is_wide: Bool,
) {
  letter = if is_wide { "駅" } else { "n" }
  stops = List.filled_by(ride.size, at => "{letter.repeat(ride[at].0 / 3)}{at}")
  var screen = Screen.new("", (columns, 24)), load = 0
  for at, name in stops {
    receive(edit screen.app, "7,out,{name},{48 + ride[at].1},{load},")
    load = 48 + ride[at].1
  }

  stretches = profile.provisional(screen.app.fleet.vehicles[0].runs[0]).crowded_stretches(50)
  if stretches.is_empty() { return }

  whole = stretches.map(stretch => {
    until = if stops.get(stretch.end) is some(name) { "to {name}" } else { "onward" }
    "{stops[stretch.first]} {until} ({stretch.peak})"
  })

  fits = tui.display_width("Crowded: " + whole.join(", ")) <= columns - 25
  for stop in reverse 0..stops.size {
    line = screen.crowding_after(if stop == stops.size - 1 { "" } else { left })
    at = min(stretches.count(stretch => stretch.end <= stop), stretches.size - 1)
    heading = if stretches.size == 1 {
      "Crowded: "
    } else {
      "Crowded {at + 1} of {stretches.size}: "
    }

    if fits {
      expect line == "Crowded: " + whole.join(", ")
    } else if tui.display_width(heading + whole[at]) <= columns - 25 {
      expect line == heading + whole[at]
    } else {
      expect line.ends_with(" ({stretches[at].peak})")
      if columns >= 64 {
        expect line.starts_with(heading) and line.contains("{stretches[at].first} ")
      }
    }
  }
}

test "Enter opens the bus view on the raw counts if r had chosen them" {
  var screen = Screen.new(samples.trip_lines("1", "7 06:00", "A 30 0; B 20 21; C 0 21"))
  raw = screen.press("r\t{right}\r")
  expect raw.contains("Raw counts (r shows the correction)")
  expect raw.contains("▲ B: 20 on, 21 off, 29 aboard")
  expect screen.press("r").contains("▲ B: 20 on, 21→25 off, 25 aboard")
}

test "a route and a stop that go and come back while the buses are shown stay chosen" {
  var screen = Screen.new(
    samples.trip_lines("1", "P", "A 9 0; B 0 9") + samples.trip_lines("2", "Q", "C 4 0; D 0 4")
  )
  expect screen.chosen_after("\t{down}{right}") == "Q 4 D"

  back = screen.press("\t{down}xx\t")
  expect back.contains("Route Q ") and back.contains("Stop 2 of 2: D")

  gone = screen.press("\tx\t")
  expect gone.contains("Route P ") and gone.contains("Stop 1 of 2: A")
}

test "a door that's never used is named in place of the exits that the others miss" {
  var screen = Screen.new(run_lines("1", "0 30 10", "0 10 5").repeat(3))
  text = screen.press("")
  expect text.contains("Runs: 0 corrected, 3 rejected") and not text.contains("misses")
  expect screen.warnings() == ["door 1", "Door 1 counted nobody in the last 3 runs"]
}
