// The list of routes and the chosen one's stops.
import ./inputs { down, left, right }
import ./samples { receive }
import ./screens { Screen }

// The chosen route's row in the list and the chosen stop's name, from the top of the screen down.
fn Screen.chosen_after(edit self, keys: Str) -> Text {
  _ = @press(keys)
  @selected_row()
}

test "a whole screen of routes" {
  var screen = Screen.new(samples.morning, (80, 18))
  expect screen.press("\t{right}").lines() == [
    "Riders: 974  Runs: 11 corrected, 1 rejected                             line 149",
    "╭ Routes ─────────────╮╭ Route 7 out ──────────────────────────────────────────╮",
    "│Route       Riders   ││344 riders, 0 stayed aboard                            │",
    "│7 out          344 ! ││Trips: 4 corrected, 0 rejected                         │",
    "│12 back        242 ! ││ Stop     Trips On Off Mean Peak Crowded               │",
    "│12 out         236 ! ││ Depot        4 27   0  6.8    8       0 █▊            │",
    "│7 back         152 ! ││▸Elm Park     4 50   0 19.3   23       0 ████▊         │",
    "│                     ││ School       4 62   0 34.8   40       0 ████████▋     │",
    "│                     ││ Library      4 64   7 49.0   56       3 ████████████▏ │",
    "│                     ││ Market       4 53  21 57.0   66       3 ██████████████│",
    "│                     ││ Station      4 37  37 57.0   67       3 ██████████████│",
    "│                     ││ Hospital     4 31  75 46.0   57       2 ███████████▍  │",
    "│                     ││ Museum       4 11 100 23.8   28       0 █████▉        │",
    "│                     ││ Bridge       4  9  80  6.0    8       0 █▌            │",
    "│                     ││ Quay         4  0  24  0.0    0       0               │",
    "│                     ││Stop 2 of 10: Elm Park                                 │",
    "╰─────────────────────╯╰───────────────────────────────────────────────────────╯",
    "↑↓ route ←→ stop Enter peak's bus Tab buses w write Space pause q quit",
  ]
}

test "the route view waits for a finished run" {
  var screen = Screen.new(each("", "1,P,A,5,0,"))
  expect screen.press("\t{down}{right}\r").contains("No finished runs to show.")

  receive(edit screen.app, "2,Q,A,2,2,yes\n2,R,A,1,1,yes")
  expect screen.chosen_after("") == "Q 2 A" and screen.chosen_after(down) == "R 1 A"
}

test "a route with only rejected trips has no stops, and Enter does nothing" {
  var screen = Screen.new(samples.rejected_route)
  text = screen.press("\t")
  expect screen.selected_row() == "5 0" and not text.contains("6")
  expect text.contains("0 riders") and text.contains("Trips: 0 corrected, 1 rejected")
  expect screen.press("{right}\r") == text
}

test "a route is marked, and a stop's bar is red, while a trip that counts left it crowded" {
  var screen = Screen.new(samples.crowded_route)
  expect screen.chosen_after("\t") == "7 out 105 ! A"
  expect screen.press("").contains("▸A        2 85   0 42.5   55       1 █")
  expect screen.in_color_of(styles.crowded) == ["!", "█".repeat(18)]

  expect screen.chosen_after("\t{down}x\t") == "7 out 50 A"
    and screen.in_color_of(styles.crowded).is_empty()
}

test "long lists scroll, and long names hide no figure" {
  long = each("n", "駅").repeat(70)
  calls = List.filled_by(40, stop => "{long}{stop} 1000 1000").join("; ")
  var screen = Screen.new(
    List.filled_by(30, route => samples.trip_lines("1", "{long}{route + 10}", calls)).join("")
  )
  text = screen.press("\t{down.repeat(29)}{right.repeat(39)}")
  expect text.contains("Stop 40 of 40") and not text.contains("10 40,000")
  expect text.contains("1 1000 1000  0.0    0       0")

  [stop, route] = ui.highlighted_text(screen.frame()).lines() else panic("two rows are chosen")
  expect stop.ends_with("39") and route.contains("39 40,000")
}

test "the route view is live, and what's chosen stays chosen" {
  var screen = Screen.new(samples.linked_routes)
  expect screen.chosen_after("\t{left}") == "7 out 20 A"
  expect screen.chosen_after("{right}{down}") == "9 5 B"
  expect screen.chosen_after("{right}{right}") == "9 5 C"
  expect screen.press("").contains("5 riders, 8 stayed aboard")

  receive(edit screen.app, samples.trip_lines("2", "9 06:40", "D 40 0; B 0 10; C 0 30"))
  expect screen.chosen_after("") == "9 45 C" and screen.app.browser.route_at == 0
  expect screen.app.browser.stops.map(stop => stop.id.name) == ["D", "B", "C"]
}

test "a route and a stop that go and come back while the buses are shown stay chosen" {
  var screen = Screen.new(
    samples.trip_lines("1", "P", "A 9 0; B 0 9") + samples.trip_lines("2", "Q", "C 4 0; D 0 4")
  )
  expect screen.chosen_after("\t{down}{right}") == "Q 4 D"

  back = screen.press("\t{down}xx\t")
  expect back.contains("Route Q ") and back.contains("Stop 2 of 2: D")

  gone = screen.press("\tx\t")
  expect gone.contains("Route P ") and gone.contains("Stop 1 of 2: A")
}

test "Enter shows the call that had the stop's peak" {
  var screen = Screen.new(samples.crowded_route)
  at_a = screen.press("\t\r")
  expect at_a.contains("Bus 2, run 1 of 1 ") and at_a.contains("▲ A: 55 on")

  at_b = screen.press("\t{right}\r")
  expect at_b.contains("Bus 1, run 1 of 1 ") and at_b.contains("▲ B: 20 on")
}

test "Enter opens the bus view on the raw counts if r had chosen them" {
  var screen = Screen.new(samples.trip_lines("1", "7 06:00", "A 30 0; B 20 21; C 0 21"))
  raw = screen.press("r\t{right}\r")
  expect raw.contains("Raw counts (r shows the correction)")
  expect raw.contains("▲ B: 20 on, 21 off, 29 aboard")
  expect screen.press("r").contains("▲ B: 20 on, 21→25 off, 25 aboard")
}
