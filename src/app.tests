import ./samples { receive, trip_lines }

fn App.choice(self) -> Text {
  "{@browser.route()?.name else "no route"}, {@browser.stop()?.id.name else "no stop"}"
}

fn on_routes(lines: Str) -> App {
  var app = App.new(10, 50)
  for line in lines.lines() { receive(edit app, line) }
  app.switch_view()
  app
}

test "the first route and stop to be shown stay chosen as others go before them" {
  var app = on_routes(trip_lines("1", "P", "A 1 0; B 0 1") + trip_lines("1", "Q", "B 2 0; C 0 2"))
  expect app.choice() == "Q, B"

  receive(
    edit app,
    trip_lines("2", "P", "A 9 0; B 0 9") + trip_lines("2", "Q", "A 1 0; B 0 0; C 0 1"),
  )
  expect app.choice() == "Q, B" and app.browser.route_at == 1 and app.browser.stop_at == 1
}

test "a second call at a name stays chosen" {
  var app = on_routes(trip_lines("1", "L", "A 1 0; B 0 0; A 0 1"))
  app.move_by_route_stops(2)
  receive(edit app, trip_lines("2", "L", "X 1 0; B 0 1"))
  expect app.choice() == "L, A" and app.browser.stop_at == 3
}

test "if the chosen stop or route disappears, the first is chosen" {
  var app = on_routes(
    trip_lines("1", "P", "A 9 0; B 0 0; C 0 9")
      + trip_lines("2", "Q", "B 1 0; C 0 1")
      + trip_lines("3", "Q", "C 1 0; D 0 1")
  )
  app.select_route(1)
  app.move_by_route_stops(2)
  expect app.choice() == "Q, D"

  for (vehicle, choice) in [(2, "Q, B"), (1, "P, A"), (0, "no route, no stop")] {
    app.switch_view()
    app.set_excluded(vehicle, true)
    app.switch_view()
    expect app.choice() == choice
  }
}

test "a tie for the peak goes to the first bus in the list, and then to its earlier call" {
  (quiet, busy) = ("A 1 0; B 1 0; C 0 2", "A 1 0; B 4 0; C 0 5")
  var app = on_routes(trip_lines("10", "P", busy))
  app.move_by_route_stops(1)
  for calls in [quiet, busy, busy] { receive(edit app, trip_lines("9", "P", calls)) }

  app.open_peak()
  vehicle = app.vehicle() else panic("no vehicle is selected")
  expect vehicle.id == "9" and app.cursor_on(vehicle) == Cursor { run: 1, call: 1 }
  expect not app.shows_routes
}
