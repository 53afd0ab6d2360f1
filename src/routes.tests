import ./samples { fleet_from, trip_lines }

// Each route's name, riders, corrected trips, rejected trips and those who stayed aboard.
fn figures(buses: Fleet) -> List<(Text, Int, Int, Int, Int)> {
  find_all(buses).map(route => {
    (
      copy route.name,
      Int(route.riders),
      Int(route.trips.size),
      route.rejected_trips,
      Int(route.stayed_aboard),
    )
  })
}

test "a route has the corrected boardings of the included vehicles" {
  var buses = fleet_from(samples.crowded_route)
  expect figures(buses) == [("7 out", 105, 2, 0, 0)] and find_all(buses)[0].peak_load == 55

  buses.set_excluded(1, true)
  expect figures(buses) == [("7 out", 50, 1, 0, 0)] and find_all(buses)[0].peak_load == 30
}

test "those who stay aboard aren't the next route's riders" {
  expect figures(fleet_from(samples.linked_routes)) == [("7 out", 20, 1, 0, 0), ("9", 5, 1, 0, 8)]
}

test "a rejected run adds only rejected trips, and one that's under way or excluded adds nothing" {
  var buses = fleet_from(samples.rejected_route)
  expect find_all(buses) == [Route { name: "5", rejected_trips: 1 }]

  buses.set_excluded(0, true)
  expect find_all(buses).is_empty()
}

test "routes with as many riders go by their names' bytes" {
  lines = ["a", "R 6:0", "9", "R", "10", "06:00"].map(name => trip_lines("1", name, "A 5 0; B 0 5"))
  expect find_all(fleet_from(lines.join(""))).map(route => route.name)
    == ["06:00", "10", "9", "R", "R 6:0", "a"]
}

test "the example morning has four routes" {
  buses = fleet_from(samples.morning)
  expect figures(buses).map(route => (route.0, route.1))
    == [("7 out", 344), ("12 back", 242), ("12 out", 236), ("7 back", 152)]
  expect figures(buses)[1] == ("12 back", 242, 5, 1, 51) and buses.totals(50).riders == 974
}
