import /test/columns { crowded_column, sum_of_on }
import ./samples { MadeUpDay, fleet_from, run_lines, trip_lines }

fn without_header(sheet: Str) -> List<Text> { sheet.lines()[1..].map(line => copy line) }

fn routes_of(feed: Str, crowded_load: CrowdedLoad = 50) -> Text {
  routes_csv(fleet_from(feed), crowded_load)
}

fn route_lines(feed: Str) -> List<Text> { without_header(routes_of(feed)) }

fn call_lines(feed: Str) -> List<Text> { without_header(calls_csv(fleet_from(feed))) }

test "there's a row for each of a route's stops, and for each call" {
  buses = fleet_from(samples.crowded_route)
  expect routes_csv(buses, 50) == samples.crowded_routes_csv
  expect calls_csv(buses) == samples.crowded_calls_csv
}

test "a linked trip's loads include those who stayed aboard" {
  expect route_lines(samples.linked_routes) == [
    "7 out,1,A,1,20,0,20.0,20,0",
    "7 out,2,B,1,0,12,8.0,8,0",
    "9,1,B,1,5,0,13.0,13,0",
    "9,2,C,1,0,13,0.0,0,0",
  ]
}

test "a rejected run has only its raw counts, and one that's under way has no rows" {
  expect route_lines(samples.rejected_route).is_empty()
  expect call_lines(samples.rejected_route)
    == ["1,1,5 07:00,A,rejected,30,0,,,", "1,1,5 07:00,B,rejected,0,10,,,"]
}

test "a loop's stops are numbered in the route's order" {
  feed = trip_lines("1", "L 09:00", "X 3 0; B 0 1; Y 0 2")
    + trip_lines("2", "L 09:10", "A 6 0; B 2 1; C 0 3; A 0 4")
  expect route_lines(feed) == [
    "L,1,A,1,6,0,6.0,6,0",
    "L,2,X,1,3,0,3.0,3,0",
    "L,3,B,2,2,2,4.5,7,0",
    "L,4,C,1,0,3,4.0,4,0",
    "L,5,A,1,0,4,0.0,0,0",
    "L,6,Y,1,0,2,0.0,0,0",
  ]
}

test "a name is quoted just where CSV needs it" {
  cell = each("A", `"Quay, ""East"""`, "@Mall", "駅")
  trips = [("R", 1), ("R", 1), ("R", 1), ("R", 2), ("06:00", 5), ("R 6:0", 5)]
  feed = trips
    .map(((name, riders)) => "1,{name},{cell},{riders},0,\n1,{name},B,0,{riders},yes\n")
    .join("")
  lines = route_lines(feed)
  expect lines.map(line => line.cut(',').0) == ["06:00", "06:00", "R", "R", "R 6:0", "R 6:0"]
  expect lines[2] == "R,1,{cell},4,5,0,1.3,2,0"
  expect call_lines(feed)[6] == "1,4,R,{cell},corrected,2,0,2,0,2"
}

test "calls go by the fleet's list and then by the feed, with their doors added up" {
  lines = call_lines("12,early,Mill,1 2,2 1,yes\n{samples.two_buses}")
  expect lines.map(line => line.split(',').list()[..2].join(" "))
    == ["7 1", "7 1", "7 1", "7 1", "7 1", "12 1", "12 2", "12 2"]
  expect lines[5] == "12,1,early,Mill,corrected,3,3,3,3,0"
}

test "the last column counts the trips that left the stop with the crowded load or more" {
  feed = samples.crowded_at_two_stops
  expect routes_of(feed).lines() == [
    "route,order,stop,trips,on,off,mean_load,peak_load,crowded_trips",
    "7 out,1,A,2,85,0,42.5,55,1",
    "7 out,2,B,2,20,30,37.5,50,1",
    "7 out,3,C,2,0,75,0.0,0,0",
  ]
  expect crowded_column(routes_of(feed, 30)) == [2, 1, 0]
  expect crowded_column(routes_of(feed, 56)) == [0, 0, 0]
  expect crowded_column(routes_of(samples.two_crowded_stretches)) == [1, 0, 1, 0]
}

test "a stop's crowded trips go by corrected loads alone" {
  expect route_lines(samples.crowded_once_corrected)[0] == "5,1,A,2,99,0,49.5,50,1"
  expect route_lines(samples.crowded_but_uncorrected).is_empty()
}

test "those who stayed aboard crowd a stop only if they leave it on the bus" {
  expect crowded_column(routes_of(samples.after_crowded_trip("B 0 2; C 0 50"))) == [0, 1, 1, 0]
  expect route_lines(samples.after_crowded_trip("B 0 3; C 0 49"))[2] == "9,1,B,1,0,3,49.0,49,0"
}

test "the example morning's files have its 974 riders" {
  lines = route_lines(samples.morning)
  expect lines.size == 32 and lines.has("7 out,6,Station,4,37,37,57.0,67,3")
  expect call_lines(samples.morning).size == 132

  buses = fleet_from(samples.morning)
  expect sum_of_on(routes_csv(buses, 50)) == 974 and sum_of_on(calls_csv(buses)) == 974
}

test "each file's on column adds up to the fleet's riders" (day: MadeUpDay) {
  buses = day.fleet()
  expect sum_of_on(routes_csv(buses, 50)) == buses.totals(50).riders
  expect sum_of_on(calls_csv(buses)) == buses.totals(50).riders
}

test "a silent bus lowers its route's mean load until it's excluded" {
  var buses = fleet_from(
    run_lines("1", "40 15", "20 35").repeat(10) + run_lines("2", "0 0", "0 0").repeat(12)
  )
  expect routes_csv(buses, 50).lines()[1] == "out,1,Depot,22,550,0,25.0,55,10"

  buses.set_excluded(1, true)
  expect routes_csv(buses, 50).lines()[1] == "out,1,Depot,10,550,0,55.0,55,10"
}

test "the files are as if an excluded vehicle had never reported" (day: MadeUpDay) {
  buses = day.fleet()
  excluded = buses.vehicles.first_where(vehicle => vehicle.is_excluded) else return
  trips = day.trips.filter(trip => not trip.lines().starts_with("{excluded.id},"))
  others = MadeUpDay { trips, excluded: none }.fleet()
  expect routes_csv(buses, 50) == routes_csv(others, 50) and calls_csv(buses) == calls_csv(others)
}

const whole_loop = trip_lines("1", "L", "A 60 0; B 0 0; C 0 0; A 0 60")

test "a short trip on a loop ends at the loop's last stop" {
  expect route_lines(whole_loop + trip_lines("2", "L", "B 20 0; C 0 0; A 0 20")) == [
    "L,1,A,1,60,0,60.0,60,1",
    "L,2,B,2,20,0,40.0,60,1",
    "L,3,C,2,0,0,40.0,60,1",
    "L,4,A,2,0,80,0.0,0,0",
  ]
}

test "short trips may go past a loop's end, add a stop, or start at its first" {
  feed = whole_loop
    + trip_lines("2", "L", "C 10 0; A 0 4; B 0 6")
    + trip_lines("3", "L", "C 5 0; X 0 2; A 0 3")
    + trip_lines("4", "L", "A 8 0; B 0 8")
  expect route_lines(feed) == [
    "L,1,A,2,68,0,34.0,60,1",
    "L,2,B,3,0,14,20.0,60,1",
    "L,3,C,3,15,0,25.0,60,1",
    "L,4,X,1,0,2,3.0,3,0",
    "L,5,A,3,0,67,2.0,6,0",
  ]
}
