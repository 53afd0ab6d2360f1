import ./samples { Few, MadeUpDay, fleet_from, trip_lines }

fn stops_of(lines: Str, route: Size = 0) -> List<Stop> {
  buses = fleet_from(lines)
  find_all(buses, routes.find_all(buses)[route], 50)
}

test "a stop counts the trips that left it crowded, and knows the call that had its peak" {
  stops = stops_of(samples.crowded_route)
  expect stops.map(stop => stop.crowded_trips) == [1, 0, 0]
  expect stops.map(stop => stop.peak_call?.vehicle) == [1, 0, 0]
}

test "those who stay aboard are in the loads" {
  expect stops_of(samples.linked_routes, 1).map(stop => (stop.on, stop.peak_load))
    == [(5, 13), (0, 0)]
}

test "a new stop goes before the next one that's listed, and a second call is another stop" {
  lines = trip_lines("1", "L 09:00", "X 3 0; B 0 1; Y 0 2")
    + trip_lines("2", "L 09:10", "A 6 0; B 2 1; C 0 3; A 0 4")
  expect stops_of(lines).map(stop => stop.id.name) == ["A", "X", "B", "C", "A", "Y"]
}

test "a mean has one decimal, and a half is rounded up" {
  (quiet_trips, mean) = each((0, "2.0"), (2, "1.3"), (3, "1.3"), (19, "1.1"), (20, "1.0"))
  lines =
    trip_lines("1", "R", "A 1 0; B 0 1").repeat(quiet_trips) + trip_lines("1", "R", "A 2 0; B 0 2")
  expect "{stops_of(lines)[0].mean_load()}" == mean
}

// What follows is a slow model of routes, from the words of their rules.
data ModelCall { id: StopId, place: CallPlace, on: Int, off: Int, load: Int }
data ModelTrip { route: Text, is_rejected: Bool, stayed_aboard: Int, calls: List<ModelCall> = [] }

fn model_trips(buses: Fleet) -> List<ModelTrip> {
  var trips = List<ModelTrip>()
  for vehicle, bus in buses.vehicles {
    for run, made in bus.runs {
      if bus.is_excluded or made.status is :under_way { continue }

      var load = 0
      for at, line in made.calls {
        if at == 0 or line.trip != made.calls[at - 1].trip {
          trips.push(ModelTrip {
            route: line.trip.cut(' ').0,
            is_rejected: made.status is :rejected(_),
            stayed_aboard: load,
          })
        }

        Count { on, off } = if made.status is :corrected(fixed, _) { fixed[at] } else { Count {} }
        load += on - off
        edit calls = trips[trips.size - 1].calls
        id = StopId {
          name: line.stop,
          earlier_calls: calls.count(each => each.id.name == line.stop),
        }

        calls.push(ModelCall { id, place: CallPlace { vehicle, run, call: at }, on, off, load })
      }
    }
  }

  trips
}

// The route's stops in order, each with the calls that it's given.
data ModelStop { id: StopId, calls: List<ModelCall> }

fn model_stops(trips: [ModelTrip]) -> List<ModelStop> {
  var listed = List<ModelStop>()
  for trip in trips.sorted_by(each => -each.calls.size) {
    var taken = List<Size?>()
    for call in trip.calls {
      unused = List
        .filled_by(listed.size, at => at)
        .filter(at => listed[at].id.name == call.id.name and not taken.has(at))
      latest = taken.filter_map(at => at).last()
      choice =
        unused.filter(at => latest is some(before) and at > before).first() else unused.first()
      if choice is some(at) { listed[at].calls.push(call) }
      taken.push(choice)
    }

    ids = taken.map(choice => choice.map(at => copy listed[at].id))
    for at, call in trip.calls {
      if taken[at] is not none { continue }
      places = ids[at..].filter_map(later => listed.find_where(stop => stop.id == later))
      listed.insert(places.first() else listed.size, ModelStop { id: call.id, calls: [call] })
    }
  }

  listed
}

fn ModelStop.figures(self, order: Size) -> Stop {
  peak =
    @calls.sorted_by(each => (-each.load, each.place.vehicle, each.place.run, each.place.call))[0]
  Stop {
    id: @id,
    order,
    trips: @calls.size,
    crowded_trips: @calls.count(call => call.load >= 3),
    on: @calls.sum(call => call.on),
    off: @calls.sum(call => call.off),
    load_sum: @calls.sum(call => call.load),
    peak_load: peak.load,
    peak_call: peak.place,
  }
}

test "routes and their stops agree with a slow model" (day: MadeUpDay) {
  buses = day.fleet()
  trips = model_trips(buses)
  found = routes.find_all(buses)
  expect found.map(route => route.name).sorted()
    == Set.of(trips.map(trip => copy trip.route)).keys().sorted()
  expect found.map(route => (-route.riders, copy route.name)).is_sorted()

  for route in found {
    own = trips.filter(trip => trip.route == route.name and not trip.is_rejected)
    expect route.trips.size == own.size
    expect route.rejected_trips
      == trips.count(trip => trip.route == route.name and trip.is_rejected)
    expect route.riders == own.sum(trip => trip.calls.sum(call => call.on))
    expect route.stayed_aboard == own.sum(trip => trip.stayed_aboard)

    listed = model_stops(own)
    stops = List.filled_by(listed.size, at => listed[at].figures(at + 1))
    expect find_all(buses, route, 3) == stops
    expect route.peak_load == (stops.map(stop => stop.peak_load).max() else 0)
  }
}

test "the totals' crowded trips agree with the slow model" (day: MadeUpDay, most_uncrowded: Few) {
  buses = day.fleet()
  crowded_load = most_uncrowded + 1
  crowded = model_trips(buses)
    .filter(trip => not trip.is_rejected and trip.calls.any(call => call.load >= crowded_load))
  expect buses.totals(crowded_load).crowded_trips == crowded.size

  for at, vehicle in buses.vehicles {
    if vehicle.is_excluded { continue }
    expect vehicle.totals(crowded_load).crowded_trips
      == crowded.count(trip => trip.calls[0].place.vehicle == at)
  }
}

type LongPath = List<Few> where 1 <= it.size <= 40
type LongPaths = List<LongPath> where 1 <= it.size <= 8

fn path_lines(path: [Few]) -> Text {
  trip_lines("1", "P", path.map(stop => "S{stop} 1 1").join("; "))
}

test "long trips that keep coming back to a name agree with the slow model" (paths: LongPaths) {
  lines = paths.map(path => path_lines(path)).join("")
  listed = model_stops(model_trips(fleet_from(lines)))
  expect stops_of(lines) == List.filled_by(listed.size, at => listed[at].figures(at + 1))
}

test "a trip that joins a route late is counted at the stops that it called at" (
  whole: LongPath,
  joins_after: Few,
) {
  // No other stop has the name of the one where it joins, so its place isn't a guess.
  before = whole.first_items(joins_after).map(stop => "S{stop} 0 0; ").join("")
  rest = "Join 1 1; " + whole.map(stop => "S{stop} 1 1").join("; ")
  stops = stops_of(trip_lines("1", "P", before + rest) + trip_lines("2", "P", rest))
  expect stops.all(
    stop => (stop.trips, stop.on)
      == if stop.order <= min(joins_after, whole.size) { (1, 0) } else { (2, 2) }
  )
}
