import ./samples { Few, MadeUpDay, fleet_from, trip_lines }

fn stops_of(lines: Str, route: Size = 0) -> List<RouteStop> {
  buses = fleet_from(lines)
  find_all(buses, routes.find_all(buses)[route], 50)
}

test "a stop counts the trips that left it crowded, and knows the call that had its peak" {
  stops = stops_of(samples.crowded_route)
  expect stops.map(stop => stop.crowded_trips) == [1, 0, 0]
  expect stops.map(stop => stop.peak_call.vehicle) == [1, 0, 0]
}

test "those who stay aboard are in the loads" {
  expect stops_of(samples.linked_routes, 1).map(stop => (stop.on, stop.peak_load))
    == [(5, 13), (0, 0)]
}

test "a new stop goes before the next one that's listed, and a second call is another stop" {
  lines = trip_lines("1", "L 09:00", "X 3 0; B 0 1; Y 0 2")
    + trip_lines("2", "L 09:10", "A 6 0; B 2 1; C 0 3; A 0 4")
  expect stops_of(lines).map(stop => stop.id.name) == ["A", "X", "B", "C", "A", "Y"]
}

test "a mean has one decimal, and a half is rounded up" {
  (quiet_trips, mean) = each((0, "2.0"), (2, "1.3"), (3, "1.3"), (19, "1.1"), (20, "1.0"))
  lines =
    trip_lines("1", "R", "A 1 0; B 0 1").repeat(quiet_trips) + trip_lines("1", "R", "A 2 0; B 0 2")
  expect "{stops_of(lines)[0].mean_load()}" == mean
}

// What follows is a slow model of routes, from the words of their rules.
data ModelCall { id: StopId, call: Call, on: Int, off: Int, load: Int }
data ModelTrip { route: Text, is_rejected: Bool, stayed_aboard: Int, calls: List<ModelCall> = [] }

fn model_trips(buses: Fleet) -> List<ModelTrip> {
  var trips = List<ModelTrip>()
  for vehicle, bus in buses.vehicles {
    for run, made in bus.runs {
      if bus.is_excluded or made.status is :under_way { continue }

      var load = 0
      for stop, line in made.stops {
        if stop == 0 or line.trip != made.stops[stop - 1].trip {
          trips.push(ModelTrip {
            route: line.trip.cut(' ').0,
            is_rejected: made.status is :rejected(_),
            stayed_aboard: load,
          })
        }

        Count { on, off } = if made.status is :corrected(fixed, _) { fixed[stop] } else { Count {} }
        load += on - off
        edit calls = trips[trips.size - 1].calls
        id = StopId {
          name: line.name,
          earlier_calls: calls.count(each => each.id.name == line.name),
        }

        calls.push(ModelCall { id, call: Call { vehicle, run, stop }, on, off, load })
      }
    }
  }

  trips
}

fn model_order(trips: [ModelTrip]) -> List<StopId> {
  var listed = List<StopId>()
  for trip in trips.sorted_by(each => -each.calls.size) {
    for at, call in trip.calls {
      if listed.has(call.id) { continue }
      places = trip.calls[at..].filter_map(later => listed.find(later.id))
      listed.insert(places.first() else listed.size, call.id)
    }
  }

  listed
}

fn model_stop(trips: [ModelTrip], id: StopId, order: Size) -> RouteStop {
  calls = trips.flat_map(trip => trip.calls.filter(call => call.id == id))
  peak = calls.sorted_by(each => (-each.load, each.call.vehicle, each.call.run, each.call.stop))[0]
  RouteStop {
    id,
    order,
    trips: calls.size,
    crowded_trips: calls.count(call => call.load >= 3),
    on: calls.sum(call => call.on),
    off: calls.sum(call => call.off),
    load_sum: calls.sum(call => call.load),
    peak_load: peak.load,
    peak_call: peak.call,
  }
}

test "routes and their stops agree with a slow model" (day: MadeUpDay) {
  buses = day.fleet()
  trips = model_trips(buses)
  found = routes.find_all(buses)
  expect found.map(route => route.name).sorted()
    == Set.of(trips.map(trip => copy trip.route)).keys().sorted()
  expect found.map(route => (-route.riders, copy route.name)).is_sorted()

  for route in found {
    own = trips.filter(trip => trip.route == route.name and not trip.is_rejected)
    expect route.trips.size == own.size
    expect route.rejected_trips
      == trips.count(trip => trip.route == route.name and trip.is_rejected)
    expect route.riders == own.sum(trip => trip.calls.sum(call => call.on))
    expect route.stayed_aboard == own.sum(trip => trip.stayed_aboard)

    ids = model_order(own)
    stops = List.filled_by(ids.size, at => model_stop(own, ids[at], at + 1))
    expect find_all(buses, route, 3) == stops
    expect route.peak_load == (stops.map(stop => stop.peak_load).max() else 0)
  }
}

test "the totals' crowded trips agree with the slow model" (day: MadeUpDay, most_uncrowded: Few) {
  buses = day.fleet()
  crowded_load = most_uncrowded + 1
  crowded = model_trips(buses)
    .filter(trip => not trip.is_rejected and trip.calls.any(call => call.load >= crowded_load))
  expect buses.totals(crowded_load).crowded_trips == crowded.size

  for at, vehicle in buses.vehicles {
    if vehicle.is_excluded { continue }
    expect vehicle.totals(crowded_load).crowded_trips
      == crowded.count(trip => trip.calls[0].call.vehicle == at)
  }
}
