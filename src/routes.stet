// Gathers the trips of the included vehicles' finished runs by route.
import ./counts { People }
import ./fleet { Fleet }
import ./profile
import ./runs { Run }

// The calls in `first..end` of a corrected run. `vehicle` is a place in the fleet's list.
pub data RouteTrip { vehicle: Size, run: Size, first: Size, end: Size, stayed_aboard: People }

// `trips` are the corrected ones, in the order of the fleet's list and then of the feed.
pub data Route {
  name: Text,
  riders: People = 0,
  stayed_aboard: People = 0,
  peak_load: People = 0,
  trips: List<RouteTrip> = [],
  rejected_trips: Int = 0,
}

// The routes go by most riders, and then by name.
pub fn find_all(buses: Fleet) -> List<Route> {
  var by_name = Map<Text, Route>()
  for place, vehicle in buses.vehicles {
    if vehicle.is_excluded { continue }
    for at, run in vehicle.runs { add_run(edit by_name, run, place, at) }
  }

  var found = by_name.values()
  found.sort_by(route => (-route.riders, route.name[..]))
  found
}

fn add_run(edit by_name: Map<Text, Route>, made: Run, vehicle: Size, run: Size) {
  if made.status is :under_way { return }

  known = profile.best_known(made)
  for trip in known.trips {
    name = route_of(trip.name)
    edit route = by_name.get_or_insert_by(name, () => Route { name })
    if made.status is :rejected(_) {
      route.rejected_trips += 1
      continue
    }

    profile.Trip { first, end, stayed_aboard, .. } = trip
    route.riders += trip.boarded
    route.stayed_aboard += stayed_aboard
    route.peak_load =
      max(route.peak_load, known.loads[first..end].max() else panic("a trip has a stop"))
    route.trips.push(RouteTrip { vehicle, run, first, end, stayed_aboard })
  }
}

// A trip's name without its closing time, as `7 out 06:00` is on `7 out`.
fn route_of(trip: Str) -> Str {
  (before, some(last_word)) = trip.cut_last(' ') else return trip
  if not is_time(last_word) { return trip }

  var route = before
  while route.strip_suffix(" ") is some(shorter) { route = shorter }
  route
}

fn is_time(word: [u8]) -> Bool {
  (hours, some(minutes)) = word.cut(':') else return false
  1 <= hours.size <= 2
    and minutes.size == 2
    and hours.all(byte => byte.is_digit())
    and minutes.all(byte => byte.is_digit())
}
