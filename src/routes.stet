// Gathers the trips of the included vehicles' finished runs by route.
import ./counts { People }
import ./fleet { Fleet }
import ./trips { FinishedTrip }

// A vehicle's place in the fleet's list, and a place in that vehicle's trips.
pub data TripPlace { vehicle: Size, trip: Size }

// `trips` are the corrected ones, in the order of the fleet's list and then of the feed.
pub data Route {
  name: Text,
  riders: People = 0,
  stayed_aboard: People = 0,
  peak_load: People = 0,
  trips: List<TripPlace> = [],
  rejected_trips: Int = 0,
}

// The routes go by most riders, and then by name.
pub fn find_all(buses: Fleet) -> List<Route> {
  claim are_routes_of(result, buses)

  var by_name = Map<Text, Route>()
  for place, vehicle in buses.vehicles {
    invariant riders_on(by_name)
      == buses.vehicles[..place].filter(each => not each.is_excluded).sum(each => each.riders())

    if not vehicle.is_excluded { add_trips(edit by_name, buses, place) }
  }

  var found = by_name.values()
  found.sort_by(route => (-route.riders, route.name[..]))
  found
}

fn add_trips(edit by_name: Map<Text, Route>, buses: Fleet, vehicle: Size) {
  proved require vehicle < buses.vehicles.size and not buses.vehicles[vehicle].is_excluded
  proved require are_made_from(by_name, buses)
  claim are_made_from(by_name, buses)
  claim riders_on(by_name) == riders_on(old by_name) + buses.vehicles[vehicle].riders()

  made = buses.vehicles[vehicle].trips
  for at, trip in made {
    invariant are_made_from(by_name, buses)
    invariant riders_on(by_name) == riders_on(old by_name) + made[..at].sum(each => each.riders)

    edit route = by_name.get_or_insert_by(trip.route, () => Route { name: trip.route })
    route.add(trip, TripPlace { vehicle, trip: at })
  }
}

fn Route.add(edit self, trip: FinishedTrip, place: TripPlace) {
  if trip.is_rejected {
    @rejected_trips += 1
    return
  }

  @riders += trip.riders
  @stayed_aboard += trip.stayed_aboard
  @peak_load = max(@peak_load, trip.peak_load)
  @trips.push(place)
}

pub spec fn are_routes_of(found: [Route], buses: Fleet) -> Bool {
  found.sum(route => route.riders) == buses.riders()
    and every route in found { route.is_made_from(buses) }
}

spec fn riders_on(by_name: Map<Text, Route>) -> Int { by_name.values().sum(route => route.riders) }

spec fn are_made_from(by_name: Map<Text, Route>, buses: Fleet) -> Bool {
  every name, route in by_name { route.name == name and route.is_made_from(buses) }
}

// A route's people all come from its trips, which are corrected ones of included vehicles.
pub spec fn Route.is_made_from(self, buses: Fleet) -> Bool {
  @trips.all(place => counted_trip(buses, place)?.route == @name)
    and @riders == @trips.sum(place => counted_trip(buses, place)?.riders else 0)
    and @stayed_aboard == @trips.sum(place => counted_trip(buses, place)?.stayed_aboard else 0)
}

pub spec fn counted_trip(buses: Fleet, place: TripPlace) -> FinishedTrip? {
  vehicle = try buses.vehicles.get(place.vehicle)
  trip = try vehicle.trips.get(place.trip)
  if vehicle.is_excluded or trip.is_rejected { none } else { trip }
}
