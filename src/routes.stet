// Gathers the trips of the included vehicles' finished runs by route.
import ./counts { People }
import ./fleet { Fleet }
import ./trips { FinishedTrip }

// A vehicle's place in the fleet's list, and a place in that vehicle's trips.
pub data TripPlace { vehicle: Size, trip: Size }

// `trips` are the corrected ones, in the order of the fleet's list and then of the feed.
pub data Route {
  name: Text,
  riders: People = 0,
  stayed_aboard: People = 0,
  peak_load: People = 0,
  trips: List<TripPlace> = [],
  rejected_trips: Int = 0,
}

// The routes go by most riders, and then by name.
pub fn find_all(buses: Fleet) -> List<Route> {
  var by_name = Map<Text, Route>()
  for place, vehicle in buses.vehicles {
    if vehicle.is_excluded { continue }
    for at, trip in vehicle.trips {
      edit route = by_name.get_or_insert_by(trip.route, () => Route { name: trip.route })
      route.add(trip, TripPlace { vehicle: place, trip: at })
    }
  }

  var found = by_name.values()
  found.sort_by(route => (-route.riders, route.name[..]))
  found
}

fn Route.add(edit self, trip: FinishedTrip, place: TripPlace) {
  if trip.is_rejected {
    @rejected_trips += 1
    return
  }

  @riders += trip.riders
  @stayed_aboard += trip.stayed_aboard
  @peak_load = max(@peak_load, trip.peak_load)
  @trips.push(place)
}
