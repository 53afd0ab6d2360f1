// A route's load profile: its stops in order, and what its corrected trips did at each.
import ./counts { Count, People }
import ./fleet { Fleet }
import ./profile { CrowdedLoad }
import ./routes { Route, TripPlace }
import ./runs { Call }
import ./stop_order { StopOrder }
import ./trip_merge { StopId }

pub type MeanLoad = Decimal(1)

// Where to find a call: a place in the fleet's list, in that vehicle's runs and in that run's
// calls.
pub data CallPlace { vehicle: Size, run: Size, call: Size }

// One of a route's stops, and the sums of the calls at it. `order` counts the route's stops from 1.
// Loads are taken on leaving.
pub data Stop {
  id: StopId,
  order: Size = 0,
  trips: Int = 0,
  crowded_trips: Int = 0,
  on: People = 0,
  off: People = 0,
  load_sum: People = 0,
  peak_load: People = 0,
  peak_call: CallPlace? = none,
}

pub fn find_all(buses: Fleet, route: Route, crowded_load: CrowdedLoad) -> List<Stop> {
  claim if route.is_made_from(buses) { result.sum(stop => stop.on) == route.riders }
  claim is_crowding_within_trips(result)
  claim every stop in result { stop.trips <= route.trips.size }

  merged = trip_merge.merge(route.trips.map(place => calls_of(buses, place)))
  var stops = merged.stops.map(id => Stop { id })
  for done, place in route.trips {
    invariant every stop in stops { stop.trips <= done }
    invariant if route.is_made_from(buses) {
      stops.sum(stop => stop.on)
        == route.trips[..done].sum(each => routes.counted_trip(buses, each)?.riders else 0)
    }

    add_trip(edit stops, merged.paths[done], buses, place, crowded_load)
  }

  in_order(stops, merged.order)
}

fn calls_of(buses: Fleet, place: TripPlace) -> [Call] {
  vehicle = buses.vehicles[place.vehicle]
  trip = vehicle.trips[place.trip]
  vehicle.runs[trip.run].calls[trip.first..trip.end]
}

fn add_trip(
  edit stops: List<Stop>,
  path: [Size],
  buses: Fleet,
  place: TripPlace,
  crowded_load: CrowdedLoad,
) {
  proved require trip_merge.has_no_repeat(path)

  // No trip counts twice at one stop.
  claim stops.size == (old stops).size
  claim every at, stop in stops { stop.trips <= (old stops)[at].trips + 1 }
  claim if is_crowding_within_trips(old stops) { is_crowding_within_trips(stops) }
  claim if routes.counted_trip(buses, place) is some(counted) {
    stops.sum(stop => stop.on) == (old stops).sum(stop => stop.on) + counted.riders
  }

  vehicle = buses.vehicles[place.vehicle]
  trip = vehicle.trips[place.trip]
  :corrected(fixed, _) = vehicle.runs[trip.run].status else panic("a route's trips are corrected")

  var load = trip.stayed_aboard
  for at in trip.first..trip.end {
    invariant stops.sum(stop => stop.on)
      == (old stops).sum(stop => stop.on) + counts.boardings(fixed[trip.first..at])
    invariant every number, stop in stops {
      stop.trips
        == (old stops)[number].trips + if path[..at - trip.first].has(number) { 1 } else { 0 }
    }

    call = CallPlace { vehicle: place.vehicle, run: trip.run, call: at }
    load = load + fixed[at].on - fixed[at].off
    stops[path[at - trip.first]].add(call, fixed[at], load, crowded_load)
  }
}

fn in_order(take stops: List<Stop>, order: StopOrder) -> List<Stop> {
  claim result.sum(stop => stop.on) == (old stops).sum(stop => stop.on)
  claim if is_crowding_within_trips(old stops) { is_crowding_within_trips(result) }

  var numbers = List.filled_by(stops.size, number => number)
  numbers.sort_by_int(number => order.rank(number))
  for at, number in numbers { stops[number].order = at + 1 }
  stops.sort_by_int(stop => stop.order)
  stops
}

// Calls come in the order of the fleet's list and then of the feed, so the first wins a tie.
fn Stop.add(edit self, call: CallPlace, count: Count, load: People, crowded_load: CrowdedLoad) {
  @trips += 1
  @on += count.on
  @off += count.off
  @load_sum += load
  if profile.is_crowded(load, crowded_load) { @crowded_trips += 1 }
  if @peak_call is none or load > @peak_load { (@peak_load, @peak_call) = (load, call) }
}

pub fn Stop.mean_load(self) -> MeanLoad {
  // It's the nearest tenth, and a half is rounded up.
  claim if @trips > 0 {
    -@trips < 2 * (result.units * @trips - 10 * @load_sum) <= @trips
  }

  MeanLoad.units(@load_sum.mul_div(10, @trips, :half_up) else panic("a stop has a trip"))
}

spec fn is_crowding_within_trips(stops: [Stop]) -> Bool {
  every stop in stops { 0 <= stop.crowded_trips <= stop.trips }
}
