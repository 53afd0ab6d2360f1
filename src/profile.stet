// A run's load profile: who was aboard on leaving each stop, trip by trip.
import ./counts { Count, People, aboard, never_negative }
import ./runs { Run, Stop }

pub type CrowdedLoad = Int where it >= 1

// `counts` and `loads` have an item for each stop.
pub data Profile { counts: List<Count>, loads: List<People>, trips: List<Trip> }

// The stops in `first..end`. Those who stayed aboard from the trip before aren't in `boarded`.
pub data Trip { name: Text, first: Size, end: Size, stayed_aboard: People, boarded: People = 0 }

// The bus was crowded on leaving each of the stops in `first..end`.
pub data Stretch { first: Size, end: Size, peak: People }

// The profile by the raw counts.
pub fn provisional(run: Run) -> Profile {
  claim result.counts == run.raw_counts() and result.follows_its_counts(run.stops)

  from_counts(run.stops, run.raw_counts())
}

// The profile by the corrected counts, or by the raw ones if the run has no others.
pub fn best_known(run: Run) -> Profile {
  claim result.follows_its_counts(run.stops)
  claim match run.status {
    :corrected(fixed, _) => result.counts == fixed
      and result.loads.last() == 0
      and result.trips.sum(trip => trip.boarded) == fixed.sum(count => count.on)
      and every at in 0..fixed.size { result.loads[at] == aboard(fixed[..at + 1]) }
    :under_way | :rejected(_) => result.counts == run.raw_counts()
  }

  if run.status is :corrected(fixed, _) { from_counts(run.stops, fixed) } else { provisional(run) }
}

fn from_counts(stops: [Stop], take by_stop: List<Count>) -> Profile {
  loads = loads_after(by_stop)
  trips = split_trips(stops, by_stop, loads)
  Profile { counts: by_stop, loads, trips }
}

// If more people leave than were counted aboard, some boardings were missed, so the provisional
// load starts again from zero.
fn loads_after(by_stop: [Count]) -> List<People> {
  claim are_loads_of(result, by_stop)
  claim if never_negative(by_stop) {
    every at in 0..by_stop.size { result[at] == aboard(by_stop[..at + 1]) }
  }

  var loads = List<People>(), load: People = 0
  for count in by_stop {
    load = max(load + count.on - count.off, 0)
    loads.push(load)
  }

  loads
}

fn split_trips(stops: [Stop], by_stop: [Count], loads: [People]) -> List<Trip> {
  require stops.size == by_stop.size == loads.size
  claim result.sum(trip => trip.boarded) == by_stop.sum(count => count.on)
  claim are_trips_of(result, stops, by_stop, loads)

  var trips = List<Trip>()
  for at, stop in stops {
    if trips.last()?.name != stop.trip {
      stayed_aboard = if at == 0 { 0 } else { loads[at - 1] }
      trips.push(Trip { name: stop.trip, first: at, end: at, stayed_aboard })
    }

    edit trip = trips[trips.size - 1]
    trip.end = at + 1
    trip.boarded += by_stop[at].on
  }

  trips
}

pub fn Profile.peak(self) -> People { @loads.max() else panic("a run has a stop") }

// Whether more people got off at this stop than the counts say were aboard.
pub fn Profile.is_overdrawn(self, stop: Size) -> Bool {
  arriving = if stop == 0 { 0 } else { @loads[stop - 1] }
  @counts[stop].off > arriving + @counts[stop].on
}

pub fn is_crowded(load: People, crowded_load: People) -> Bool { load >= crowded_load }

pub fn Profile.crowded_stretches(self, crowded_load: People) -> List<Stretch> {
  claim every at, load in @loads {
    (load >= crowded_load) == any stretch in result { stretch.first <= at < stretch.end }
  }

  claim every at in 1..result.size { result[at - 1].end < result[at].first }
  claim every stretch in result {
    stretch.first < stretch.end <= @loads.size
      and @loads[stretch.first..stretch.end].max() == stretch.peak
  }

  var stretches = List<Stretch>()
  for at, load in @loads {
    if not is_crowded(load, crowded_load) { continue }
    if edit stretches.last() is some(stretch) and stretch.end == at {
      stretch.end = at + 1
      stretch.peak = max(stretch.peak, load)
    } else {
      stretches.push(Stretch { first: at, end: at + 1, peak: load })
    }
  }

  stretches
}

spec fn Profile.follows_its_counts(self, stops: [Stop]) -> Bool {
  are_loads_of(@loads, @counts) and are_trips_of(@trips, stops, @counts, @loads)
}

spec fn are_loads_of(loads: [People], by_stop: [Count]) -> Bool {
  loads.size == by_stop.size and every at, count in by_stop {
    loads[at] == max(load_arriving(loads, at) + count.on - count.off, 0)
  }
}

spec fn load_arriving(loads: [People], stop: Int) -> Int { loads.get(stop - 1) else 0 }

// Each stop is in one trip, which starts with the load that the trip before it left, and counts
// only the boardings at its own stops.
spec fn are_trips_of(trips: [Trip], stops: [Stop], by_stop: [Count], loads: [People]) -> Bool {
  stops.size == by_stop.size
    and (trips.last()?.end else 0) == stops.size
    and every at, trip in trips {
      trip.first == (trips.get(at - 1)?.end else 0)
        and trip.first < trip.end <= stops.size
        and trips.get(at - 1)?.name != trip.name
        and trip.stayed_aboard == load_arriving(loads, trip.first)
        and trip.boarded == by_stop[trip.first..trip.end].sum(count => count.on)
        and every stop in trip.first..trip.end { stops[stop].trip == trip.name }
    }
}
