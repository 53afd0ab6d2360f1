// A run's load profile: who was aboard on leaving each stop, trip by trip.
import ./counts { Count, People, aboard, never_negative }
import ./runs { Call, Run }

// A bus is crowded with this many aboard, or more.
pub type CrowdedLoad = Int where it >= 1

// `counts` and `loads` have an item for each call.
pub data Profile { counts: List<Count>, loads: List<People>, trips: List<Trip> }

// The calls in `first..end`. Those who stayed aboard from the trip before aren't in `boarded`.
pub data Trip { name: Text, first: Size, end: Size, stayed_aboard: People, boarded: People = 0 }

// The bus was crowded on leaving the stop of each call in `first..end`.
pub data Stretch { first: Size, end: Size, peak: People }

// The profile by the raw counts.
pub fn provisional(run: Run) -> Profile {
  claim result.counts == run.raw_counts() and result.follows_its_counts(run.calls)

  from_counts(run.calls, run.raw_counts())
}

// The profile by the corrected counts, or by the raw ones if the run has no others.
pub fn best_known(run: Run) -> Profile {
  claim result.follows_its_counts(run.calls)
  claim match run.status {
    :corrected(fixed, _) => result.counts == fixed
      and result.loads.last() == 0
      and result.trips.sum(trip => trip.boarded) == fixed.sum(count => count.on)
      and every at in 0..fixed.size { result.loads[at] == aboard(fixed[..at + 1]) }
    :under_way | :rejected(_) => result.counts == run.raw_counts()
  }

  if run.status is :corrected(fixed, _) { from_counts(run.calls, fixed) } else { provisional(run) }
}

fn from_counts(calls: [Call], take by_call: List<Count>) -> Profile {
  loads = loads_after(by_call)
  trips = split_trips(calls, by_call, loads)
  Profile { counts: by_call, loads, trips }
}

// If more people leave than were counted aboard, some boardings were missed, so the provisional
// load starts again from zero.
fn loads_after(by_call: [Count]) -> List<People> {
  claim are_loads_of(result, by_call)
  claim if never_negative(by_call) {
    every at in 0..by_call.size { result[at] == aboard(by_call[..at + 1]) }
  }

  var loads = List<People>(), load: People = 0
  for count in by_call {
    load = max(load + count.on - count.off, 0)
    loads.push(load)
  }

  loads
}

fn split_trips(calls: [Call], by_call: [Count], loads: [People]) -> List<Trip> {
  require calls.size == by_call.size == loads.size
  claim result.sum(trip => trip.boarded) == by_call.sum(count => count.on)
  claim are_trips_of(result, calls, by_call, loads)

  var trips = List<Trip>()
  for at, call in calls {
    if trips.last()?.name != call.trip {
      stayed_aboard = if at == 0 { 0 } else { loads[at - 1] }
      trips.push(Trip { name: call.trip, first: at, end: at, stayed_aboard })
    }

    edit trip = trips[trips.size - 1]
    trip.end = at + 1
    trip.boarded += by_call[at].on
  }

  trips
}

pub fn Profile.peak(self) -> People { @loads.max() else panic("a run has a call") }

// Whether more people got off at this call than the counts say were aboard.
pub fn Profile.is_overdrawn(self, call: Size) -> Bool {
  arriving = if call == 0 { 0 } else { @loads[call - 1] }
  @counts[call].off > arriving + @counts[call].on
}

pub fn is_crowded(load: People, crowded_load: CrowdedLoad) -> Bool { load >= crowded_load }

pub fn Profile.crowded_stretches(self, crowded_load: CrowdedLoad) -> List<Stretch> {
  claim every at, load in @loads {
    (load >= crowded_load) == any stretch in result { stretch.first <= at < stretch.end }
  }

  claim every at in 1..result.size { result[at - 1].end < result[at].first }
  claim every stretch in result {
    stretch.first < stretch.end <= @loads.size
      and @loads[stretch.first..stretch.end].max() == stretch.peak
  }

  var stretches = List<Stretch>()
  for at, load in @loads {
    if not is_crowded(load, crowded_load) { continue }
    if edit stretches.last() is some(stretch) and stretch.end == at {
      stretch.end = at + 1
      stretch.peak = max(stretch.peak, load)
    } else {
      stretches.push(Stretch { first: at, end: at + 1, peak: load })
    }
  }

  stretches
}

spec fn Profile.follows_its_counts(self, calls: [Call]) -> Bool {
  are_loads_of(@loads, @counts) and are_trips_of(@trips, calls, @counts, @loads)
}

spec fn are_loads_of(loads: [People], by_call: [Count]) -> Bool {
  loads.size == by_call.size and every at, count in by_call {
    loads[at] == max(load_arriving(loads, at) + count.on - count.off, 0)
  }
}

spec fn load_arriving(loads: [People], call: Int) -> Int { loads.get(call - 1) else 0 }

// Each call is in one trip, which starts with the load that the trip before it left, and counts
// only the boardings at its own calls.
spec fn are_trips_of(trips: [Trip], calls: [Call], by_call: [Count], loads: [People]) -> Bool {
  calls.size == by_call.size
    and (trips.last()?.end else 0) == calls.size
    and every at, trip in trips {
      trip.first == (trips.get(at - 1)?.end else 0)
        and trip.first < trip.end <= calls.size
        and trips.get(at - 1)?.name != trip.name
        and trip.stayed_aboard == load_arriving(loads, trip.first)
        and trip.boarded == by_call[trip.first..trip.end].sum(count => count.on)
        and every call in trip.first..trip.end { calls[call].trip == trip.name }
    }
}
