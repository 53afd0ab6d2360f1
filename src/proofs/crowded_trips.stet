// What a run's crowded trips are, and why they can be counted by their peak loads.
import ../counts { People, aboard }
import ../runs { Run }
import ../trips { FinishedTrip }

pub spec fn count_in(made: Run, crowded_load: Int) -> Int {
  range_list(0, made.calls.size).count(first => starts_at(made, first, crowded_load))
}

// A trip starts with this call, and is crowded after it or a later one of its own.
spec fn starts_at(made: Run, first: Int, crowded_load: Int) -> Bool {
  trip_at(made, first - 1) != trip_at(made, first) and any last in first..made.calls.size {
    corrected_load(made, last) >= crowded_load
      and every at in first..=last { trip_at(made, at) == trip_at(made, first) }
  }
}

spec fn trip_at(made: Run, call: Int) -> Text? { made.calls.get(call)?.trip }

// This is 0 if the run isn't corrected, and a crowded load is never that low.
spec fn corrected_load(made: Run, call: Int) -> Int {
  if made.status is :corrected(fixed, _) and 0 <= call < fixed.size {
    aboard(fixed[..call + 1])
  } else {
    0
  }
}

// The trips follow one another from the run's first call.
pub spec fn are_first_trips_of(found: [FinishedTrip], made: Run) -> Bool {
  every at, trip in found {
    trip.first == (found.get(at - 1)?.end else 0)
      and is_whole(trip, made)
      and has_its_peak(trip, made)
  }
}

spec fn is_whole(trip: FinishedTrip, made: Run) -> Bool {
  name = trip_at(made, trip.first)
  trip.first < trip.end <= made.calls.size
    and trip_at(made, trip.first - 1) != name
    and trip_at(made, trip.end) != name
    and every at in trip.first..trip.end { trip_at(made, at) == name }
}

pub spec fn has_its_peak(trip: FinishedTrip, made: Run) -> Bool {
  (every at in trip.first..trip.end { corrected_load(made, at) <= trip.peak_load })
    and any at in trip.first..trip.end { corrected_load(made, at) == trip.peak_load }
}

pub proof fn highest_load_is_peak(trip: FinishedTrip, made: Run, loads: [People]) {
  require trip.first < trip.end <= loads.size == made.calls.size
  require if made.status is :corrected(_, _) {
    loads[trip.first..trip.end].max() == trip.peak_load
      and every at, load in loads { load == corrected_load(made, at) }
  } else {
    trip.peak_load == 0
  }

  claim has_its_peak(trip, made)
}

pub proof fn peaks_give_count(found: [FinishedTrip], made: Run, crowded_load: Int) {
  require are_first_trips_of(found, made)
  claim found.count(trip => trip.peak_load >= crowded_load)
    == range_list(0, found.last()?.end else 0).count(first => starts_at(made, first, crowded_load))

  if found.last() is some(trip) {
    peaks_give_count(found[..found.size - 1], made, crowded_load)
    trip_counts_once(trip, made, crowded_load)
  }
}

proof fn trip_counts_once(trip: FinishedTrip, made: Run, crowded_load: Int) {
  require is_whole(trip, made) and has_its_peak(trip, made)
  claim range_list(trip.first, trip.end).count(first => starts_at(made, first, crowded_load))
    == Int(trip.peak_load >= crowded_load)

  // The trip is counted at its first call, and at no other.
  prove starts_at(made, trip.first, crowded_load) == (trip.peak_load >= crowded_load)
  prove range_list(trip.first + 1, trip.end).count(first => starts_at(made, first, crowded_load))
    == 0
}
