// The trips of a finished run, and the route that each is on.
import ./counts { People, aboard, boardings }
import ./profile { CrowdedLoad }
import ./proofs/crowded_trips
import ./runs { Run }

// The calls in `first..end` of one of a vehicle's runs. A rejected trip has no people.
pub data FinishedTrip {
  route: Text,
  run: Size,
  first: Size,
  end: Size,
  is_rejected: Bool,
  riders: People = 0,
  stayed_aboard: People = 0,
  peak_load: People = 0,
}

pub fn of_run(made: Run, run: Size) -> List<FinishedTrip> {
  require made.status is not :under_way
  claim result.sum(trip => trip.riders)
    == if made.status is :corrected(fixed, _) { boardings(fixed) } else { 0 }
  claim every trip in result { trip.run == run and trip.is_part_of(made) }
  claim every load: Int {
    result.count(trip => trip.peak_load >= load) == crowded_trips.count_in(made, load)
  }

  known = profile.best_known(made)
  finished = known.trips.map(trip => {
    profile.Trip { name, first, end, stayed_aboard, boarded } = trip
    found = FinishedTrip {
      route: route_of(name),
      run,
      first,
      end,
      is_rejected: made.status is :rejected(_),
    }

    if found.is_rejected { return found }

    peak_load = known.loads[first..end].max() else panic("a trip has a call")
    FinishedTrip { ..found, riders: boarded, stayed_aboard, peak_load }
  })

  prove every trip in finished { crowded_trips.has_its_peak(trip, made) } by {
    crowded_trips.highest_load_is_peak(trip, made, known.loads)
  }

  prove crowded_trips.are_first_trips_of(finished, made)
  prove every load: Int {
    finished.count(trip => trip.peak_load >= load) == crowded_trips.count_in(made, load)
  } by {
    crowded_trips.peaks_give_count(finished, made, load)
  }

  finished
}

pub fn FinishedTrip.is_crowded(self, crowded_load: CrowdedLoad) -> Bool {
  profile.is_crowded(@peak_load, crowded_load)
}

// A trip's name without its closing time, as `7 out 06:00` is on `7 out`.
fn route_of(trip: Str) -> Str {
  (before, some(last_word)) = trip.cut_last(' ') else return trip
  if not is_time(last_word) { return trip }

  var route = before
  while route.strip_suffix(" ") is some(shorter) { route = shorter }
  route
}

fn is_time(word: [u8]) -> Bool {
  (hours, some(minutes)) = word.cut(':') else return false
  1 <= hours.size <= 2
    and minutes.size == 2
    and hours.all(byte => byte.is_digit())
    and minutes.all(byte => byte.is_digit())
}

pub spec fn FinishedTrip.is_part_of(self, made: Run) -> Bool {
  match made.status {
    :corrected(fixed, _) => not @is_rejected
      and @first < @end <= fixed.size
      and @riders == boardings(fixed[@first..@end])
      and @stayed_aboard == aboard(fixed[..@first])
    :rejected(_) => @is_rejected and @riders == 0
    :under_way => false
  }
}
