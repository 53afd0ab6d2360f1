// The paths that a route's trips take, and the one order of stops that's made from them. Stops are
// numbered from 0 as they're first called at.

// The stops that share a name, of which `latest_trip` has called at the first `calls`.
data Namesakes { numbers: List<Size> = [], latest_trip: Size = 0, calls: Size = 0 }

pub type Paths {
  trips: List<List<Size>> = [],
  by_name: Map<Text, Namesakes> = Map(),
  stops: Size = 0,
}

pub fn Paths.new() -> Paths { Paths {} }

pub fn Paths.start_trip(edit self) { @trips.push([]) }

// Returns the stop's number, and how often this trip has already called at its name.
pub fn Paths.add_call(edit self, name: Str) -> (Size, Size) {
  trip = Size.of(@trips.size - 1) else panic("a trip has been started")
  edit named = @by_name.get_or_insert_by(name, () => Namesakes {})
  earlier_calls = if named.latest_trip == trip { named.calls } else { 0 }
  (named.latest_trip, named.calls) = (trip, earlier_calls + 1)
  if earlier_calls == named.numbers.size {
    named.numbers.push(@stops)
    @stops += 1
  }

  number = named.numbers[earlier_calls]
  @trips[trip].push(number)
  (number, earlier_calls)
}

// Every stop's number, in the route's order. The trips with the most calls are taken first, and
// each new stop goes just before its trip's next stop that's already listed, or else at the end.
pub fn Paths.merged(self) -> List<Size> {
  // The list is linked backward from `end`, so that a long route doesn't take quadratic time.
  end = @stops
  var previous = List.filled(end + 1, end), is_listed = List.filled(end, false)
  var longest_first = List.filled_by(@trips.size, trip => trip)
  longest_first.sort_by_int(trip => -@trips[trip].size)
  for trip in longest_first {
    var next = end
    for stop in reverse @trips[trip] {
      if not is_listed[stop] {
        previous[stop] = replace(edit previous[next], stop)
        is_listed[stop] = true
      }

      next = stop
    }
  }

  var backward = List<Size>(), stop = previous[end]
  while stop != end {
    backward.push(stop)
    stop = previous[stop]
  }

  backward.reversed()
}
