// The one list of stops that's made from a route's trips, and the path that each takes through it.
// Stops are numbered from 0 as they're made.
import ./runs { Call }
import ./stop_order { StopOrder }

// The trip that made this stop had already called at its name `earlier_calls` times.
pub data StopId { name: Text, earlier_calls: Size }

// `paths` has a stop's number for each call of each trip.
pub data Merged { stops: List<StopId>, order: StopOrder, paths: List<List<Size>> }

// `listed` is in the route's order. `made` also counts those that the current trip has made.
data Namesakes { listed: List<Size> = [], made: Size = 0 }

// The latest trip to use a stop. That trip has also used the stop's later namesakes, up to the one
// at `skip_to` among them.
data Visit { trip: Size, skip_to: Size = 0 }

// `stops` and `visits` go by a stop's number.
type Merger {
  stops: List<StopId> = [],
  visits: List<Visit> = [],
  order: StopOrder = StopOrder.new(),
  by_name: Map<Text, Namesakes> = Map(),
}

// The trips with the most calls are taken first.
pub fn merge(trips: [[Call]]) -> Merged {
  claim every path in result.paths { has_no_repeat(path) }

  var longest_first = List.filled_by(trips.size, trip => trip)
  longest_first.sort_by_int(trip => -trips[trip].size)

  var merger = Merger {}, paths = List.filled(trips.size, List<Size>())
  for trip in longest_first { paths[trip] = merger.add_trip(trip, trips[trip]) }
  Merged { stops: take merger.stops, order: take merger.order, paths }
}

fn Merger.add_trip(edit self, trip: Size, calls: [Call]) -> List<Size> {
  claim has_no_repeat(result)

  first_new = @stops.size
  var path = List<Size>(), last_taken: Size? = none
  for call in calls {
    invariant every stop in path { stop < @visits.size and @visits[stop].trip == trip }

    taken = @take_listed(call.stop, trip, last_taken)
    last_taken = taken else last_taken
    path.push(taken else @make_stop(call.stop, trip))
  }

  @list_new_stops(path, first_new)
  path
}

// Of the listed stops with this name that the trip hasn't used, it takes the first after
// `last_taken`, or else the first of them all.
fn Merger.take_listed(edit self, name: Str, trip: Size, last_taken: Size?) -> Size? {
  listed = (try @by_name.get(name)).listed
  start = if last_taken is some(last) {
    listed.partition_point(stop => @order.rank(stop) <= @order.rank(last))
  } else {
    0
  }

  at = try (find_unused(edit @visits, listed, trip, start)
    else find_unused(edit @visits, listed, trip, 0))
  @visits[listed[at]] = Visit { trip, skip_to: at + 1 }
  listed[at]
}

// It leaves shortcuts over the used ones, so that a long trip doesn't take quadratic time.
fn find_unused(edit visits: [Visit], namesakes: [Size], trip: Size, start: Size) -> Size? {
  var found = start
  while found < namesakes.size and visits[namesakes[found]].trip == trip {
    found = visits[namesakes[found]].skip_to
  }

  var passed = start
  while passed < found {
    passed = replace(edit visits[namesakes[passed]].skip_to, found)
  }

  if found < namesakes.size { found } else { none }
}

fn Merger.make_stop(edit self, name: Str, trip: Size) -> Size {
  edit namesakes = @by_name.get_or_insert(name, Namesakes {})
  @stops.push(StopId { name, earlier_calls: namesakes.made })
  namesakes.made += 1
  @visits.push(Visit { trip })
  @visits.size - 1
}

// Each new stop goes just before its trip's next stop that's already listed, or else at the end.
fn Merger.list_new_stops(edit self, path: [Size], first_new: Size) {
  for at, stop in reverse path {
    if stop >= first_new { @order.place(stop, path.get(at + 1)) }
  }

  for stop in first_new..@stops.size {
    edit namesakes = @by_name[@stops[stop].name]
    namesakes.listed.push(stop)
    if namesakes.listed.size == namesakes.made {
      namesakes.listed.sort_by_int(each => @order.rank(each))
    }
  }
}

pub spec fn has_no_repeat(path: [Size]) -> Bool {
  every later in 0..path.size {
    every at in 0..later { path[at] != path[later] }
  }
}
