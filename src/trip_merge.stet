// Merges a route's trips into one list of stops, and gives each call its stop. Stops are numbered
// from 0 as they're made, and a trip's path has the stop's number for each of its calls.
import ./runs { Call }
import ./stop_order { StopOrder }

// The trip that made this stop had already called at its name `earlier_calls` times.
pub data StopId { name: Text, earlier_calls: Size }

// `paths` has an item for each trip.
pub data Merged { stops: List<StopId>, order: StopOrder, paths: List<List<Size>> }

// The stops that share a name, as a loop's first and last do. `listed` has their numbers, in the
// route's order. A stop that the current trip makes only gets its place at the trip's end, and is
// counted in `unlisted` until then.
data Namesakes { listed: List<Size> = [], unlisted: Size = 0 }

// The latest trip to use a stop, and a shortcut for that trip's search for an unused namesake.
// `next_to_try` is a later position in `Namesakes.listed`, and the trip has used all those between.
data LastUse { trip: Size, next_to_try: Size = 0 }

// `stops` and `last_uses` go by a stop's number.
type Merger {
  stops: List<StopId> = [],
  last_uses: List<LastUse> = [],
  order: StopOrder = StopOrder.new(),
  by_name: Map<Text, Namesakes> = Map(),
}

// The trips with the most calls are taken first.
pub fn merge(trips: [[Call]]) -> Merged {
  claim every path in result.paths { has_no_repeat(path) }

  var longest_first = List.filled_by(trips.size, trip => trip)
  longest_first.sort_by_int(trip => -trips[trip].size)

  var merger = Merger {}, paths = List.filled(trips.size, List<Size>())
  for trip in longest_first { paths[trip] = merger.add_trip(trip, trips[trip]) }
  Merged { stops: take merger.stops, order: take merger.order, paths }
}

fn Merger.add_trip(edit self, trip: Size, calls: [Call]) -> List<Size> {
  claim has_no_repeat(result)

  first_new = @stops.size
  var path = List<Size>(), last_taken: Size? = none
  for call in calls {
    invariant every stop in path { stop < @last_uses.size and @last_uses[stop].trip == trip }

    taken = @take_listed(call.stop, trip, last_taken)
    last_taken = taken else last_taken
    path.push(taken else @make_stop(call.stop, trip))
  }

  @list_new_stops(path, first_new)
  path
}

// Of the listed stops with this name that the trip hasn't used, it takes the first after
// `last_taken`, or else the first of them all.
fn Merger.take_listed(edit self, name: Str, trip: Size, last_taken: Size?) -> Size? {
  listed = (try @by_name.get(name)).listed
  start = if last_taken is some(last) {
    listed.partition_point(stop => @order.rank(stop) <= @order.rank(last))
  } else {
    0
  }

  at = try (find_unused(edit @last_uses, listed, trip, start)
    else find_unused(edit @last_uses, listed, trip, 0))
  @last_uses[listed[at]] = LastUse { trip, next_to_try: at + 1 }
  listed[at]
}

// Returns the first position in `listed`, from `start` on, of a stop that the trip hasn't used.
fn find_unused(edit last_uses: [LastUse], listed: [Size], trip: Size, start: Size) -> Size? {
  var found = start
  while found < listed.size and last_uses[listed[found]].trip == trip {
    found = last_uses[listed[found]].next_to_try
  }

  // Each stop on the way now leads straight here, or a long trip would take quadratic time.
  var passed = start
  while passed < found {
    passed = replace(edit last_uses[listed[passed]].next_to_try, found)
  }

  if found < listed.size { found } else { none }
}

fn Merger.make_stop(edit self, name: Str, trip: Size) -> Size {
  edit namesakes = @by_name.get_or_insert(name, Namesakes {})
  @stops.push(StopId { name, earlier_calls: namesakes.listed.size + namesakes.unlisted })
  namesakes.unlisted += 1
  @last_uses.push(LastUse { trip })
  @last_uses.size - 1
}

// Each new stop goes just before its trip's next stop that's already listed, or else at the end.
fn Merger.list_new_stops(edit self, path: [Size], first_new: Size) {
  for at, stop in reverse path {
    if stop >= first_new { @order.place(stop, path.get(at + 1)) }
  }

  for stop in first_new..@stops.size {
    edit namesakes = @by_name[@stops[stop].name]
    namesakes.listed.push(stop)
    namesakes.unlisted -= 1

    // One trip can make many stops of one name, and a sort for each would take quadratic time.
    if namesakes.unlisted == 0 { namesakes.listed.sort_by_int(each => @order.rank(each)) }
  }
}

pub spec fn has_no_repeat(path: [Size]) -> Bool {
  every later in 0..path.size {
    every at in 0..later { path[at] != path[later] }
  }
}
