type Burst = (u8?, u8)
type Bursts = List<Burst> where it.size <= 8

// Each burst puts many stops in one gap, to use up its ranks.
test "ranks rise along the route, wherever its stops were placed" (bursts: Bursts, nests: Bool) {
  var order = StopOrder.new(), listed = List<Size>()
  for (choice, stops) in bursts {
    var at = if choice is some(any_place) { any_place % (listed.size + 1) } else { listed.size }
    for _ in 0..stops {
      stop = listed.size
      order.place(stop, listed.get(at))
      listed.insert(at, stop)
      if not nests { at += 1 }
    }

    for later in 1..listed.size {
      expect order.rank(listed[later - 1]) < order.rank(listed[later])
    }
  }
}
