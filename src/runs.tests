import ./samples { finished, trip, under_way }

test "a run has no riders until it's corrected" {
  calls = trip("out", [(21, 0), (0, 19)])
  expect under_way(calls).riders() == 0
  expect finished(calls).riders() == 21
  expect finished(calls).status == :corrected([Count { on: 21 }, Count { off: 21 }], 2)
}

test "a run at the limit is corrected, and one past it is rejected with its raw counts" {
  calls = trip("out", [(55, 0), (0, 45)])
  expect finished(calls, 10).status is :corrected(_, 10)

  rejected = finished(calls, 9)
  expect rejected.status == :rejected(10) and rejected.riders() == 0 and rejected.calls == calls
}

test "a change of two people is allowed however few rode, but one of three isn't" {
  limit = each(1, 10)
  expect finished(trip("out", [(4, 0), (0, 2)]), limit).riders() == 4
  expect finished(trip("out", [(2, 0)]), limit).status == :corrected([Count {}], 2)

  calls = trip("out", [(5, 0), (0, 2)])
  expect finished(calls, limit).status == :rejected(3) and finished(calls, limit).calls == calls
}

test "the two people are for the whole run, and not for each part of it" {
  expect finished(trip("out", [(2, 0), (0, 4), (4, 0), (0, 3)])).status == :rejected(3)
}

test "a limit of 0 allows no change at all" {
  expect finished(trip("out", [(4, 0), (0, 3)]), 0).status == :rejected(1)
}

test "a run whose totals agree is still rejected for a deep dip" {
  expect finished(trip("out", [(5, 0), (0, 20), (20, 0), (0, 5)])).status == :rejected(30)
}

test "a run that's split, or has strays, has its corrected boardings as riders" {
  expect finished(trip("out", [(20, 0), (0, 22), (20, 0), (0, 18)])).riders() == 42
  expect finished(trip("out", [(0, 1), (20, 0), (0, 20), (1, 0)])).riders() == 20
}

test "a run on which nobody was seen to leave is rejected" {
  expect finished(trip("out", [(9, 0), (4, 0)])).status == :rejected(13)
}

test "a run with no passengers needs no correction" {
  expect finished(trip("out", [(0, 0), (0, 0)]), 0).status is :corrected(_, 0)
}

test "riders who stay aboard for a linked trip are counted once" {
  expect finished(trip("out", [(10, 0), (0, 6)]) + trip("back", [(3, 0), (0, 7)])).riders() == 13
}

test "a stop's count is that of all its doors" {
  doors: List<Count> = [Count { on: 4, off: 1 }, Count { on: 2, off: 5 }]
  expect Run.new(Call { trip: "out", stop: "Quay", doors }).raw_counts()
    == [Count { on: 6, off: 6 }]
}

type SmallCount = Int where 0 <= it <= 12

test "no run is charged with more correction than it needs" (
  few: List<(SmallCount, SmallCount)>,
  many: List<(u16, u16)>,
) {
  expect_least_change(few.map(((on, off)) => Count { on, off }))
  expect_least_change(many.map(((on, off)) => Count { on, off }))
}

// Any correction has to fill the deepest dip below zero, and then bring the last load to zero.
fn expect_least_change(raw: [Count]) {
  var load = 0, lowest = 0
  for count in raw {
    load += count.on - count.off
    lowest = min(lowest, load)
  }

  expect judge(raw, 100) is :corrected(_, change) and change == load - 2 * lowest
}
