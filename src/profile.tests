import ./samples { finished, trip, under_way }

test "a provisional load stops at zero, and the stop is marked" {
  shown = best_known(under_way(trip("out", [(3, 0), (1, 6), (4, 0), (0, 4)])))
  expect shown.loads == [3, 0, 4, 0]
  call = each(0..4)
  expect shown.is_overdrawn(call) == (call == 1)
}

test "a corrected run is redrawn, and a rejected one isn't" {
  calls = trip("out", [(21, 0), (0, 19)])
  expect best_known(finished(calls)).loads == [21, 0]
  expect provisional(finished(calls)).loads == [21, 2]
  expect best_known(finished(calls, 0)).loads == [21, 2]
}

test "missed exits are added, and the boardings stay" {
  run = finished(trip("out", [(30, 0), (20, 21), (0, 21)]))
  shown = best_known(run)
  expect shown.counts == [Count { on: 30 }, Count { on: 20, off: 25 }, Count { off: 25 }]
  expect shown.loads == [30, 25, 0] and run.riders() == 50
}

test "those who stay aboard are in the next trip's load but not its boardings" {
  shown = best_known(finished(trip("out", [(10, 0), (0, 6)]) + trip("back", [(3, 0), (0, 7)])))
  expect shown.loads == [10, 4, 7, 0]
  expect shown.trips == [
    Trip { name: "out", first: 0, end: 2, stayed_aboard: 0, boarded: 10 },
    Trip { name: "back", first: 2, end: 4, stayed_aboard: 4, boarded: 3 },
  ]
}

test "crowded stops that follow each other make one stretch" {
  shown = best_known(under_way(trip("out", [(50, 0), (5, 0), (0, 3), (0, 3), (1, 0)])))
  expect shown.crowded_stretches(50)
    == [Stretch { first: 0, end: 3, peak: 55 }, Stretch { first: 4, end: 5, peak: 50 }]
  expect shown.crowded_stretches(56).is_empty()
}

test "someone may get on and off at the same stop" {
  shown = best_known(under_way(trip("out", [(2, 2), (2, 3)])))
  expect not shown.is_overdrawn(0) and shown.is_overdrawn(1)
}
