import ./counts { Count }
import ./samples { fleet_from, two_buses }

test "an excluded vehicle has no totals, but its rejected run's raw counts are kept" {
  var buses = fleet_from(two_buses)
  buses.set_excluded(1, true)
  saved = Snapshot.new(buses, 50, Bookmark { bytes: 0, sha256: "" }, 0)

  totals = Totals { riders: 67, crowded_trips: 1, corrected_runs: 1 }
  expect saved.totals == totals and saved.included == [VehicleTotals { vehicle: "7", totals }]
  expect saved.excluded == ["12"]

  calls: List<Call> = [
    Call { trip: "up", stop: "Mill", doors: [Count { on: 20 }, Count {}] },
    Call { trip: "up", stop: "Hill", doors: [Count { off: 1 }, Count { off: 4 }] },
  ]
  expect saved.rejected == [RejectedRun { vehicle: "12", run: 1, calls }]
}
