import ./counts { Count }
import ./samples { fleet_from, two_buses }

test "each vehicle's reports are gathered into runs" {
  buses = fleet_from(two_buses)
  expect buses.vehicles.map(vehicle => vehicle.id) == ["7", "12"]
  expect buses.vehicles.map(vehicle => vehicle.runs.map(run => run.stops.size)) == [[5], [2, 1]]
  expect buses.totals() == Totals { riders: 67, corrected_runs: 1, rejected_runs: 1 }
  expect buses.find("12") == 1 and buses.find("8") is none
}

test "an excluded vehicle is left out of the totals, and loses nothing meanwhile" {
  var buses = fleet_from(two_buses)
  buses.set_excluded(0, true)
  for at, stop in samples.trip("late", [(4, 0), (0, 4)]) {
    buses.record(Report { vehicle: "7", stop, ends_empty: at == 1 })
  }

  expect buses.totals() == Totals { rejected_runs: 1 }

  buses.set_excluded(0, false)
  expect buses.totals() == Totals { riders: 71, corrected_runs: 2, rejected_runs: 1 }
}

type Bus = red | blue | green
data Call { bus: Bus, on: u8, off: u8, ends_empty: Bool }

test "every report is kept once, and runs end just where the bus was empty" (calls: List<Call>) {
  reports = calls.map(call => Report {
    vehicle: call.bus.name,
    stop: Stop { trip: "out", name: "Quay", doors: [Count { on: call.on, off: call.off }] },
    ends_empty: call.ends_empty,
  })

  var buses = Fleet.new(10)
  for report in reports { buses.record(report) }

  for bus in Bus.all {
    var kept = List<Report>()
    if buses.find(bus.name) is some(found) {
      for run in buses.vehicles[found].runs {
        for at, stop in run.stops {
          ends_empty = at == run.stops.size - 1 and run.status is not :under_way
          kept.push(Report { vehicle: bus.name, stop, ends_empty })
        }
      }
    }

    expect kept == reports.filter(report => report.vehicle == bus.name)
  }
}
