import ./counts { Count }
import ./samples { fleet_from, two_buses }

test "each vehicle's reports are gathered into runs" {
  buses = fleet_from(two_buses)
  expect buses.vehicles.map(vehicle => vehicle.id) == ["7", "12"]
  expect buses.vehicles.map(vehicle => vehicle.runs.map(run => run.calls.size)) == [[5], [2, 1]]
  expect buses.totals(50)
    == Totals { riders: 67, crowded_trips: 1, corrected_runs: 1, rejected_runs: 1 }
  expect buses.find("12") == 1 and buses.find("8") is none
}

test "an excluded vehicle is left out of the totals, and loses nothing meanwhile" {
  var buses = fleet_from(two_buses)
  buses.set_excluded(0, true)
  for at, call in samples.trip("late", [(4, 0), (0, 4)]) {
    buses.record(Report { vehicle: "7", call, ends_empty: at == 1 })
  }

  expect buses.totals(50) == Totals { rejected_runs: 1 }

  buses.set_excluded(0, false)
  expect buses.totals(50)
    == Totals { riders: 71, crowded_trips: 1, corrected_runs: 2, rejected_runs: 1 }
}

fn crowded_trips_in(feed: Str) -> Int { fleet_from(feed).totals(50).crowded_trips }

test "a crowded trip counts once, however many of its stops or stretches were crowded" {
  expect crowded_trips_in(samples.crowded_at_two_stops) == 1
  expect crowded_trips_in(samples.two_crowded_stretches) == 1
}

test "a trip that's made again under the same name counts again" {
  expect crowded_trips_in(samples.two_crowded_stretches.repeat(2)) == 2
}

test "crowded trips go by corrected loads alone" {
  expect crowded_trips_in(samples.crowded_once_corrected) == 1

  buses = fleet_from(samples.crowded_but_uncorrected)
  crowded_load = each(1, 50)
  expect buses.totals(crowded_load) == Totals { rejected_runs: 1 }
  expect buses.vehicles[0].totals(crowded_load) == Totals { rejected_runs: 1 }
}

test "linked trips are judged apart, each by the loads on leaving its own stops" {
  expect fleet_from(samples.after_crowded_trip("B 0 2; C 0 50")).totals(50)
    == Totals { riders: 52, crowded_trips: 2, corrected_runs: 1 }
  expect crowded_trips_in(samples.after_crowded_trip("B 0 3; C 0 49")) == 1
}

type Bus = red | blue | green
data Line { bus: Bus, on: u8, off: u8, ends_empty: Bool }

test "every report is kept once, and runs end just where the bus was empty" (lines: List<Line>) {
  reports = lines.map(line => Report {
    vehicle: line.bus.name,
    call: Call { trip: "out", stop: "Quay", doors: [Count { on: line.on, off: line.off }] },
    ends_empty: line.ends_empty,
  })

  var buses = Fleet.new(10)
  for report in reports { buses.record(report) }

  for bus in Bus.all {
    var kept = List<Report>()
    if buses.find(bus.name) is some(found) {
      for run in buses.vehicles[found].runs {
        for at, call in run.calls {
          ends_empty = at == run.calls.size - 1 and run.status is not :under_way
          kept.push(Report { vehicle: bus.name, call, ends_empty })
        }
      }
    }

    expect kept == reports.filter(report => report.vehicle == bus.name)
  }
}
