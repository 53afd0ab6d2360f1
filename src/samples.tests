// Small trips, runs and fleets for the tests.
import ./app { App }
import ./counts { Count, People }
import ./feed
import ./fleet { Fleet }
import ./runs { Call, Percent, Run }

// A trip of a bus with one door, from its boardings and exits at each stop.
pub fn trip(name: Str, raw: [(People, People)]) -> List<Call> {
  List.filled_by(raw.size, at => Call {
    trip: name,
    stop: "Stop {at + 1}",
    doors: [Count { on: raw[at].0, off: raw[at].1 }],
  })
}

pub fn under_way(calls: [Call]) -> Run {
  var run = Run.new(calls[0])
  for call in calls[1..] { run.add(call) }
  run
}

pub fn finished(calls: [Call], max_correction: Percent = 10) -> Run {
  var run = under_way(calls)
  run.finish(max_correction)
  run
}

// Bus 7 has a corrected run of two linked trips, and bus 12 has a rejected run and one under way.
pub const two_buses = """
  7,out,Depot,30 2,0 0,
  12,up,Mill,20 0,0 0,
  7,out,Market,25 0,0 3,
  7,out,Quay,0 0,5 40,
  12,up,Hill,0 0,1 4,yes
  7,back,Quay,6 0,0 0,
  7,back,Depot,0 0,2 17,yes
  12,down,Hill,8 1,0 0,

  """

// This line finishes bus 12's run, which has 9 riders.
pub const last_stop = "12,down,Mill,0 0,2 7,yes\n"

// One of three doors, counted from 0 at the front.
pub type Door = Int where 0 <= it <= 2

// One run of two stops, with a count for each door.
pub fn run_lines(vehicle: Str, ons: Str, offs: Str) -> Text {
  nobody = ons.words().map(_ => "0").join(" ")
  "{vehicle},out,Depot,{ons},{nobody},\n{vehicle},out,Quay,{nobody},{offs},yes\n"
}

pub fn fleet_from(lines: Str, max_correction: Percent = 10) -> Fleet {
  var buses = Fleet.new(max_correction)
  for line in lines.lines() {
    if feed.parse_line(line) is some(report) { buses.record(report) }
  }

  buses
}

// Gives the app these lines of the feed.
pub fn receive(edit app: App, lines: Str) {
  app.add_lines(lines.lines().map(line => copy line.bytes))
}

// The lines of a trip, from calls such as "A 30 0; B 0 30".
pub fn trip_lines(vehicle: Str, name: Str, calls: Str, ends_empty: Bool = true) -> Text {
  lines = calls.split(';').map(call => "{vehicle},{name},{call.words().list().join(",")},")
  lines.join("\n") + if ends_empty { "yes\n" } else { "\n" }
}

// Bus 1 is corrected to 50 riders, and bus 2 leaves A crowded.
pub const crowded_route = trip_lines("1", "7 out 06:00", "A 30 0; B 20 21; C 0 21")
  + trip_lines("2", "7 out 6:30", "A 55 0; B 0 30; C 0 25")

pub const linked_routes = trip_lines("1", "7 out 06:00", "A 20 0; B 0 12", ends_empty: false)
  + trip_lines("1", "9 06:20", "B 5 0; C 0 13")

// A rejected run, and then one that's under way.
pub const rejected_route = trip_lines("1", "5 07:00", "A 30 0; B 0 10")
  + trip_lines("1", "6 08:00", "A 4 0", ends_empty: false)

// Bus 1 is corrected to loads of 30 and 25, and bus 2 has 55 and 50.
pub const crowded_at_two_stops = trip_lines("1", "7 out 06:00", "A 30 0; B 20 21; C 0 21")
  + trip_lines("2", "7 out 06:30", "A 55 0; B 0 5; C 0 50")

// The first trip is corrected to 50 aboard.
pub const crowded_once_corrected =
  trip_lines("1", "5 07:00", "A 48 0; B 0 50") + trip_lines("1", "5 07:30", "A 49 0; B 0 49")

// A rejected run, and then one that's under way.
pub const crowded_but_uncorrected = trip_lines("1", "5 07:00", "A 90 0; B 0 10")
  + trip_lines("1", "5 08:00", "A 70 0", ends_empty: false)

pub const two_crowded_stretches = trip_lines("1", "5 07:00", "A 50 0; B 0 10; C 15 0; D 0 55")

// 52 people stay aboard for a linked trip that makes these calls.
pub fn after_crowded_trip(calls: Str) -> Text {
  trip_lines("1", "7 out 06:00", "A 40 0; B 12 0", ends_empty: false)
    + trip_lines("1", "9 06:20", calls)
}

pub const morning: Str = embed "../examples/morning.csv"

// With so few names, made-up trips often share routes and stops, and often tie.
pub type Few = Int where 0 <= it <= 3
pub data MadeUpCall { stop: Few, on: Few, off: Few }
pub type MadeUpCalls = List<MadeUpCall> where 1 <= it.size <= 6
pub data MadeUpTrip { bus: Few, name: Few, calls: MadeUpCalls, ends_empty: Bool }
pub data MadeUpDay { trips: List<MadeUpTrip>, excluded: Few? }

pub fn MadeUpTrip.lines(self) -> Text {
  calls = @calls.map(call => "S{call.stop} {call.on} {call.off}").join("; ")
  trip_lines("{@bus + 8}", ["P", "P 6:00", "Q", "Q 7:00"][@name], calls, @ends_empty)
}

pub fn MadeUpDay.fleet(self) -> Fleet {
  var buses = fleet_from(@trips.map(each => each.lines()).join(""), 50)
  if @excluded is some(at) and at < buses.vehicles.size { buses.set_excluded(at, true) }
  buses
}

pub const crowded_routes_csv = """
  route,order,stop,trips,on,off,mean_load,peak_load,crowded_trips
  7 out,1,A,2,85,0,42.5,55,1
  7 out,2,B,2,20,55,25.0,25,0
  7 out,3,C,2,0,50,0.0,0,0

  """

pub const crowded_calls_csv = """
  vehicle,run,trip,stop,status,raw_on,raw_off,on,off,load
  1,1,7 out 06:00,A,corrected,30,0,30,0,30
  1,1,7 out 06:00,B,corrected,20,21,20,25,25
  1,1,7 out 06:00,C,corrected,0,21,0,25,0
  2,1,7 out 6:30,A,corrected,55,0,55,0,55
  2,1,7 out 6:30,B,corrected,0,30,0,30,25
  2,1,7 out 6:30,C,corrected,0,25,0,25,0

  """
