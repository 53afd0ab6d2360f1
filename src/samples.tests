// Small stops and runs for the tests.
import ./counts { Count, People }
import ./runs { Percent, Run, Stop }

// A trip of a bus with one door, from its boardings and exits at each stop.
pub fn trip(name: Str, raw: [(People, People)]) -> List<Stop> {
  List.filled_by(raw.size, at => Stop {
    trip: name,
    name: "Stop {at + 1}",
    doors: [Count { on: raw[at].0, off: raw[at].1 }],
  })
}

pub fn under_way(stops: [Stop]) -> Run {
  var run = Run.new(stops[0])
  for stop in stops[1..] { run.add(stop) }
  run
}

pub fn finished(stops: [Stop], max_correction: Percent = 10) -> Run {
  var run = under_way(stops)
  run.finish(max_correction)
  run
}
