// Guesses which door of a biased vehicle is missing people. Its own runs only show which side falls
// short, so the guess comes from comparing it with other vehicles. Nothing here is proved.
import ./counts { Count, Doors, Side }

// Runs are scaled to this many riders, so that busy and quiet ones can be compared.
const standard_riders = 1_000_000

// The typical run of the vehicles to compare with, for each number of doors.
pub type Peers { typical: Map<Size, Doors> }

// `vehicles` has the recent runs of each one.
pub fn Peers.new(vehicles: [[Doors]]) -> Peers {
  var alike = Map<Size, List<Doors>>()
  for recent in vehicles {
    for doors in with_usual_doors(recent) { alike.get_or_insert(doors.size, []).push(doors) }
  }

  Peers { typical: Map.of_pairs(alike.map((door_count, made) => (door_count, typical_run(made)))) }
}

// Returns none if the vehicle has several doors, and no peer has as many.
pub fn Peers.likeliest_door(self, recent: [Doors], side: Side) -> Size? {
  own = typical_run(recent)
  if own.size == 1 { return 0 }
  furthest_below(own, try @typical.get(own.size), side)
}

// What each door usually sees of the standard riders. It takes medians, since a faulty counter may
// count anything on a few runs.
fn typical_run(made: [Doors]) -> Doors {
  scaled = with_usual_doors(made).map(doors => to_standard(doors))
  List.filled_by(scaled[0].size, door => Count {
    on: median(scaled.map(doors => doors[door].on)),
    off: median(scaled.map(doors => doors[door].off)),
  })
}

// A stray line can give a run more doors than its vehicle has.
fn with_usual_doors(made: [Doors]) -> List<Doors> {
  if made.is_empty() { return [] }

  door_count = median(made.map(doors => doors.size))
  made.filter(doors => doors.size == door_count)
}

fn to_standard(doors: Doors) -> Doors {
  counted = counts.total(doors)
  riders = max(counted.on, counted.off)
  doors.map(door => Count {
    on: door.on * standard_riders / riders,
    off: door.off * standard_riders / riders,
  })
}

fn median<T: Ordered + Copy>(values: [T]) -> T { values.sorted()[values.size / 2] }

fn furthest_below(doors: [Count], peers: [Count], side: Side) -> Size {
  gaps = List.filled_by(doors.size, door => side.part_of(peers[door]) - side.part_of(doors[door]))
  gaps.find_max_by(gap => gap) else panic("a vehicle that counted someone has a door")
}
