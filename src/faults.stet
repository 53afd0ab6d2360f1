// Finds doors that keep missing people. A vehicle's runs show whether its boardings or its exits
// keep falling short, but not at which door, so that comes from comparing it with other vehicles.
// Only a dead door, or a silent vehicle, which count nobody at all, show in the vehicle's own runs.
import ./counts { Count, People }
import ./fleet { Fleet, Vehicle }
import ./runs { Run }

const recent_runs = 10
const min_short_runs = 3
const min_shortfall_percent = 5
const min_idle_runs = 3
const min_counted_elsewhere = 100
const min_silent_runs = 3

// Runs are scaled to this many riders, so that busy and quiet ones can be compared.
const standard_riders = 1_000_000

pub type Side = boardings | exits

// In `short_runs` of the vehicle's last `runs`, this side fell short of the other.
pub data Shortfall { side: Side, short_runs: Size, runs: Size }

// This door counted nobody in the vehicle's last `runs`. Doors are counted from 0 at the front.
pub data DeadDoor { door: Size, runs: Size }

// A vehicle is given the first of these that it has.
pub type Fault =
  // It counted nobody in its last `runs`.
  | silent(runs: Size)
  | dead_door(DeadDoor)
  // The door is only a guess, and there may be no way to make one.
  | biased(likeliest_door: Size?, shortfall: Shortfall)

// A count for each door, over a whole run.
type Doors = List<Count>

// `recent` has an item for each of the vehicle's recent runs, newest first.
data Evidence {
  recent: List<Doors>,
  silent_runs: Size?,
  dead_door: DeadDoor?,
  shortfall: Shortfall?,
}

fn Evidence.is_sound(self) -> Bool {
  @silent_runs is none and @dead_door is none and @shortfall is none
}

// The result is by vehicle id.
pub fn find_all(buses: Fleet) -> Map<Text, Fault> {
  claim are_found_in(result, buses)

  evidence = buses.vehicles.map(vehicle => gather(vehicle))
  usual = typical_of_sound(buses.vehicles, evidence)

  var found = Map<Text, Fault>()
  for at, own in evidence {
    invariant every each, vehicle in buses.vehicles {
      if each < at {
        is_fault_of(found.get(vehicle.id), vehicle)
      } else {
        not found.has(vehicle.id)
      }
    }

    if blame(own, usual) is some(fault) { found[buses.vehicles[at].id] = fault }
  }

  found
}

fn blame(own: Evidence, usual: Map<Size, Doors>) -> Fault? {
  if own.silent_runs is some(runs) { return :silent(runs) }
  if own.dead_door is some(dead) { return :dead_door(dead) }

  shortfall = try own.shortfall
  :biased(likeliest_door(own.recent, usual, shortfall.side), shortfall)
}

// The typical run of the sound, included vehicles, for each number of doors.
fn typical_of_sound(vehicles: [Vehicle], evidence: [Evidence]) -> Map<Size, Doors> {
  var alike = Map<Size, List<Doors>>()
  for at, own in evidence {
    if not own.is_sound() or vehicles[at].is_excluded { continue }
    for doors in with_usual_doors(own.recent) { alike.get_or_insert(doors.size, []).push(doors) }
  }

  Map.of_pairs(alike.map((door_count, made) => (door_count, typical_run(made))))
}

// Rejected runs count too, since the worst doors get every run rejected.
fn gather(vehicle: Vehicle) -> Evidence {
  claim is_silence_of(result.silent_runs, vehicle)
  claim is_dead_door_of(result.dead_door, vehicle)
  claim (result.shortfall is not none) == is_biased(vehicle)

  var recent = List<Doors>(), run_totals = List<Count>()
  for at, run in reverse vehicle.runs {
    invariant are_sums_of(recent, run_totals, latest_with_people(vehicle.runs[at..], 10))

    if run_totals.size == recent_runs {
      proof older_runs_are_ignored(vehicle.runs, at, 10)
      break
    }

    if run.status is :under_way { continue }

    by_door = door_totals(run)
    counted = counts.total(by_door)
    if counted == Count {} { continue }
    recent.push(by_door)
    run_totals.push(counted)
  }

  silent_runs = find_silence(vehicle)
  dead_door = find_dead_door(recent, run_totals)
  Evidence { recent, silent_runs, dead_door, shortfall: persistent_shortfall(run_totals) }
}

fn find_silence(vehicle: Vehicle) -> Size? {
  claim is_silence_of(result, vehicle)

  var in_a_row: Size = 0
  for at, run in reverse vehicle.runs {
    invariant in_a_row <= 10
    invariant runs_of_nobody(vehicle.runs) == runs_of_nobody(vehicle.runs[..at]) + in_a_row

    if run.status is :under_way { continue }
    if in_a_row == recent_runs or counts.total(door_totals(run)) != Count {} { break }
    in_a_row += 1
  }

  if in_a_row >= min_silent_runs { in_a_row } else { none }
}

fn find_dead_door(recent: [Doors], run_totals: [Count]) -> DeadDoor? {
  claim every made: List<Run> {
    if are_sums_of(recent, run_totals, made) { is_frontmost_dead(result, made) }
  }

  latest = try recent.first()
  for door in 0..latest.size {
    invariant every made: List<Run> {
      if are_sums_of(recent, run_totals, made) {
        every earlier in 0..door { not is_dead(made, earlier) }
      }
    }

    idle = recent.find_where(doors => doors.get(door) != Count {}) else recent.size
    counted = counts.total(run_totals[..idle])
    prove every made: List<Run> {
      if are_sums_of(recent, run_totals, made) {
        idle == idle_runs(made, door) and counted.on + counted.off == counted_in(made[..idle])
      }
    } by {
      sums_show_idle_runs(recent, run_totals, made, door, idle)
    }

    if idle >= min_idle_runs and counted.on + counted.off >= min_counted_elsewhere {
      return DeadDoor { door, runs: idle }
    }
  }

  none
}

fn persistent_shortfall(run_totals: [Count]) -> Shortfall? {
  proved require every counted in run_totals { counted.on + counted.off > 0 }
  claim (result is not none) == keeps_falling_short(as_seen(run_totals))

  for side in Side.all {
    short_runs = run_totals.count(counted => falls_short(counted, side))
    if short_runs >= min_short_runs and 3 * short_runs >= 2 * run_totals.size {
      return Shortfall { side, short_runs, runs: run_totals.size }
    }
  }

  none
}

fn falls_short(counted: Count, side: Side) -> Bool {
  riders = max(counted.on, counted.off)
  (riders - side.part_of(counted)) * 100 >= min_shortfall_percent * riders
}

fn likeliest_door(recent: [Doors], usual: Map<Size, Doors>, side: Side) -> Size? {
  own = typical_run(recent)
  if own.size == 1 { return 0 }
  furthest_below(own, try usual.get(own.size), side)
}

// What each door usually sees of the standard riders. It takes medians, since a faulty counter may
// count anything on a few runs.
fn typical_run(made: [Doors]) -> Doors {
  scaled = with_usual_doors(made).map(doors => to_standard(doors))
  List.filled_by(scaled[0].size, door => Count {
    on: median(scaled.map(doors => doors[door].on)),
    off: median(scaled.map(doors => doors[door].off)),
  })
}

// A stray line can give a run more doors than its vehicle has.
fn with_usual_doors(made: [Doors]) -> List<Doors> {
  if made.is_empty() { return [] }

  door_count = median(made.map(doors => doors.size))
  made.filter(doors => doors.size == door_count)
}

fn to_standard(doors: Doors) -> Doors {
  counted = counts.total(doors)
  riders = max(counted.on, counted.off)
  doors.map(door => Count {
    on: door.on * standard_riders / riders,
    off: door.off * standard_riders / riders,
  })
}

fn median<T: Ordered + Copy>(values: [T]) -> T { values.sorted()[values.size / 2] }

fn furthest_below(doors: [Count], peers: [Count], side: Side) -> Size {
  gaps = List.filled_by(doors.size, door => side.part_of(peers[door]) - side.part_of(doors[door]))
  gaps.find_max_by(gap => gap) else panic("a vehicle that counted someone has a door")
}

fn door_totals(run: Run) -> Doors {
  claim result.sum(door => door.on) == seen_on(run).on
  claim result.sum(door => door.off) == seen_on(run).off
  claim has_same_idle_doors(result, run)

  var by_door = List<Count>()
  for at, stop in run.stops {
    invariant every door: Size {
      counted_nobody(by_door, door) == run.stops[..at].all(each => counted_nobody(each.doors, door))
    }

    add_by_door(edit by_door, stop.doors)
  }

  by_door
}

fn add_by_door(edit sums: List<Count>, doors: [Count]) {
  claim sums.sum(door => door.on) == (old sums).sum(door => door.on) + doors.sum(door => door.on)
  claim sums.sum(door => door.off) == (old sums).sum(door => door.off) + doors.sum(door => door.off)
  claim sums.size == max((old sums).size, doors.size)
  claim every door: Size {
    counted_nobody(sums, door) == (counted_nobody(old sums, door) and counted_nobody(doors, door))
  }

  sums.grow_to(doors.size, Count {})
  for door, counted in doors {
    sums[door].on += counted.on
    sums[door].off += counted.off
  }
}

fn Side.part_of(self, counted: Count) -> People {
  match self {
    :boardings => counted.on
    :exits => counted.off
  }
}

pub spec fn are_found_in(found: Map<Text, Fault>, buses: Fleet) -> Bool {
  every vehicle in buses.vehicles { is_fault_of(found.get(vehicle.id), vehicle) }
}

// Which door is blamed for a shortfall is only tested.
spec fn is_fault_of(found: Fault?, vehicle: Vehicle) -> Bool {
  match found {
    some(:silent(runs)) => is_silence_of(runs, vehicle)
    _ if is_silent(vehicle) => false
    some(:dead_door(dead)) => is_dead_door_of(dead, vehicle)
    some(:biased(_, _)) => is_dead_door_of(none, vehicle) and is_biased(vehicle)
    none => is_dead_door_of(none, vehicle) and not is_biased(vehicle)
  }
}

spec fn is_silence_of(found: Size?, vehicle: Vehicle) -> Bool {
  match found {
    some(runs) => is_silent(vehicle) and runs == min(runs_of_nobody(vehicle.runs), 10)
    none => not is_silent(vehicle)
  }
}

spec fn is_silent(vehicle: Vehicle) -> Bool { runs_of_nobody(vehicle.runs) >= 3 }

// How many finished runs in a row, back from the latest, counted nobody.
spec fn runs_of_nobody(made: [Run]) -> Int {
  claim result >= 0

  latest = made.last() else return 0
  earlier = runs_of_nobody(made[..made.size - 1])
  if latest.status is :under_way { return earlier }
  if seen_on(latest).on + seen_on(latest).off == 0 { earlier + 1 } else { 0 }
}

spec fn is_dead_door_of(found: DeadDoor?, vehicle: Vehicle) -> Bool {
  opaque

  is_frontmost_dead(found, latest_with_people(vehicle.runs, 10))
}

spec fn is_frontmost_dead(found: DeadDoor?, recent: [Run]) -> Bool {
  match found {
    some(DeadDoor { door, runs }) => is_dead(recent, door)
      and runs == idle_runs(recent, door)
      and every earlier in 0..door { not is_dead(recent, earlier) }
    none => every door: Size { not is_dead(recent, door) }
  }
}

spec fn is_dead(recent: [Run], door: Int) -> Bool {
  idle = idle_runs(recent, door)
  idle >= 3 and counted_in(recent[..idle]) >= 100
}

spec fn counted_in(made: [Run]) -> Int { made.sum(run => seen_on(run).on + seen_on(run).off) }

// For how many of these runs in a row, from the first, the door was there and counted nobody.
spec fn idle_runs(recent: [Run], door: Int) -> Int {
  recent.find_where(run => not is_idle_on(run, door)) else recent.size
}

spec fn is_idle_on(run: Run, door: Int) -> Bool {
  run.stops.any(stop => 0 <= door < stop.doors.size)
    and run.stops.all(stop => counted_nobody(stop.doors, door))
}

spec fn counted_nobody(doors: [Count], door: Int) -> Bool {
  if 0 <= door < doors.size { doors[door] == Count {} } else { true }
}

spec fn are_sums_of(recent: [Doors], run_totals: [Count], made: [Run]) -> Bool {
  as_seen(run_totals) == made.map(run => seen_on(run))
    and recent.size == made.size
    and every at, doors in recent { has_same_idle_doors(doors, made[at]) }
}

spec fn has_same_idle_doors(doors: [Count], run: Run) -> Bool {
  every door: Size {
    (door < doors.size and counted_nobody(doors, door)) == is_idle_on(run, door)
  }
}

// This is the rule in NOTES.md. It has its own numbers, so that it checks the constants too.
spec fn is_biased(vehicle: Vehicle) -> Bool {
  opaque

  keeps_falling_short(latest_with_people(vehicle.runs, 10).map(run => seen_on(run)))
}

spec fn keeps_falling_short(recent: [Seen]) -> Bool {
  few_on = recent.count(seen => 100 * seen.on <= 95 * seen.off)
  few_off = recent.count(seen => 100 * seen.off <= 95 * seen.on)
  short_runs = max(few_on, few_off)
  short_runs >= 3 and 3 * short_runs >= 2 * recent.size
}

// A run's raw boardings and exits.
spec data Seen { on: Int, off: Int }

spec fn as_seen(totals: [Count]) -> [Seen] { totals.map(sum => Seen { on: sum.on, off: sum.off }) }

// The latest finished runs that counted anyone, newest first.
spec fn latest_with_people(made: [Run], limit: Int) -> [Run] {
  oldest = made.first() else return []
  later = latest_with_people(made[1..], limit)
  seen = seen_on(oldest)
  if later.size == limit or oldest.status is :under_way or seen.on + seen.off == 0 { return later }
  later + [oldest]
}

spec fn seen_on(run: Run) -> Seen {
  Seen {
    on: run.stops.sum(stop => stop.doors.sum(door => door.on)),
    off: run.stops.sum(stop => stop.doors.sum(door => door.off)),
  }
}

proof fn older_runs_are_ignored(made: [Run], at: Int, limit: Int) {
  require 0 <= at < made.size and latest_with_people(made[at + 1..], limit).size == limit
  claim latest_with_people(made, limit) == latest_with_people(made[at + 1..], limit)

  if at > 0 { older_runs_are_ignored(made[1..], at - 1, limit) }
}

proof fn sums_show_idle_runs(
  recent: [Doors],
  run_totals: [Count],
  made: [Run],
  door: Size,
  idle: Int,
) {
  require are_sums_of(recent, run_totals, made)
  require idle == (recent.find_where(doors => doors.get(door) != Count {}) else recent.size)
  claim idle == idle_runs(made, door)
  claim counted_in(made[..idle])
    == counts.boardings(run_totals[..idle]) + counts.exits(run_totals[..idle])

  prove every at, doors in recent { (doors.get(door) == Count {}) == is_idle_on(made[at], door) }
}
