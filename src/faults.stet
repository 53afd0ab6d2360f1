// Flags the vehicles whose counters are at fault. Each flag comes from the vehicle's own recent
// runs, and is proved to follow its definition in proofs/faults.stet.
part proofs/faults

import ./counts { Count, Doors, Side }
import ./door_guess { Peers }
import ./fleet { Fleet, Vehicle }
import ./runs { Run }

const recent_runs = 10
const min_short_runs = 3
const min_shortfall_percent = 5
const min_idle_runs = 3
const min_counted_elsewhere = 100
const min_silent_runs = 3

// In `short_runs` of the vehicle's last `runs`, this side fell short of the other.
pub data Shortfall { side: Side, short_runs: Size, runs: Size }

// This door counted nobody in the vehicle's last `runs`. Doors are counted from 0 at the front.
pub data DeadDoor { door: Size, runs: Size }

// A vehicle is given the first of these that it has.
pub type Fault =
  // It counted nobody in its last `runs`.
  | silent(runs: Size)
  | dead_door(DeadDoor)
  // The door is only a guess, and there may be no way to make one.
  | biased(likeliest_door: Size?, shortfall: Shortfall)

// `recent` has an item for each of the vehicle's recent runs, newest first.
data Evidence {
  recent: List<Doors>,
  silent_runs: Size?,
  dead_door: DeadDoor?,
  shortfall: Shortfall?,
}

fn Evidence.is_sound(self) -> Bool {
  @silent_runs is none and @dead_door is none and @shortfall is none
}

// The result is by vehicle id.
pub fn find_all(buses: Fleet) -> Map<Text, Fault> {
  claim are_found_in(result, buses)

  evidence = buses.vehicles.map(vehicle => gather(vehicle))
  peers = peers_among(buses.vehicles, evidence)

  var found = Map<Text, Fault>()
  for at, own in evidence {
    invariant every each, vehicle in buses.vehicles {
      if each < at {
        is_fault_of(found.get(vehicle.id), vehicle)
      } else {
        not found.has(vehicle.id)
      }
    }

    if blame(own, peers) is some(fault) { found[buses.vehicles[at].id] = fault }
  }

  found
}

fn blame(own: Evidence, peers: Peers) -> Fault? {
  if own.silent_runs is some(runs) { return :silent(runs) }
  if own.dead_door is some(dead) { return :dead_door(dead) }

  shortfall = try own.shortfall
  :biased(peers.likeliest_door(own.recent, shortfall.side), shortfall)
}

// Only sound, included vehicles are compared with.
fn peers_among(vehicles: [Vehicle], evidence: [Evidence]) -> Peers {
  var sound = List<[Doors]>()
  for at, own in evidence {
    if own.is_sound() and not vehicles[at].is_excluded { sound.push(own.recent) }
  }

  Peers.new(sound)
}

// Rejected runs count too, since the worst doors get every run rejected.
fn gather(vehicle: Vehicle) -> Evidence {
  claim is_silence_of(result.silent_runs, vehicle)
  claim is_dead_door_of(result.dead_door, vehicle)
  claim (result.shortfall is not none) == is_biased(vehicle)

  var recent = List<Doors>(), run_totals = List<Count>()
  for at, run in reverse vehicle.runs {
    invariant are_sums_of(recent, run_totals, latest_with_people(vehicle.runs[at..], 10))

    if run_totals.size == recent_runs {
      proof older_runs_are_ignored(vehicle.runs, at, 10)
      break
    }

    if run.status is :under_way { continue }

    by_door = door_totals(run)
    counted = counts.total(by_door)
    if counted == Count {} { continue }
    recent.push(by_door)
    run_totals.push(counted)
  }

  silent_runs = find_silence(vehicle)
  dead_door = find_dead_door(recent, run_totals)
  Evidence { recent, silent_runs, dead_door, shortfall: persistent_shortfall(run_totals) }
}

fn find_silence(vehicle: Vehicle) -> Size? {
  claim is_silence_of(result, vehicle)

  var in_a_row: Size = 0
  for at, run in reverse vehicle.runs {
    invariant in_a_row <= 10
    invariant runs_of_nobody(vehicle.runs) == runs_of_nobody(vehicle.runs[..at]) + in_a_row

    if run.status is :under_way { continue }
    if in_a_row == recent_runs or counts.total(door_totals(run)) != Count {} { break }
    in_a_row += 1
  }

  if in_a_row >= min_silent_runs { in_a_row } else { none }
}

fn find_dead_door(recent: [Doors], run_totals: [Count]) -> DeadDoor? {
  claim every made: List<Run> {
    if are_sums_of(recent, run_totals, made) { is_frontmost_dead(result, made) }
  }

  latest = try recent.first()
  for door in 0..latest.size {
    invariant every made: List<Run> {
      if are_sums_of(recent, run_totals, made) {
        every earlier in 0..door { not is_dead(made, earlier) }
      }
    }

    idle = recent.find_where(doors => doors.get(door) != Count {}) else recent.size
    counted = counts.total(run_totals[..idle])
    prove every made: List<Run> {
      if are_sums_of(recent, run_totals, made) {
        idle == idle_runs(made, door) and counted.on + counted.off == counted_in(made[..idle])
      }
    } by {
      sums_show_idle_runs(recent, run_totals, made, door, idle)
    }

    if idle >= min_idle_runs and counted.on + counted.off >= min_counted_elsewhere {
      return DeadDoor { door, runs: idle }
    }
  }

  none
}

fn persistent_shortfall(run_totals: [Count]) -> Shortfall? {
  proved require every counted in run_totals { counted.on + counted.off > 0 }
  claim (result is not none) == keeps_falling_short(as_seen(run_totals))

  for side in Side.all {
    short_runs = run_totals.count(counted => falls_short(counted, side))
    if short_runs >= min_short_runs and 3 * short_runs >= 2 * run_totals.size {
      return Shortfall { side, short_runs, runs: run_totals.size }
    }
  }

  none
}

fn falls_short(counted: Count, side: Side) -> Bool {
  riders = max(counted.on, counted.off)
  (riders - side.part_of(counted)) * 100 >= min_shortfall_percent * riders
}

fn door_totals(run: Run) -> Doors {
  claim result.sum(door => door.on) == seen_on(run).on
  claim result.sum(door => door.off) == seen_on(run).off
  claim has_same_idle_doors(result, run)

  var by_door = List<Count>()
  for at, call in run.calls {
    invariant every door: Size {
      counted_nobody(by_door, door) == run.calls[..at].all(each => counted_nobody(each.doors, door))
    }

    add_by_door(edit by_door, call.doors)
  }

  by_door
}

fn add_by_door(edit sums: List<Count>, doors: [Count]) {
  claim sums.sum(door => door.on) == (old sums).sum(door => door.on) + doors.sum(door => door.on)
  claim sums.sum(door => door.off) == (old sums).sum(door => door.off) + doors.sum(door => door.off)
  claim sums.size == max((old sums).size, doors.size)
  claim every door: Size {
    counted_nobody(sums, door) == (counted_nobody(old sums, door) and counted_nobody(doors, door))
  }

  sums.grow_to(doors.size, Count {})
  for door, counted in doors {
    sums[door].on += counted.on
    sums[door].off += counted.off
  }
}
