// What it means for a vehicle to be silent, have a dead door or be biased, and why its doors' sums
// are enough to tell.
part of faults

pub spec fn are_found_in(found: Map<Text, Fault>, buses: Fleet) -> Bool {
  every vehicle in buses.vehicles { is_fault_of(found.get(vehicle.id), vehicle) }
}

// Which door is blamed for a shortfall is only tested.
spec fn is_fault_of(found: Fault?, vehicle: Vehicle) -> Bool {
  match found {
    some(:silent(runs)) => is_silence_of(runs, vehicle)
    _ if is_silent(vehicle) => false
    some(:dead_door(dead)) => is_dead_door_of(dead, vehicle)
    some(:biased(_, _)) => is_dead_door_of(none, vehicle) and is_biased(vehicle)
    none => is_dead_door_of(none, vehicle) and not is_biased(vehicle)
  }
}

spec fn is_silence_of(found: Size?, vehicle: Vehicle) -> Bool {
  match found {
    some(runs) => is_silent(vehicle) and runs == min(runs_of_nobody(vehicle.runs), 10)
    none => not is_silent(vehicle)
  }
}

spec fn is_silent(vehicle: Vehicle) -> Bool { runs_of_nobody(vehicle.runs) >= 3 }

// How many finished runs in a row, back from the latest, counted nobody.
spec fn runs_of_nobody(made: [Run]) -> Int {
  claim result >= 0

  latest = made.last() else return 0
  earlier = runs_of_nobody(made[..made.size - 1])
  if latest.status is :under_way { return earlier }
  if seen_on(latest).on + seen_on(latest).off == 0 { earlier + 1 } else { 0 }
}

spec fn is_dead_door_of(found: DeadDoor?, vehicle: Vehicle) -> Bool {
  opaque

  is_frontmost_dead(found, latest_with_people(vehicle.runs, 10))
}

spec fn is_frontmost_dead(found: DeadDoor?, recent: [Run]) -> Bool {
  match found {
    some(DeadDoor { door, runs }) => is_dead(recent, door)
      and runs == idle_runs(recent, door)
      and every earlier in 0..door { not is_dead(recent, earlier) }
    none => every door: Size { not is_dead(recent, door) }
  }
}

spec fn is_dead(recent: [Run], door: Int) -> Bool {
  idle = idle_runs(recent, door)
  idle >= 3 and counted_in(recent[..idle]) >= 100
}

spec fn counted_in(made: [Run]) -> Int { made.sum(run => seen_on(run).on + seen_on(run).off) }

// For how many of these runs in a row, from the first, the door was there and counted nobody.
spec fn idle_runs(recent: [Run], door: Int) -> Int {
  recent.find_where(run => not is_idle_on(run, door)) else recent.size
}

spec fn is_idle_on(run: Run, door: Int) -> Bool {
  run.calls.any(call => 0 <= door < call.doors.size)
    and run.calls.all(call => counted_nobody(call.doors, door))
}

spec fn counted_nobody(doors: [Count], door: Int) -> Bool {
  if 0 <= door < doors.size { doors[door] == Count {} } else { true }
}

spec fn are_sums_of(recent: [Doors], run_totals: [Count], made: [Run]) -> Bool {
  as_seen(run_totals) == made.map(run => seen_on(run))
    and recent.size == made.size
    and every at, doors in recent { has_same_idle_doors(doors, made[at]) }
}

spec fn has_same_idle_doors(doors: [Count], run: Run) -> Bool {
  every door: Size {
    (door < doors.size and counted_nobody(doors, door)) == is_idle_on(run, door)
  }
}

// This is the rule in NOTES.md. It has its own numbers, so that it checks the constants too.
spec fn is_biased(vehicle: Vehicle) -> Bool {
  opaque

  keeps_falling_short(latest_with_people(vehicle.runs, 10).map(run => seen_on(run)))
}

spec fn keeps_falling_short(recent: [Seen]) -> Bool {
  few_on = recent.count(seen => 100 * seen.on <= 95 * seen.off)
  few_off = recent.count(seen => 100 * seen.off <= 95 * seen.on)
  short_runs = max(few_on, few_off)
  short_runs >= 3 and 3 * short_runs >= 2 * recent.size
}

// A run's raw boardings and exits.
spec data Seen { on: Int, off: Int }

spec fn as_seen(totals: [Count]) -> [Seen] { totals.map(sum => Seen { on: sum.on, off: sum.off }) }

// The latest finished runs that counted anyone, newest first.
spec fn latest_with_people(made: [Run], limit: Int) -> [Run] {
  oldest = made.first() else return []
  later = latest_with_people(made[1..], limit)
  seen = seen_on(oldest)
  if later.size == limit or oldest.status is :under_way or seen.on + seen.off == 0 { return later }
  later + [oldest]
}

spec fn seen_on(run: Run) -> Seen {
  Seen {
    on: run.calls.sum(call => call.doors.sum(door => door.on)),
    off: run.calls.sum(call => call.doors.sum(door => door.off)),
  }
}

proof fn older_runs_are_ignored(made: [Run], at: Int, limit: Int) {
  require 0 <= at < made.size and latest_with_people(made[at + 1..], limit).size == limit
  claim latest_with_people(made, limit) == latest_with_people(made[at + 1..], limit)

  if at > 0 { older_runs_are_ignored(made[1..], at - 1, limit) }
}

proof fn sums_show_idle_runs(
  recent: [Doors],
  run_totals: [Count],
  made: [Run],
  door: Size,
  idle: Int,
) {
  require are_sums_of(recent, run_totals, made)
  require idle == (recent.find_where(doors => doors.get(door) != Count {}) else recent.size)
  claim idle == idle_runs(made, door)
  claim counted_in(made[..idle])
    == counts.boardings(run_totals[..idle]) + counts.exits(run_totals[..idle])

  prove every at, doors in recent { (doors.get(door) == Count {}) == is_idle_on(made[at], door) }
}
