// These tests simulate riders one by one, so they know which door is really at fault.
import random
import ./feed { Report }
import ./runs { Stop }
import ./samples { run_lines }

const route_stops = 12
const riders_per_run = 150

data BadCounter { door: Size, side: Side, percent_missed: Int }

// Even a sound counter misses one person in fifty.
fn is_seen(edit rng: random.Rng, counter: BadCounter?, door: Size, side: Side) -> Bool {
  if counter is some(bad) and bad.door == door and bad.side == side {
    return rng.below(100) >= bad.percent_missed
  }

  rng.below(50) != 0
}

// The bus has three doors. Riders tend to board at the front and leave further back.
fn drive(
  edit buses: Fleet,
  edit rng: random.Rng,
  vehicle: Str,
  times: Int,
  counter: BadCounter? = none,
) {
  for _ in 0..times {
    var seen = List.filled(route_stops, List.filled(3, Count {}))
    for _ in 0..riders_per_run {
      from = rng.below(route_stops - 1)
      to = from + 1 + rng.below(route_stops - 1 - from)
      way_in: Size = [0, 0, 1, 2][rng.below(4)]
      way_out: Size = [0, 1, 1, 2][rng.below(4)]
      if is_seen(edit rng, counter, way_in, :boardings) { seen[from][way_in].on += 1 }
      if is_seen(edit rng, counter, way_out, :exits) { seen[to][way_out].off += 1 }
    }

    for at, doors in seen {
      stop = Stop { trip: "out", name: "Stop {at}", doors }
      buses.record(Report { vehicle, stop, ends_empty: at == route_stops - 1 })
    }
  }
}

test "the faulty door is found, whichever it is, and sound vehicles aren't blamed" {
  counter = BadCounter { door: each(0..3), side: each(Side.all), percent_missed: each(50, 100) }
  var buses = Fleet.new(10), rng = random.new(each(1, 2, 3))
  drive(edit buses, edit rng, "1", 8)
  drive(edit buses, edit rng, "2", 8, counter)
  drive(edit buses, edit rng, "3", 8)

  found = find_all(buses)
  expect found.keys() == ["2"]
  expect found["2"] is :biased(door, shortfall)
    and door == counter.door
    and shortfall.side == counter.side
}

test "a door is blamed from its third bad run, and cleared once it's mended" {
  counter = BadCounter { door: 1, side: :exits, percent_missed: 30 }
  var buses = Fleet.new(10), rng = random.new(1)
  drive(edit buses, edit rng, "2", 8)
  drive(edit buses, edit rng, "1", 2, counter)
  expect find_all(buses).is_empty()

  drive(edit buses, edit rng, "1", 1, counter)
  expect find_all(buses).get("1") == :biased(1, Shortfall { side: :exits, short_runs: 3, runs: 3 })

  drive(edit buses, edit rng, "1", 20, counter)
  drive(edit buses, edit rng, "1", 4)
  expect find_all(buses).is_empty()
}

test "with no other vehicle to compare with, an idle door is only named once it's dead" {
  run = run_lines("1", "20 0", "4 0")
  expect fault_of_bus_1(run.repeat(3)) is some(:biased(none, _))
  expect fault_of_bus_1(run.repeat(5)) == :dead_door(DeadDoor { door: 1, runs: 5 })
}

test "errors that go both ways aren't a bias" {
  both_ways = "1,a,Depot,20,0,\n1,a,Quay,0,15,yes\n1,b,Quay,15,0,\n1,b,Depot,0,20,yes\n"
  expect find_all(samples.fleet_from(both_ways.repeat(5))).is_empty()
}

test "runs with no passengers are no evidence against a door" {
  nobody = "1,a,Depot,0,0,yes\n".repeat(5)
  expect fault_of_bus_1(nobody) == :silent(5)
  expect fault_of_bus_1(nobody + run_lines("1", "1", "1")) is none
}

fn fault_of_bus_1(lines: Str) -> Fault? { find_all(samples.fleet_from(lines)).get("1") }

test "a shortfall of 5% is a bias, and one just under it isn't" {
  seen = each(950, 951)
  side = each(Side.all)
  run = match side {
    :boardings => run_lines("1", "{seen}", "1000")
    :exits => run_lines("1", "1000", "{seen}")
  }

  found = fault_of_bus_1(run.repeat(3))
  if seen == 950 {
    expect found == :biased(0, Shortfall { side, short_runs: 3, runs: 3 })
  } else {
    expect found is none
  }
}

// Each letter is a run, oldest first: short of exits, rejected, good, empty or under way.
fn short_runs_among(history: Str) -> (Size, Size)? {
  lines = history.bytes.map(letter => match letter {
    's' => run_lines("1", "20", "19")
    'r' => run_lines("1", "20", "1")
    'g' => run_lines("1", "20", "20")
    'e' => run_lines("1", "0", "0")
    'u' => "1,out,Depot,20,0,\n"
    else => panic("that isn't a kind of run")
  })

  found = try fault_of_bus_1(lines.join(""))
  :biased(_, shortfall) = found else panic("a bus's only door is never dead")
  (shortfall.short_runs, shortfall.runs)
}

test short_runs_among {
  "ss"            => none
  "ssu"           => none
  "ssr"           => (3, 3)
  "sssg"          => (3, 4)
  "sssgg"         => none
  "ssssgg"        => (4, 6)
  "sssssggg"      => none
  "sssee"         => (3, 3)
  "sseeeeeeeeees" => (3, 3)
  "gsssssssggg"   => (7, 10)
  "sssssssgggg"   => none
}

// Bus 1's exits are short. Beside the first of these peers its rear door looks bad, and beside the
// second its front door does.
const short_of_exits = run_lines("1", "100 0", "50 30").repeat(3)
const even_peer = run_lines("2", "100 0", "50 50")
const front_peer = run_lines("3", "1000 0", "700 300").repeat(2)

test "the door that's blamed is the one furthest below its peers" {
  expect blamed_door(fault_of_bus_1(short_of_exits + even_peer)) == 1
  expect blamed_door(fault_of_bus_1(short_of_exits + front_peer)) == 0
}

test "that's the door that misses the most people, even if another's share has fallen further" {
  lines = run_lines("1", "100 0", "10 65").repeat(3) + run_lines("2", "100 0", "20 80")
  expect blamed_door(fault_of_bus_1(lines)) == 1
}

test "an excluded vehicle is no peer, but its own bias is still found" {
  var buses = samples.fleet_from(short_of_exits + even_peer + front_peer)
  expect blamed_door(find_all(buses).get("1")) == 0

  buses.set_excluded(2, true)
  expect blamed_door(find_all(buses).get("1")) == 1

  buses.set_excluded(0, true)
  expect blamed_door(find_all(buses).get("1")) == 1
}

test "a vehicle that's biased, or has other doors, is no peer" {
  unlike = each(run_lines("3", "1000 0", "700 100"), run_lines("3", "1000 0 0", "700 300 0"))
  expect blamed_door(fault_of_bus_1(short_of_exits + even_peer + unlike.repeat(3))) == 1
}

test "with no peer and no dead door, no door is named" {
  expect fault_of_bus_1(run_lines("1", "100 0 0", "10 50 20").repeat(3)) is some(:biased(none, _))
  expect fault_of_bus_1(run_lines("1", "10 20 50", "0 100 0").repeat(3)) is some(:biased(none, _))
}

test "only the last ten runs decide which door is blamed" {
  bad_front = run_lines("1", "100 0", "10 50")
  bad_rear = run_lines("1", "100 0", "40 20")

  // With five of each, the front door is further below. One run more or less would change that.
  five_of_each = bad_rear + bad_front.repeat(5) + bad_rear.repeat(5)
  expect blamed_door(fault_of_bus_1(five_of_each + even_peer)) == 0
  expect blamed_door(fault_of_bus_1(five_of_each + bad_rear + even_peer)) == 1
}

test "one wild run doesn't move the blame to a sound door" {
  wild = each(
    run_lines("1", "100 0", "50 255"),
    run_lines("1", "100 0 0", "50 30 0"),
    run_lines("2", "100 0", "350 50"),
  )
  expect blamed_door(fault_of_bus_1(short_of_exits.repeat(3) + even_peer.repeat(9) + wild)) == 1
}

type Door = Int where 0 <= it <= 2
type WildDoors = List<(u16, u16)> where 1 <= it.size <= 4
type WildRuns = List<WildDoors> where it.size <= 3

fn wild_lines(vehicle: Str, wild: WildRuns) -> Text {
  lines = wild.map(doors => {
    ons = doors.map(door => "{door.0}").join(" ")
    offs = doors.map(door => "{door.1}").join(" ")
    run_lines(vehicle, ons, offs)
  })

  lines.join("")
}

test "a door that's dead on most runs is the one to blame, whatever the other runs count" (
  dead: Door,
  side: Side,
  own: WildRuns,
  of_peer: WildRuns?,
) {
  few = List.filled_by(3, door => if door == dead { "0" } else { "40" }).join(" ")
  all = List.filled_by(3, door => if door == dead { "0" } else { "60" }).join(" ")
  short = if side is :boardings { run_lines("1", few, all) } else { run_lines("1", all, few) }
  var lines = short.repeat(7) + wild_lines("1", own)
  if of_peer is some(wild) {
    lines += run_lines("2", "40 40 40", "40 40 40").repeat(8) + wild_lines("3", wild)
  }

  flagged = fault_of_bus_1(lines) else panic("the bus isn't flagged")
  expect (flagged is :silent(_)) == (own.count(doors => doors.all(door => door == (0, 0))) == 3)
  match flagged {
    :biased(door, _) => expect door == of_peer.map(_ => dead)
    :silent(_) => {}
    :dead_door(found) => {
      // Three wild runs can have a dead door of their own.
      with_people = own.filter(doors => doors.any(door => door != (0, 0)))
      expect found.door == dead or with_people.size == 3
      expect with_people.all(doors => doors.get(found.door) == (0, 0))
    }
  }
}

// Each letter is a run, oldest first. The rear door is idle while the front one counts 40 (i), ten
// (t) or nine (n). Or it counts someone (c) or isn't there (x), or the run is empty (e) or under
// way (u).
fn dead_runs_among(history: Str) -> Size? {
  lines = history.bytes.map(letter => match letter {
    'i' => run_lines("1", "20 0", "20 0")
    't' => run_lines("1", "5 0", "5 0")
    'n' => run_lines("1", "5 0", "4 0")
    'c' => run_lines("1", "19 1", "20 0")
    'x' => run_lines("1", "20", "20")
    'e' => run_lines("1", "0 0", "0 0")
    'u' => "1,out,Depot,20 1,0 0,\n"
    else => panic("that isn't a kind of run")
  })

  found = try fault_of_bus_1(lines.join(""))
  :dead_door(DeadDoor { door: 1, runs }) = found else panic("only the rear door is at fault")
  runs
}

test dead_runs_among {
  "ii"            => none
  "iie"           => none
  "iii"           => 3
  "iiiu"          => 3
  "ieieie"        => 3
  "iiiee"         => 3
  "iieeeeeeeeeei" => 3
  "iiic"          => none
  "iiicii"        => none
  "iiciii"        => 3
  "iiix"          => none
  "iixii"         => none
  "ixiiii"        => 4
  "iiiiiiiiiiii"  => 10
  "tttttttttt"    => 10
  "iinttttttttt"  => none
}

test "two runs don't make a door dead, however busy they are" {
  expect fault_of_bus_1(run_lines("1", "500 0", "500 0").repeat(2)) is none
}

test "the frontmost dead door is named, even if another has been dead for longer" {
  rear_idle = run_lines("1", "10 10 0", "10 10 0").repeat(3)
  both_idle = run_lines("1", "0 20 0", "0 20 0")
  expect fault_of_bus_1(rear_idle + both_idle.repeat(2))
    == :dead_door(DeadDoor { door: 2, runs: 5 })
  expect fault_of_bus_1(rear_idle + both_idle.repeat(3))
    == :dead_door(DeadDoor { door: 0, runs: 3 })
}

test "a dead door takes the place of the blame for a shortfall" {
  lines = run_lines("1", "100 0", "10 0").repeat(3) + run_lines("2", "100 0", "95 5")
  expect fault_of_bus_1(lines) == :dead_door(DeadDoor { door: 1, runs: 3 })
}

test "a vehicle with a dead door is no peer" {
  dead_rear = run_lines("3", "100 0", "100 0").repeat(3)
  expect blamed_door(fault_of_bus_1(short_of_exits + even_peer + dead_rear)) == 1
}

fn blamed_door(found: Fault?) -> Size? {
  if found is some(:biased(door, _)) { door } else { none }
}
