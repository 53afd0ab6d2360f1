import random
import ./faults { Fault, Shortfall, fault_of_bus_1, find_all }
import ./feed { Report }
import ./fleet { Fleet }
import ./runs { Call }
import ./samples { Door, run_lines }

const route_stops = 12
const riders_per_run = 150

data BadCounter { door: Size, side: Side, percent_missed: Int }

// Even a sound counter misses one person in fifty.
fn is_seen(edit rng: random.Rng, counter: BadCounter?, door: Size, side: Side) -> Bool {
  if counter is some(bad) and bad.door == door and bad.side == side {
    return rng.below(100) >= bad.percent_missed
  }

  rng.below(50) != 0
}

// This simulates riders one by one, so a test knows which door is really at fault. The bus has
// three doors, and riders tend to board at the front and leave further back.
fn drive(
  edit buses: Fleet,
  edit rng: random.Rng,
  vehicle: Str,
  times: Int,
  counter: BadCounter? = none,
) {
  for _ in 0..times {
    var seen = List.filled(route_stops, List.filled(3, Count {}))
    for _ in 0..riders_per_run {
      from = rng.below(route_stops - 1)
      to = from + 1 + rng.below(route_stops - 1 - from)
      way_in: Size = [0, 0, 1, 2][rng.below(4)]
      way_out: Size = [0, 1, 1, 2][rng.below(4)]
      if is_seen(edit rng, counter, way_in, :boardings) { seen[from][way_in].on += 1 }
      if is_seen(edit rng, counter, way_out, :exits) { seen[to][way_out].off += 1 }
    }

    for at, doors in seen {
      call = Call { trip: "out", stop: "Stop {at}", doors }
      buses.record(Report { vehicle, call, ends_empty: at == route_stops - 1 })
    }
  }
}

// Bus 1's exits are short. Beside the first of these peers its rear door looks bad, and beside the
// second its front door does.
const short_of_exits = run_lines("1", "100 0", "50 30").repeat(3)
const even_peer = run_lines("2", "100 0", "50 50")
const front_peer = run_lines("3", "1000 0", "700 300").repeat(2)

type WildDoors = List<(u16, u16)> where 1 <= it.size <= 4
type WildRuns = List<WildDoors> where it.size <= 3

fn wild_lines(vehicle: Str, wild: WildRuns) -> Text {
  lines = wild.map(doors => {
    ons = doors.map(door => "{door.0}").join(" ")
    offs = doors.map(door => "{door.1}").join(" ")
    run_lines(vehicle, ons, offs)
  })

  lines.join("")
}

fn blamed_door(found: Fault?) -> Size? {
  if found is some(:biased(door, _)) { door } else { none }
}

test "the faulty door is found, whichever it is, and sound vehicles aren't blamed" {
  counter = BadCounter { door: each(0..3), side: each(Side.all), percent_missed: each(50, 100) }
  var buses = Fleet.new(10), rng = random.new(each(1, 2, 3))
  drive(edit buses, edit rng, "1", 8)
  drive(edit buses, edit rng, "2", 8, counter)
  drive(edit buses, edit rng, "3", 8)

  found = find_all(buses)
  expect found.keys() == ["2"]
  expect found["2"] is :biased(door, shortfall)
    and door == counter.door
    and shortfall.side == counter.side
}

test "a door is blamed from its third bad run, and cleared once it's mended" {
  counter = BadCounter { door: 1, side: :exits, percent_missed: 30 }
  var buses = Fleet.new(10), rng = random.new(1)
  drive(edit buses, edit rng, "2", 8)
  drive(edit buses, edit rng, "1", 2, counter)
  expect find_all(buses).is_empty()

  drive(edit buses, edit rng, "1", 1, counter)
  expect find_all(buses).get("1") == :biased(1, Shortfall { side: :exits, short_runs: 3, runs: 3 })

  drive(edit buses, edit rng, "1", 20, counter)
  drive(edit buses, edit rng, "1", 4)
  expect find_all(buses).is_empty()
}

test "the door that's blamed is the one furthest below its peers" {
  expect blamed_door(fault_of_bus_1(short_of_exits + even_peer)) == 1
  expect blamed_door(fault_of_bus_1(short_of_exits + front_peer)) == 0
}

test "that's the door that misses the most people, even if another's share has fallen further" {
  lines = run_lines("1", "100 0", "10 65").repeat(3) + run_lines("2", "100 0", "20 80")
  expect blamed_door(fault_of_bus_1(lines)) == 1
}

test "only the last ten runs decide which door is blamed" {
  bad_front = run_lines("1", "100 0", "10 50")
  bad_rear = run_lines("1", "100 0", "40 20")

  // With five of each, the front door is further below. One run more or less would change that.
  five_of_each = bad_rear + bad_front.repeat(5) + bad_rear.repeat(5)
  expect blamed_door(fault_of_bus_1(five_of_each + even_peer)) == 0
  expect blamed_door(fault_of_bus_1(five_of_each + bad_rear + even_peer)) == 1
}

test "one wild run doesn't move the blame to a sound door" {
  wild = each(
    run_lines("1", "100 0", "50 255"),
    run_lines("1", "100 0 0", "50 30 0"),
    run_lines("2", "100 0", "350 50"),
  )
  expect blamed_door(fault_of_bus_1(short_of_exits.repeat(3) + even_peer.repeat(9) + wild)) == 1
}

test "a door that's dead on most runs is the one to blame, whatever the other runs count" (
  dead: Door,
  side: Side,
  own: WildRuns,
  of_peer: WildRuns?,
) {
  few = List.filled_by(3, door => if door == dead { "0" } else { "40" }).join(" ")
  all = List.filled_by(3, door => if door == dead { "0" } else { "60" }).join(" ")
  short = if side is :boardings { run_lines("1", few, all) } else { run_lines("1", all, few) }
  var lines = short.repeat(7) + wild_lines("1", own)
  if of_peer is some(wild) {
    lines += run_lines("2", "40 40 40", "40 40 40").repeat(8) + wild_lines("3", wild)
  }

  flagged = fault_of_bus_1(lines) else panic("the bus isn't flagged")
  expect (flagged is :silent(_)) == (own.count(doors => doors.all(door => door == (0, 0))) == 3)
  match flagged {
    :biased(door, _) => expect door == of_peer.map(_ => dead)
    :silent(_) => {}
    :dead_door(found) => {
      // Three wild runs can have a dead door of their own.
      with_people = own.filter(doors => doors.any(door => door != (0, 0)))
      expect found.door == dead or with_people.size == 3
      expect with_people.all(doors => doors.get(found.door) == (0, 0))
    }
  }
}

test "an excluded vehicle is no peer, but its own bias is still found" {
  var buses = samples.fleet_from(short_of_exits + even_peer + front_peer)
  expect blamed_door(find_all(buses).get("1")) == 0

  buses.set_excluded(2, true)
  expect blamed_door(find_all(buses).get("1")) == 1

  buses.set_excluded(0, true)
  expect blamed_door(find_all(buses).get("1")) == 1
}

test "a vehicle that's biased, or has other doors, is no peer" {
  unlike = each(run_lines("3", "1000 0", "700 100"), run_lines("3", "1000 0 0", "700 300 0"))
  expect blamed_door(fault_of_bus_1(short_of_exits + even_peer + unlike.repeat(3))) == 1
}

test "a vehicle with a dead door is no peer" {
  dead_rear = run_lines("3", "100 0", "100 0").repeat(3)
  expect blamed_door(fault_of_bus_1(short_of_exits + even_peer + dead_rear)) == 1
}

test "with no peer and no dead door, no door is named" {
  expect fault_of_bus_1(run_lines("1", "100 0 0", "10 50 20").repeat(3)) is some(:biased(none, _))
  expect fault_of_bus_1(run_lines("1", "10 20 50", "0 100 0").repeat(3)) is some(:biased(none, _))
}
