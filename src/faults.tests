import ./samples { run_lines }

pub fn fault_of_bus_1(lines: Str) -> Fault? { find_all(samples.fleet_from(lines)).get("1") }

// Each letter is a run, oldest first: short of exits, rejected, good, empty or under way.
fn short_runs_among(history: Str) -> (Size, Size)? {
  lines = history.bytes.map(letter => match letter {
    's' => run_lines("1", "20", "19")
    'r' => run_lines("1", "20", "1")
    'g' => run_lines("1", "20", "20")
    'e' => run_lines("1", "0", "0")
    'u' => "1,out,Depot,20,0,\n"
    else => panic("that isn't a kind of run")
  })

  found = try fault_of_bus_1(lines.join(""))
  :biased(_, shortfall) = found else panic("a bus's only door is never dead")
  (shortfall.short_runs, shortfall.runs)
}

// Each letter is a run, oldest first. The rear door is idle while the front one counts 40 (i), ten
// (t) or nine (n). Or it counts someone (c) or isn't there (x), or the run is empty (e) or under
// way (u).
fn dead_runs_among(history: Str) -> Size? {
  lines = history.bytes.map(letter => match letter {
    'i' => run_lines("1", "20 0", "20 0")
    't' => run_lines("1", "5 0", "5 0")
    'n' => run_lines("1", "5 0", "4 0")
    'c' => run_lines("1", "19 1", "20 0")
    'x' => run_lines("1", "20", "20")
    'e' => run_lines("1", "0 0", "0 0")
    'u' => "1,out,Depot,20 1,0 0,\n"
    else => panic("that isn't a kind of run")
  })

  found = try fault_of_bus_1(lines.join(""))
  :dead_door(DeadDoor { door: 1, runs }) = found else panic("only the rear door is at fault")
  runs
}

test "a shortfall of 5% is a bias, and one just under it isn't" {
  seen = each(950, 951)
  side = each(Side.all)
  run = match side {
    :boardings => run_lines("1", "{seen}", "1000")
    :exits => run_lines("1", "1000", "{seen}")
  }

  found = fault_of_bus_1(run.repeat(3))
  if seen == 950 {
    expect found == :biased(0, Shortfall { side, short_runs: 3, runs: 3 })
  } else {
    expect found is none
  }
}

test short_runs_among {
  "ss"            => none
  "ssu"           => none
  "ssr"           => (3, 3)
  "sssg"          => (3, 4)
  "sssgg"         => none
  "ssssgg"        => (4, 6)
  "sssssggg"      => none
  "sssee"         => (3, 3)
  "sseeeeeeeeees" => (3, 3)
  "gsssssssggg"   => (7, 10)
  "sssssssgggg"   => none
}

test "errors that go both ways aren't a bias" {
  both_ways = "1,a,Depot,20,0,\n1,a,Quay,0,15,yes\n1,b,Quay,15,0,\n1,b,Depot,0,20,yes\n"
  expect find_all(samples.fleet_from(both_ways.repeat(5))).is_empty()
}

test "runs with no passengers are no evidence against a door" {
  nobody = "1,a,Depot,0,0,yes\n".repeat(5)
  expect fault_of_bus_1(nobody) == :silent(5)
  expect fault_of_bus_1(nobody + run_lines("1", "1", "1")) is none
}

test dead_runs_among {
  "ii"            => none
  "iie"           => none
  "iii"           => 3
  "iiiu"          => 3
  "ieieie"        => 3
  "iiiee"         => 3
  "iieeeeeeeeeei" => 3
  "iiic"          => none
  "iiicii"        => none
  "iiciii"        => 3
  "iiix"          => none
  "iixii"         => none
  "ixiiii"        => 4
  "iiiiiiiiiiii"  => 10
  "tttttttttt"    => 10
  "iinttttttttt"  => none
}

test "two runs don't make a door dead, however busy they are" {
  expect fault_of_bus_1(run_lines("1", "500 0", "500 0").repeat(2)) is none
}

test "with no other vehicle to compare with, an idle door is only named once it's dead" {
  run = run_lines("1", "20 0", "4 0")
  expect fault_of_bus_1(run.repeat(3)) is some(:biased(none, _))
  expect fault_of_bus_1(run.repeat(5)) == :dead_door(DeadDoor { door: 1, runs: 5 })
}

test "the frontmost dead door is named, even if another has been dead for longer" {
  rear_idle = run_lines("1", "10 10 0", "10 10 0").repeat(3)
  both_idle = run_lines("1", "0 20 0", "0 20 0")
  expect fault_of_bus_1(rear_idle + both_idle.repeat(2))
    == :dead_door(DeadDoor { door: 2, runs: 5 })
  expect fault_of_bus_1(rear_idle + both_idle.repeat(3))
    == :dead_door(DeadDoor { door: 0, runs: 3 })
}

test "a dead door takes the place of the blame for a shortfall" {
  lines = run_lines("1", "100 0", "10 0").repeat(3) + run_lines("2", "100 0", "95 5")
  expect fault_of_bus_1(lines) == :dead_door(DeadDoor { door: 1, runs: 3 })
}
