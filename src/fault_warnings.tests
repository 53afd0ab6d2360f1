// What the list of vehicles and the run's panel say of a faulty counter.
import extra/term_ui as ui
import ./counts { Side }
import ./inputs { down, up }
import ./samples { Door, Few, receive, run_lines }
import ./screens { Screen }

type Busy = Int where 17 <= it <= 255
type IdleRuns = List<(Busy, u8)> where 3 <= it.size <= 12

type DoorCount = Int where 1 <= it <= 4
type Other = sound | excluded | biased | dead_door | unfinished | more_doors | one_odd_run
type Others = List<Other> where it.size <= 4

// What the two doors count on, and then off. Each run may be repeated, as a fault would be.
type Habit = (Few, Few, Few, Few, Few)
type Habits = List<Habit> where it.size <= 5
type Silence = Int where 0 <= it <= 12

// The rear door counts `rear`, and each of the others 40.
fn by_door(doors: Size, rear: Int = 40) -> Text { "{"40 ".repeat(doors - 1)}{rear}" }

fn other_bus(id: Str, kind: Other, doors: Size) -> Text {
  alike = run_lines(id, by_door(doors), by_door(doors))
  longer = run_lines(id, by_door(doors + 1), by_door(doors + 1))
  match kind {
    :sound | :excluded => alike
    :biased => run_lines(id, by_door(doors), by_door(doors, 1)).repeat(3)
    :dead_door => run_lines(id, by_door(doors, 0), by_door(doors, 0)).repeat(3)
    :unfinished => alike.replace("yes", "no")
    :more_doors => longer
    :one_odd_run => longer.repeat(3) + alike + longer
  }
}

test "a biased door is named beside its vehicle" {
  var screen = Screen.new("5,out,Depot,20 0,0 0,\n5,out,Quay,0 0,2 14,yes\n".repeat(3))
  receive(edit screen.app, run_lines("6", "20 0", "2 18"))
  expect ui.highlighted_text(screen.frame()).contains("door 2")
  expect screen.press("").contains("Door 2 likely misses exits: short in 3 of 3 runs")
}

test "a door is only named while there's a bus to compare with" {
  no_guess: List<Text> = ["door ?", "Some door misses exits: short in 3 of 3 runs"]
  var screen = Screen.new(run_lines("1", "30 10", "10 0").repeat(3))
  expect screen.warnings() == no_guess

  receive(edit screen.app, run_lines("2", "30 10", "10 30"))
  expect screen.warnings() == ["door 2", "Door 2 likely misses exits: short in 3 of 3 runs"]

  _ = screen.press("{down}x{up}")
  expect screen.warnings() == no_guess
}

test "the faulty door is named if there's a peer or no other door, and otherwise none is" (
  doors: DoorCount,
  side: Side,
  seen: u8,
  others: Others,
) {
  (all, few) = (by_door(doors), by_door(doors, seen % 30))
  short = if side is :boardings { run_lines("1", few, all) } else { run_lines("1", all, few) }
  var screen = Screen.new(short.repeat(3))
  for at, kind in others {
    receive(edit screen.app, other_bus("{at + 2}", kind, doors))
    screen.app.set_excluded(at + 1, kind is :excluded)
  }

  (mark, blame) = if doors == 1 or others.has(:sound) {
    ("{doors}", "Door {doors} likely")
  } else {
    ("?", "Some door")
  }

  expect screen.selected_row() == "1 0 door {mark}"
  expect screen.warnings().last() == "{blame} misses {side.name}: short in 3 of 3 runs"
}

test "a silent bus isn't one to compare with" {
  var screen =
    Screen.new(run_lines("1", "30 10", "10 0").repeat(3) + run_lines("2", "30 10", "10 30"))
  expect screen.press("").contains("Door 2 likely misses exits")

  receive(edit screen.app, run_lines("2", "0 0", "0 0").repeat(3))
  expect screen.press("").contains("Some door misses exits")
}

test "a dead door is highlighted from its third run, until it counts someone" {
  run = run_lines("1", "20 0", "20 0")
  var screen = Screen.new(run.repeat(2))
  expect screen.selected_row() == "1 0" and not screen.press("").contains("Door")

  receive(edit screen.app, run)
  expect screen.selected_row() == "1 0 door 2"
  text = screen.press("")
  expect text.contains("Door 2 counted nobody in the last 3 runs") and text.contains("Riders: 60 ")

  receive(edit screen.app, run_lines("1", "20 0", "19 1"))
  expect screen.selected_row() == "1 0" and not screen.press("").contains("Door")
}

test "a door isn't dead until the others have counted 100" {
  var screen = Screen.new(run_lines("1", "16 0", "16 0").repeat(3))
  expect screen.selected_row() == "1 0" and not screen.press("").contains("Door")

  receive(edit screen.app, run_lines("1", "2 0", "2 0"))
  expect screen.press("").contains("Door 2 counted nobody in the last 4 runs")
}

test "a door that's never used is named in place of the exits that the others miss" {
  var screen = Screen.new(run_lines("1", "0 30 10", "0 10 5").repeat(3))
  text = screen.press("")
  expect text.contains("Runs: 0 corrected, 3 rejected") and not text.contains("misses")
  expect screen.warnings() == ["door 1", "Door 1 counted nobody in the last 3 runs"]
}

test "a dead door is highlighted, whatever the other doors and buses count" (
  dead: Door,
  idle: IdleRuns,
  has_peer: Bool,
  is_excluded: Bool,
) {
  var lines = run_lines("1", "9 9 9", "9 9 9")
  for (on, off) in idle {
    ons = List.filled_by(3, door => if door == dead { "0" } else { "{on}" })
    offs = List.filled_by(3, door => if door == dead { "0" } else { "{off}" })
    lines += run_lines("1", ons.join(" "), offs.join(" "))
  }

  if has_peer { lines += run_lines("2", "9 9 9", "9 9 9") }
  var screen = Screen.new(lines)
  if is_excluded { _ = screen.press("x") }
  expect screen.warnings() == [
    if is_excluded { "excluded" } else { "door {dead + 1}" },
    "Door {dead + 1} counted nobody in the last {min(idle.size, 10)} runs",
  ]
}

test "a silent bus is highlighted from its third run, even once it's excluded" {
  nobody = run_lines("2", "0 0", "0 0")
  var screen = Screen.new(run_lines("1", "40 15", "20 35").repeat(10) + nobody.repeat(2))
  _ = screen.press(down)
  expect screen.warnings().is_empty()

  receive(edit screen.app, nobody)
  expect screen.warnings() == ["silent", "Counted nobody in the last 3 runs"]

  receive(edit screen.app, nobody.repeat(9))
  expect screen.warnings() == ["silent", "Counted nobody in the last 10 runs"]

  _ = screen.press("x")
  expect screen.warnings() == ["excluded", "Counted nobody in the last 10 runs"]
}

test "silence replaces the word on a door, until a finished run counts someone" {
  var screen = Screen.new(run_lines("1", "20 0", "20 0").repeat(3))
  expect screen.selected_row() == "1 0 door 2"

  silent: List<Text> = ["silent", "Counted nobody in the last 3 runs"]
  receive(edit screen.app, run_lines("1", "0 0", "0 0").repeat(3))
  expect screen.warnings() == silent

  receive(edit screen.app, "1,out,Depot,20 0,0 0,")
  expect screen.warnings() == silent

  receive(edit screen.app, "1,out,Quay,0 0,20 0,yes")
  expect screen.warnings() == ["door 2", "Door 2 counted nobody in the last 4 runs"]
}

test "a bus is highlighted as silent just if its last three finished runs counted nobody" (
  habits: Habits,
  silence: Silence,
  under_way: Few?,
  has_long_id: Bool,
  is_excluded: Bool,
) {
  id = if has_long_id { "MTA NYCT_7101" } else { "1" }
  var lines = run_lines(id, "0 1", "0 0"), in_a_row = 0
  for (front_on, rear_on, front_off, rear_off, repeats) in habits {
    run = run_lines(id, "{front_on * 20} {rear_on}", "{front_off * 20} {rear_off}")
    lines += run.repeat(repeats + 1)
    in_a_row = if front_on + rear_on + front_off + rear_off > 0 {
      0
    } else {
      in_a_row + repeats + 1
    }
  }

  lines += run_lines(id, "0 0", "0 0").repeat(silence)
  in_a_row += silence
  if under_way is some(on) { lines += "{id},out,Depot,{on} 0,0 0," }

  var screen = Screen.new(lines)
  if is_excluded { _ = screen.press("x") }
  if in_a_row < 3 {
    expect not screen.warnings().any(text => text.starts_with("si") or text.starts_with("Counted"))
    return
  }

  mark = if is_excluded { "excluded" } else { "silent" }
  expect screen.warnings() == [
    if has_long_id { copy mark[..2] } else { copy mark },
    "Counted nobody in the last {min(in_a_row, 10)} runs",
  ]
}
