// The list of vehicles, and the bus view as a whole. fault_warnings.tests has the words on faults.
import ./inputs { down, left }
import ./samples { receive, run_lines, two_buses }
import ./screens { NameSize, Screen }

test "a whole screen, with a corrected load that's above the raw one" {
  var screen = Screen.new("7,out,Depot,82,0,\n7,out,Market,0,60,\n7,out,Quay,0,40,yes", (76, 24))
  expect screen.press(left).lines() == [
    "Riders: 100  Runs: 1 corrected, 0 rejected                            line 3",
    "╭ Fleet ──────────────╮╭ Bus 7, run 1 of 1 ────────────────────────────────╮",
    "│Bus Load             ││Corrected: 100 riders                             ✓│",
    "│7      0             ││Counted 82 on, 100 off; changed by 18 (9.9%)       │",
    "│                     ││    ▏out                                           │",
    "│                     ││      100                                          │",
    "│                     ││    █████                                          │",
    "│                     ││    █████                                          │",
    "│                     ││    █████                                          │",
    "│                     ││    █████                                          │",
    "│                     ││    █████                                          │",
    "│                     ││ 50 █████┄┄┄┄40┄┄┄┄┄┄┄┄┄┄┄┄┄┄┄┄┄┄┄┄┄┄┄┄┄┄┄┄┄┄┄┄┄┄┄┄│",
    "│                     ││    █████ █████                                    │",
    "│                     ││    █████ █████                                    │",
    "│                     ││    █████ █████                                    │",
    "│                     ││    █████ █████     0                              │",
    "│                     ││  0 ══════────▲────────────────────────────────────│",
    "│                     ││ on   100     0     0                              │",
    "│                     ││off     0    60    40                              │",
    "│                     ││▲ Market: 0 on, 60 off, 40 aboard                  │",
    "│                     ││Trip out: 100 boarded                              │",
    "│                     ││Crowded: Depot to Market (100)                     │",
    "╰─────────────────────╯╰───────────────────────────────────────────────────╯",
    "↑↓←→ move [ ] run f follow r raw x exclude Tab routes w write Space pause q…",
  ]
}

test "keys are harmless before any vehicle has reported" {
  var screen = Screen.new("")
  expect screen.press("x{down}").contains("Waiting for the first door counts.")
}

test "x takes the selected vehicle out of the totals, and puts it back" {
  var screen = Screen.new(two_buses)
  expect screen.press("").contains("Riders: 67  Runs: 1 corrected, 1 rejected")
  expect screen.press("x").contains("Riders: 0  Runs: 0 corrected, 1 rejected  Excluded: 1")
  expect screen.press("x{down}x").contains("Riders: 67  Runs: 1 corrected, 0 rejected  Excluded: 1")
}

test "the selection stays on its vehicle when another is listed above it" {
  var screen = Screen.new(two_buses)
  _ = screen.frame()
  receive(edit screen.app, "3,out,Depot,1,0,")
  _ = screen.press("x")
  expect screen.app.fleet.vehicles.map(vehicle => (copy vehicle.id, vehicle.is_excluded))
    == [("3", false), ("7", true), ("12", false)]
}

test "the list has a vehicle's latest load, which is zero once it's known to be empty" {
  var screen = Screen.new("7,out,Depot,20,0,\n7,out,Market,0,6,")
  expect screen.selected_row() == "7 14"

  receive(edit screen.app, "7,out,Quay,0,{each(1, 13)},yes")
  expect screen.selected_row() == "7 0"
}

test "long ids can be told apart in the list, and leave room for the biased door" {
  run = "MTA NYCT_7101,out,Depot,20 0,0 0,\nMTA NYCT_7101,out,Quay,0 0,2 14,yes\n"
  var screen = Screen.new(run.repeat(3))
  expect screen.selected_row().contains("7101") and screen.selected_row().ends_with("d?")

  receive(edit screen.app, run_lines("MTA NYCT_7102", "20 0", "2 18"))
  expect screen.selected_row().contains("7101") and screen.selected_row().ends_with("2")
}

test "no name, however long, hides a number or a warning" (
  id_size: NameSize,
  trip_size: NameSize,
  stop_size: NameSize,
  is_wide: Bool,
) {
  letter = if is_wide { "駅" } else { "n" }
  id = "{letter.repeat(id_size)}7"
  trip = letter.repeat(trip_size)
  stop = letter.repeat(stop_size)
  run = """
    {id},{trip}A,{stop}A,100 0,0 0,
    {id},{trip}B,{stop}B,20 0,60 0,
    {id},{trip}B,{stop}C,0 0,40 0,yes

    """
  var screen = Screen.new(run.repeat(3))
  text = screen.press(left)
  expect text.contains("B: 20 on, 60→72 off, 48 aboard")
  expect text.contains("B: 20 boarded, 100 already aboard")
  expect text.contains("A to ") and text.contains("B (100)")
  expect screen.selected_row().contains("7 0 ") and screen.selected_row().ends_with("2")

  expect screen.press("fx").contains("7 (excluded), run 3 of 3, following")
  expect screen.selected_row().contains("7 0 ex")
}
