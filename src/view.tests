// A Session runs the view with no terminal.
import extra/tui { Frame }
import ./samples { two_buses }

const down = "\x1b[B"

type Screen { app: App, session: ui.Session }

fn Screen.new(lines: Str, size: (Int, Int) = (80, 24)) -> Screen {
  var screen = Screen { app: App.new(10, 50), session: ui.Session.new(size) }
  screen.receive(lines)
  screen
}

fn Screen.receive(edit self, lines: Str) {
  @app.add_lines(lines.lines().map(line => copy line.bytes))
}

fn Screen.frame(edit self) -> Frame {
  @session.render((edit provider) => with ui.View = edit provider { show(edit @app) })
}

fn Screen.press(edit self, keys: Str) -> Text {
  @session.send_keys(keys)
  @frame().text()
}

test "keys are harmless before any vehicle has reported" {
  var screen = Screen.new("")
  expect screen.press("x{down}").contains("Waiting for the first door counts.")
}

test "x takes the selected vehicle out of the totals, and puts it back" {
  var screen = Screen.new(two_buses)
  expect screen.press("").contains("Riders: 65  Runs: 1 corrected, 1 rejected")
  expect screen.press("x").contains("Riders: 0  Runs: 0 corrected, 1 rejected  Excluded: 1")
  expect screen.press("x{down}x").contains("Riders: 65  Runs: 1 corrected, 0 rejected  Excluded: 1")
}

test "the selection stays on its vehicle when another is listed above it" {
  var screen = Screen.new(two_buses)
  _ = screen.frame()
  screen.receive("3,out,Depot,1,0,")
  _ = screen.press("x")
  expect screen.app.fleet.vehicles.map(vehicle => (copy vehicle.id, vehicle.is_excluded))
    == [("3", false), ("7", true), ("12", false)]
}

test "a biased door is named beside its vehicle" {
  var screen = Screen.new("5,out,Depot,20 0,0 0,\n5,out,Quay,0 0,2 14,yes\n".repeat(3))
  expect ui.highlighted_text(screen.frame()).contains("door 2")
}

test "bad lines are reported, and the rest are still read" {
  var screen = Screen.new("nonsense\n7,out,Depot,-1,0,\n{two_buses}")
  text = screen.press("")
  expect text.contains("2 lines skipped. Line 2: expected a count") and text.contains("Riders: 65")
}
