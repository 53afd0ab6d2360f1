// Runs the whole program, often more than once, on a simulated machine.
import io
import json
import extra/tui
import server/scenarios { HostProcess, becomes_true, read_file, start_command, write_file }
import ./fleet { Totals }
import ./inputs { WayOut }
import ./main as program
import ./samples { two_buses }
import ./snapshot { Snapshot }

// The machine starts with `two_buses` in feed.csv.
pub fn with_feed(scene: fn()) {
  scenarios.run(
    program.main,
    autostart: false,
    files: [("feed.csv", two_buses)],
    other_programs: fake_shell,
    scene,
  )
}

// Stands for a shell that knows three commands.
fn fake_shell(_name: Str) -> u8 {
  {
    match Env.args().map(word => copy word[..]) {
      ["mv", "out", "earlier"] => io.rename("out", "earlier")
      ["rm", "-r", "out"] => io.remove_tree("out")
      ["rm", "-r", "out/routes.csv"] => io.remove_tree("out/routes.csv")
      ["test", "-e", "out"] => return if io.exists("out") { 0 } else { 1 }
      else => panic("the shell doesn't know that command")
    }
  } catch _ {
    return 2
  }

  0
}

// Returns the command's exit code.
pub fn shell(command: Str) -> Int? { start_command(command, program: "sh").wait_for_exit(3s) }

// Starts the program on feed.csv, with out as its folder.
pub fn start(options: Str = "") -> HostProcess {
  start_command("{options} feed.csv out", has_terminal: true)
}

pub fn start_on_crowded_route() -> HostProcess {
  write_file("feed.csv", samples.crowded_route)
  process = start()
  expect shows(process, "Riders: 105 ")
  process
}

pub fn screen_of(process: HostProcess) -> Text {
  var pane = tui.Pane.new(80, 24, 0)
  _ = pane.push(process.terminal_output().bytes)
  pane.frame(0).text()
}

pub fn shows(process: HostProcess, text: Str) -> Bool {
  becomes_true(3s, () => screen_of(process).contains(text))
}

pub fn send(process: HostProcess, way_out: WayOut) {
  if way_out.key is some(key) { return process.type_text(key) }
  if way_out.signal is some(signal) { return process.signal(signal) }
  scenarios.power_loss()
}

// Returns the exit code, or none if the program is still running.
pub fn leave(process: HostProcess, way_out: WayOut) -> Int? {
  send(process, way_out)
  process.wait_for_exit(3s)
}

pub fn quit(process: HostProcess) -> Int? { leave(process, :q) }

pub fn saved(folder: Str = "out") -> Snapshot {
  json.decode<Snapshot>(read_file("{folder}/totals.json") else panic("nothing was saved"))
}

// The fleet's crowded trips, and then each included vehicle's. It reads the JSON itself, since a
// Snapshot takes a missing figure for 0.
pub fn saved_crowded_trips() -> List<Int> {
  file = json.parse(read_file("out/totals.json") else panic("nothing was saved"))
  var found: List<Int> = [file.at("totals").at("crowded_trips").int()]
  for vehicle in file.at("included").items() {
    found.push(vehicle.at("totals").at("crowded_trips").int())
  }

  found
}

pub fn sheet(name: Str) -> Text { read_file("out/{name}.csv") else panic("it wasn't written") }

pub fn has_crowded_sheets() -> Bool {
  sheet("routes") == samples.crowded_routes_csv and sheet("calls") == samples.crowded_calls_csv
}

pub fn expect_start_to_save(options: Str, limit: Int, totals: Totals) {
  process = start(options)
  runs = "{totals.corrected_runs} corrected, {totals.rejected_runs} rejected"
  expect shows(process, "Riders: {totals.riders}  Runs: {runs}")
  expect quit(process) == 0
  expect saved().totals == totals and saved().max_correction_percent == limit
  expect saved().rejected.size == totals.rejected_runs
}
