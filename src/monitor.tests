// These tests run the whole program, often more than once, on a simulated machine.
import codec
import json
import sha256
import extra/tui
import server/scenarios { HostProcess, becomes_true, read_file, start_command, write_file }
import /test/columns { crowded_column }
import ./counts { Count }
import ./feed { Report }
import ./fleet { Totals }
import ./follower { Bookmark }
import ./inputs { BySignal, Orderly, WayOut, down, up }
import ./main as program
import ./runs { Percent, Stop }
import ./samples { run_lines, two_buses }
import ./snapshot { Snapshot }

const last_stop = "12,down,Mill,0 0,2 7,yes\n"

fn with_feed(scene: fn()) {
  scenarios.run(
    program.main,
    autostart: false,
    files: [("feed.csv", two_buses)],
    other_programs: fake_shell,
    scene,
  )
}

// Stands for a shell that knows three commands.
fn fake_shell(_name: Str) -> u8 {
  {
    match Env.args().map(word => copy word[..]) {
      ["mv", "out", "earlier"] => io.rename("out", "earlier")
      ["rm", "-r", "out"] => io.remove_tree("out")
      ["rm", "-r", "out/routes.csv"] => io.remove_tree("out/routes.csv")
      ["test", "-e", "out"] => return if io.exists("out") { 0 } else { 1 }
      else => panic("the shell doesn't know that command")
    }
  } catch _ {
    return 2
  }

  0
}

// Returns the command's exit code.
fn shell(command: Str) -> Int? { start_command(command, program: "sh").wait_for_exit(3s) }

fn start(options: Str = "") -> HostProcess {
  start_command("{options} feed.csv out", has_terminal: true)
}

fn screen_of(process: HostProcess) -> Text {
  var pane = tui.Pane.new(80, 24, 0)
  _ = pane.push(process.terminal_output().bytes)
  pane.frame(0).text()
}

fn shows(process: HostProcess, text: Str) -> Bool {
  becomes_true(3s, () => screen_of(process).contains(text))
}

fn send(process: HostProcess, way_out: WayOut) {
  if way_out.key is some(key) { return process.type_text(key) }
  if way_out.signal is some(signal) { return process.signal(signal) }
  scenarios.power_loss()
}

// Returns the exit code, or none if the program is still running.
fn leave(process: HostProcess, way_out: WayOut) -> Int? {
  send(process, way_out)
  process.wait_for_exit(3s)
}

fn quit(process: HostProcess) -> Int? { leave(process, :q) }

fn is_refused(reason: Str) -> Bool {
  process = start()
  process.wait_for_exit(3s) == 1 and process.stderr().contains(reason)
}

fn saved(folder: Str = "out") -> Snapshot {
  json.decode<Snapshot>(read_file("{folder}/totals.json") else panic("nothing was saved"))
}

test "after a power cut, exclusions are remembered and nothing is counted twice" with scenarios {
  with_feed(() => {
    first = start()
    expect shows(first, "Riders: 67 ")
    first.type_text("x")
    scenarios.wait(2s)
    scenarios.power_loss()
    expect saved().totals.riders == 0 and saved().excluded == ["7"]

    second = start()
    expect shows(second, "Excluded: 1")
    write_file("feed.csv", two_buses + last_stop)
    expect shows(second, "Riders: 9 ")
    second.type_text("x")
    expect quit(second) == 0
    expect saved().totals.riders == 76 and saved().excluded.is_empty()
  })
}

test "a second monitor can't overwrite the first one's totals" with scenarios {
  with_feed(() => {
    first = start()
    expect shows(first, "Riders: 67 ")
    expect is_refused("another monitor")
    expect quit(first) == 0 and saved().totals.riders == 67
  })
}

test "totals from a different feed are left alone" with scenarios {
  other_feed = each("", two_buses.replace("30 2", "31 2"))
  with_feed(() => {
    first = start()
    expect shows(first, "Riders: 67 ") and quit(first) == 0
    write_file("feed.csv", other_feed)
    expect is_refused("a different feed") and saved().totals.riders == 67
  })
}

test "damaged totals are left alone" with scenarios {
  with_feed(() => {
    write_file("out/totals.json", "notes")
    expect is_refused("is damaged") and read_file("out/totals.json") == "notes"
  })
}

test "a full disk is reported, and the save is tried again" with scenarios {
  is_mended = each(true, false)
  with_feed(() => {
    process = start()
    expect shows(process, "Riders: 67 ")
    scenarios.set_disk_fault(:full)
    process.type_text("x")
    expect shows(process, "Not saved")
    if is_mended {
      scenarios.set_disk_fault(:ok)
      scenarios.wait(2s)
      expect not screen_of(process).contains("Not saved")
      expect saved().excluded == ["7"] and quit(process) == 0
    } else {
      expect quit(process) == 1 and process.stderr().contains("can't save the totals")
    }
  })
}

test "a feed that's cut short is reported, and followed again once it's back" with scenarios {
  with_feed(() => {
    process = start()
    expect shows(process, "Riders: 67 ")
    write_file("feed.csv", "")
    expect shows(process, "truncated or rewritten")
    write_file("feed.csv", two_buses + last_stop.trim())
    expect shows(process, "Waiting for the feed's last line")
    write_file("feed.csv", two_buses + last_stop)
    expect shows(process, "Riders: 76 ") and not screen_of(process).contains("the feed")
    expect quit(process) == 0
  })
}

test "a replay goes line by line, and Space holds it" with scenarios {
  with_feed(() => {
    process = start("--replay")
    scenarios.wait(600ms)
    process.type_text(" ")
    scenarios.wait(5s)
    expect shows(process, "Paused") and shows(process, "line 2") and saved().totals.riders == 0

    process.type_text(" ")
    expect shows(process, "Riders: 67 ") and quit(process) == 0
  })
}

// Bus 7 leaves its first two stops with 34 and 58 aboard.
test "--crowded sets the load that's highlighted, however large it is" with scenarios {
  (load, verdict) = each(
    (34, "Crowded: Depot to Quay (58)"),
    (58, "Crowded: Market to Quay (58)"),
    (59, "Not crowded"),
    (Int.max_value(), "Not crowded"),
  )
  with_feed(() => {
    process = start("--crowded {load}")
    expect shows(process, verdict) and quit(process) == 0
  })
}

test "a start without --crowded keeps the saved load, and one that's given wins" with scenarios {
  starts = [
    ("--crowded 34", 34, "Crowded: Depot to Quay (58)"),
    ("", 34, "Crowded: Depot to Quay (58)"),
    ("--max-correction 20", 34, "Crowded: Depot to Quay (58)"),
    ("--crowded 9223372036854775807", Int.max_value(), "Not crowded"),
    ("", Int.max_value(), "Not crowded"),
    ("--crowded 50", 50, "Crowded: Market to Quay (58)"),
  ]
  with_feed(
    () => for (options, load, verdict) in starts {
      process = start(options)
      expect shows(process, verdict) and quit(process) == 0
      expect saved().crowded_load == load
    }
  )
}

fn expect_start_to_save(options: Str, limit: Int, totals: Totals) {
  process = start(options)
  runs = "{totals.corrected_runs} corrected, {totals.rejected_runs} rejected"
  expect shows(process, "Riders: {totals.riders}  Runs: {runs}")
  expect quit(process) == 0
  expect saved().totals == totals and saved().max_correction_percent == limit
  expect saved().rejected.size == totals.rejected_runs
}

// Bus 7's run needs a correction of 3.1%, and bus 12's needs one of 60%.
test "each start judges every run again, by the limit in force" with scenarios {
  starts = [
    ("", 10, Totals { riders: 67, crowded_trips: 1, corrected_runs: 1, rejected_runs: 1 }),
    ("--max-correction 60", 60, Totals { riders: 87, crowded_trips: 1, corrected_runs: 2 }),
    (
      "--max-correction 59",
      59,
      Totals { riders: 67, crowded_trips: 1, corrected_runs: 1, rejected_runs: 1 },
    ),
    ("--max-correction 3", 3, Totals { rejected_runs: 2 }),
    ("", 3, Totals { rejected_runs: 2 }),
  ]
  with_feed(
    () => for (options, limit, totals) in starts { expect_start_to_save(options, limit, totals) }
  )
}

test "a start without --max-correction keeps the saved limit and totals" with scenarios {
  corrected = Totals { riders: 30, corrected_runs: 1 }
  rejected = Totals { rejected_runs: 1 }
  with_feed(() => {
    write_file("feed.csv", run_lines("1", "30", "20"))
    expect_start_to_save("--max-correction 25", 25, corrected)
    expect_start_to_save("", 25, corrected)
    expect_start_to_save("--max-correction 10", 10, rejected)
    expect_start_to_save("", 10, rejected)
  })
}

// This was saved when a correction met in the middle, and two people weren't always allowed.
const earlier_totals = """
  \{"totals": \{"riders": 24, "corrected_runs": 1, "rejected_runs": 1},
   "included": [
     \{"vehicle": "1", "totals": \{"riders": 24, "corrected_runs": 1, "rejected_runs": 0}},
     \{"vehicle": "3", "totals": \{"riders": 0, "corrected_runs": 0, "rejected_runs": 1}}],
   "excluded": ["2"],
   "max_correction_percent": 25,
   "skipped_lines": 0,
   "feed": \{"bytes": 110,
     "sha256": "429e8a7a335f1ef07f49e901c0d8f586c5a5fc0cd19438868280bb7352f72a0f"},
   "rejected": [\{"vehicle": "3", "run": 1, "stops": [
     \{"trip": "out", "name": "Depot", "doors": [\{"on": 2, "off": 0}]},
     \{"trip": "out", "name": "Quay", "doors": [\{"on": 0, "off": 1}]}]}]}
  """

test "an earlier version's folder keeps its exclusions, and is judged again" with scenarios {
  feed = run_lines("1", "30", "20") + run_lines("2", "9", "9") + run_lines("3", "2", "1")
  with_feed(() => {
    write_file("feed.csv", feed)
    write_file("out/totals.json", earlier_totals)
    expect_start_to_save("", 25, Totals { riders: 32, corrected_runs: 2 })
    expect saved().excluded == ["2"] and saved().crowded_load == 50
  })
}

test "without --crowded, 50 aboard is crowded and 49 isn't" with scenarios {
  with_feed(() => {
    write_file("feed.csv", "7,out,Depot,49,0,\n7,out,Market,1,0,\n")
    process = start()
    expect shows(process, "Crowded: Market onward (50)") and quit(process) == 0
  })
}

test "an option that's out of range is refused, and nothing is saved" with scenarios {
  options = each("--crowded 0", "--max-correction 101", "--max-correction=-1")
  with_feed(() => {
    expect start(options).wait_for_exit(3s) == 2 and read_file("out/totals.json") is none
  })
}

test "skipped lines are saved, and aren't counted again at the next start" with scenarios {
  two_bad = "vehicle,trip,stop,on,off,empty\nnonsense\n\n{two_buses}7,out,Depot,65536,0,\n"
  with_feed(
    () => for (feed, skipped) in [(two_bad, 2), (two_bad + "more nonsense\n", 3)] {
      write_file("feed.csv", feed)
      process = start()
      expect shows(process, "{skipped} lines skipped") and quit(process) == 0
      expect saved().skipped_lines == skipped and saved().totals.riders == 67
    }
  )
}

test "a run whose last line is skipped goes on to the next yes" with scenarios {
  with_feed(() => {
    write_file("feed.csv", "7,out,Depot,20,0,\n7,out,Quay,x,0,yes\n7,back,Depot,0,20,yes\n")
    process = start()
    expect shows(process, "1 line skipped. Line 2") and quit(process) == 0
    expect saved().totals == Totals { riders: 20, corrected_runs: 1 }
  })
}

test "totals that exclude an unknown vehicle are left alone" with scenarios {
  with_feed(() => {
    first = start()
    expect shows(first, "Riders: 67 ") and quit(first) == 0
    write_file("out/totals.json", json.encode(Snapshot { ..saved(), excluded: ["8"] }))
    expect is_refused("excludes 8") and saved().excluded == ["8"]
  })
}

test "whatever fails during a start or a save, the next start loses nothing" with scenarios {
  with_feed(() => {
    first = start()
    expect shows(first, "Riders: 67 ")
    first.type_text("x")
    expect quit(first) == 0
    write_file("feed.csv", two_buses + last_stop)

    simulate(() => {
      second = start()
      scenarios.wait(1200ms)
      _ = leave(second, :sigkill)
    })

    third = start()
    expect shows(third, "Riders: 9 ") and quit(third) == 0
    expect saved().totals == Totals { riders: 9, corrected_runs: 1, rejected_runs: 1 }
    expect saved().excluded == ["7"] and saved().rejected.size == 1
  })
}

// Half of these give the program no time to save.
type BeforeRestart = WayOut where it is :q | :sigterm | :sigkill | :power_loss

type Bus = Int where 0 <= it <= 1
type SmallLoad = Int where 1 <= it <= 300
type Mishap = removed | emptied | rolled_back

type Step =
  | call(Bus, on: u8, off: u8, ends_empty: Bool)
  | bad_line
  | toggle(Bus)
  | restart(BeforeRestart, max_correction: Percent?, crowded_load: SmallLoad?)
  | lose_totals(Mishap)

type Steps = List<Step> where it.size <= 10

fn option(name: Str, value: Int?) -> Text {
  if value is some(given) { "{name} {given} " } else { "" }
}

test "however often it restarts, it saves what one reading of the feed gives" (steps: Steps)
    with scenarios {
  set_time_limit(120s)
  with_feed(() => {
    var process = start()
    var feed: Text = two_buses
    var model = samples.fleet_from(two_buses)
    var skipped = 0
    var crowded_load: SmallLoad = 50
    expect shows(process, "Riders: 67 ")
    scenarios.wait(1200ms)
    first_totals = read_file("out/totals.json") else panic("nothing was saved")
    for step in steps {
      match step {
        :call(bus, on, off, ends_empty) => {
          vehicle = copy model.vehicles[bus].id
          feed.add("{vehicle},out,Quay,{on},{off},{if ends_empty { "yes" } else { "no" }}\n")
          stop = Stop { trip: "out", name: "Quay", doors: [Count { on, off }] }
          model.record(Report { vehicle, stop, ends_empty })
        }
        :bad_line => {
          feed.add("nonsense\n")
          skipped += 1
        }
        :toggle(bus) => {
          process.type_text(if bus == 0 { "{up}x" } else { "{down}x" })
          model.set_excluded(bus, not model.vehicles[bus].is_excluded)
        }
        :restart(way_out, given_limit, given_load) => {
          expect leave(process, way_out) is not none
          process = start(option("--max-correction", given_limit) + option("--crowded", given_load))
          crowded_load = given_load else crowded_load
          limit = given_limit else model.max_correction
          before = replace(edit model, samples.fleet_from(feed.replace("nonsense\n", ""), limit))
          for bus, vehicle in before.vehicles { model.set_excluded(bus, vehicle.is_excluded) }
        }
        :lose_totals(:removed) => scenarios.remove_file("out/totals.json")
        :lose_totals(:emptied) => write_file("out/totals.json", "")
        :lose_totals(:rolled_back) => write_file("out/totals.json", first_totals)
      }

      write_file("feed.csv", feed)
      scenarios.wait(1200ms)
      whole_feed = Bookmark { bytes: feed.size, sha256: codec.hex(sha256.sha256(feed)) }
      expect saved() == Snapshot.new(model, crowded_load, whole_feed, skipped)
    }

    expect quit(process) == 0
  })
}

test "a start with no options leaves totals.json as it was, whatever saved it" (
  limit: Percent,
  on: u8,
  off: u8,
  excludes: Bool,
  way_out: BeforeRestart,
) with scenarios {
  set_time_limit(120s)
  with_feed(() => {
    write_file("feed.csv", two_buses + run_lines("8", "{on}", "{off}"))
    first = start("--max-correction {limit} --crowded 5")
    expect shows(first, "line 10")
    if excludes { first.type_text("x") }
    scenarios.wait(1200ms)
    expect leave(first, way_out) is not none
    before = read_file("out/totals.json") else panic("nothing was saved")

    second = start()
    scenarios.wait(1200ms)
    expect quit(second) == 0 and read_file("out/totals.json") == before
  })
}

test "totals that are moved away while it runs are saved again" with scenarios {
  with_feed(() => {
    process = start()
    expect shows(process, "Riders: 67 ")
    process.type_text("x")
    scenarios.wait(2s)
    scenarios.remove_file("out/totals.json")
    expect quit(process) == 0 and saved().excluded == ["7"]
  })
}

test "a monitor whose folder was moved leaves the new one's totals alone" with scenarios {
  with_feed(() => {
    first = start()
    scenarios.wait(1200ms)
    expect shell("mv out earlier") == 0

    second = start()
    expect shows(second, "Riders: 67 ")
    second.type_text("x")
    expect quit(second) == 0

    write_file("feed.csv", two_buses + last_stop)
    expect shows(first, "Riders: 76 ") and quit(first) == 0
    expect saved().excluded == ["7"]
    expect saved("earlier").totals.riders == 76
  })
}

fn sheet(name: Str) -> Text { read_file("out/{name}.csv") else panic("it wasn't written") }

fn has_crowded_sheets() -> Bool {
  sheet("routes") == samples.crowded_routes_csv and sheet("calls") == samples.crowded_calls_csv
}

fn start_on_crowded_route() -> HostProcess {
  write_file("feed.csv", samples.crowded_route)
  process = start()
  expect shows(process, "Riders: 105 ")
  process
}

test "w writes all three files from the same counts, and so does quitting" with scenarios {
  with_feed(() => {
    process = start_on_crowded_route()
    process.type_text("\tx\t{down}x\tw{down}")
    expect shows(process, "are written, up to line 6") and saved().totals.riders == 50
    expect sheet("routes").lines()[1] == "7 out,1,A,1,30,0,30.0,30,0"
    expect sheet("calls").lines() == samples.crowded_calls_csv.lines()[..4]

    process.type_text("\tx")
    expect shows(process, "Riders: 105 ") and not screen_of(process).contains("written")
    expect quit(process) == 0 and has_crowded_sheets()
  })
}

test "every way out that saves the totals writes the CSV files" with scenarios {
  way_out: WayOut = each(:q, :control_c, :sigterm)
  shows_routes = each(false, true)
  with_feed(() => {
    process = start_on_crowded_route()
    scenarios.wait(2s)
    expect read_file("out/routes.csv") is none

    if shows_routes { process.type_text("\t") }
    expect leave(process, way_out) is not none and has_crowded_sheets()
  })
}

test "a CSV file that can't be written is reported, and the others are saved" with scenarios {
  (blocked, other) = each(("routes", "calls"), ("calls", "routes"))
  with_feed(() => {
    write_file("out/{blocked}.csv/notes", "")
    process = start_on_crowded_route()
    process.type_text("w{down}")
    scenarios.wait(2s)
    expect shows(process, "Can't write {blocked}.csv: ") and sheet(other).contains(",55")

    process.type_text("x")
    expect quit(process) == 1 and process.stderr().contains("can't write {blocked}.csv: ")
    expect saved().totals.riders == 50 and not sheet(other).contains(",55")
  })
}

test "a w that fails leaves the files whole, and the next one replaces them" with scenarios {
  with_feed(() => {
    process = start_on_crowded_route()
    process.type_text("w")
    expect shows(process, "are written")

    scenarios.set_disk_fault(:full)
    process.type_text("xw")
    expect shows(process, "Can't write totals.json: ") and has_crowded_sheets()

    scenarios.set_disk_fault(:ok)
    process.type_text("w")
    expect shows(process, "are written") and sheet("calls").lines().size == 4
    expect quit(process) == 0
  })
}

test "a feed with the name of a CSV file isn't overwritten" with scenarios {
  name = each("routes", "calls")
  with_feed(() => {
    write_file("out/{name}.csv", two_buses)
    process = start_command("out/{name}.csv out", has_terminal: true)
    expect shows(process, "Riders: 67 ")
    expect quit(process) == 1 and process.stderr().contains("it's the feed")
    expect sheet(name) == two_buses and saved().totals.riders == 67
  })
}

test "keys are answered during a slow autosave, which never undoes a later save" with scenarios {
  key = each("w", "q")
  with_feed(() => {
    process = start_on_crowded_route()
    scenarios.set_disk_fault(:slow(2s))
    scenarios.wait(1s)
    process.type_text("x")
    scenarios.wait(200ms)
    expect screen_of(process).contains("Riders: 55 ") and read_file("out/totals.json") is none

    scenarios.set_disk_fault(:ok)
    process.type_text(key)
    expect becomes_true(5s, () => read_file("out/routes.csv") is not none)
    for _ in 0..30 {
      expect saved().totals.riders == 55
      scenarios.wait(100ms)
    }

    if key == "w" { send(process, :q) }
    expect process.wait_for_exit(3s) == 0
  })
}

test "a signal during the last save doesn't come between the files" with scenarios {
  signal: BySignal = each(:sigterm, :sighup, :sigint)
  delay = 500ms * each(1..8)
  with_feed(() => {
    process = start_on_crowded_route()
    scenarios.set_disk_fault(:slow(1s))
    send(process, :q)
    scenarios.wait(delay)
    send(process, signal)
    expect process.wait_for_exit(2m) == signal.exit_code
    expect saved().totals.riders == 105 and has_crowded_sheets()
  })
}

test "if a CSV file can't be written, every way out exits with 1" with scenarios {
  way_out: WayOut = each(:q, :control_c, :sigterm)
  with_feed(() => {
    write_file("out/routes.csv/notes", "")
    process = start_on_crowded_route()
    expect leave(process, way_out) == 1 and saved().totals.riders == 105
  })
}

test "whatever fails during w, each CSV file is the old one or the new one" with scenarios {
  with_feed(() => {
    expect quit(start_on_crowded_route()) == 0
    for name in ["routes", "calls"] { write_file("out/{name}.csv", "old") }

    simulate(() => {
      process = start()
      process.type_text("w")
      scenarios.wait(500ms)
      _ = leave(process, :sigkill)
    })

    expect sheet("routes") == "old" or sheet("routes") == samples.crowded_routes_csv
    expect sheet("calls") == "old" or sheet("calls") == samples.crowded_calls_csv
    expect quit(start_on_crowded_route()) == 0 and has_crowded_sheets()
  })
}

// The fleet's crowded trips, and then each included vehicle's. It reads the JSON itself, since a
// Snapshot takes a missing figure for 0.
fn saved_crowded_trips() -> List<Int> {
  file = json.parse(read_file("out/totals.json") else panic("nothing was saved"))
  var found: List<Int> = [file.at("totals").at("crowded_trips").int()]
  for vehicle in file.at("included").items() {
    found.push(vehicle.at("totals").at("crowded_trips").int())
  }

  found
}

test "both files count crowded trips by the load in force" with scenarios {
  (options, totals, column) = each(
    ("", [1, 0, 1], [1, 1, 0]),
    ("--crowded 30", [2, 1, 1], [2, 1, 0]),
    ("--crowded 56", [0, 0, 0], [0, 0, 0]),
  )
  with_feed(() => {
    write_file("feed.csv", samples.crowded_at_two_stops)
    for given in [options, ""] {
      process = start(given)
      expect shows(process, "Riders: 105 ") and quit(process) == 0
      expect saved_crowded_trips() == totals and crowded_column(sheet("routes")) == column
    }
  })
}

test "an excluded vehicle's crowded trips leave both files, and come back with it" with scenarios {
  with_feed(() => {
    write_file("feed.csv", samples.crowded_at_two_stops)
    process = start()
    expect shows(process, "Riders: 105 ")
    process.type_text("{down}xw")
    expect shows(process, "are written") and saved_crowded_trips() == [0, 0]
    expect sheet("routes").lines()[1] == "7 out,1,A,1,30,0,30.0,30,0"

    process.type_text("x")
    expect quit(process) == 0
    expect saved_crowded_trips() == [1, 0, 1] and crowded_column(sheet("routes")) == [1, 1, 0]
  })
}

// This was saved before crowded trips were counted.
const earlier_morning_totals: Str = embed "../test/earlier_morning_totals.json"

test "an earlier version's folder gains its crowded trips" with scenarios {
  with_feed(() => {
    write_file("feed.csv", samples.morning)
    write_file("out/totals.json", earlier_morning_totals)
    expect quit(start()) == 0 and saved().totals.riders == 974
    expect saved().included.map(each => each.vehicle) == ["101", "102", "205", "206"]
    expect saved_crowded_trips() == [6, 2, 2, 2, 0] and crowded_column(sheet("routes")).sum() == 18
    expect sheet("routes").lines().has("7 out,6,Station,4,37,37,57.0,67,3")
  })
}

fn unread_after(line: Int) -> Text {
  "busload: the totals stop at line {line}, and the rest of the feed is unread\n"
}

test "quitting before the feed's end says where the totals stop" with scenarios {
  run = samples.trip_lines("1", "5 07:00", "A 30 0; B 0 30")
  with_feed(() => {
    write_file("feed.csv", run.trim())
    cut_short = start()
    expect shows(cut_short, "line 1") and quit(cut_short) == 0
    expect saved().totals.riders == 0 and cut_short.stderr() == unread_after(1)

    write_file("feed.csv", run)
    whole = start()
    expect shows(whole, "line 2") and quit(whole) == 0
    expect saved().totals.riders == 30 and whole.stderr() == ""

    paused = start()
    paused.type_text(" ")
    expect shows(paused, "Paused")
    write_file("feed.csv", run + run)
    expect quit(paused) == 0
    expect saved().totals.riders == 30 and paused.stderr() == unread_after(2)
  })
}

test "every way out warns just if the saved totals leave out some of the feed" (
  way_out: Orderly,
  is_replay: Bool,
  tenths: u8,
  cut: u8?,
  grows: Bool,
  is_sheet_blocked: Bool,
) with scenarios {
  set_time_limit(120s)
  whole = "vehicle,trip,stop,on,off,empty\n\nnonsense\n{two_buses}"
  early = whole.first_bytes(cut.map(bytes => Int(bytes)) else whole.size)
  feed = if grows { whole } else { copy early }
  with_feed(() => {
    write_file("feed.csv", early)
    if is_sheet_blocked { write_file("out/routes.csv/notes", "") }
    process = start(if is_replay { "--replay" } else { "" })
    expect shows(process, "Riders: ")
    scenarios.wait(100ms * (tenths % 40))
    write_file("feed.csv", feed)
    expect leave(process, way_out) == if is_sheet_blocked { 1 } else { way_out.exit_code }

    covered = feed[..saved().feed.bytes]
    warnings = process.stderr().lines().filter(line => not line.contains("can't write routes.csv"))
    expect warnings.map(line => "{line}\n").join("")
      == if covered == feed { "" } else { unread_after(covered.count("\n")) }
  })
}

test "linked trips with the same name are one trip in both files" with scenarios {
  feed = samples.trip_lines("1", "Loop", "A 55 0; B 0 50", ends_empty: false)
    + samples.trip_lines("1", "Loop", "A 50 0; B 0 55")
  with_feed(() => {
    write_file("feed.csv", feed)
    process = start()
    expect shows(process, "Riders: 105 ") and quit(process) == 0
    expect saved().totals.riders == 105 and saved_crowded_trips() == [1, 1]
    expect sheet("routes").lines()[1..] == [
      "Loop,1,A,1,55,0,55.0,55,1",
      "Loop,2,B,1,0,50,5.0,5,0",
      "Loop,3,A,1,50,0,55.0,55,1",
      "Loop,4,B,1,0,55,0.0,0,0",
    ]
  })
}

test "a deleted folder isn't made again, and quitting reports only the failed save" with scenarios {
  with_feed(() => {
    write_file("feed.csv", samples.trip_lines("1", "5", "A 30 0; B 0 30") + "1,5,A,4,0,")
    process = start()
    expect shows(process, "Riders: 30 ")
    scenarios.wait(1200ms)
    expect shell("rm -r out") == 0 and shows(process, "Not saved")

    expect quit(process) == 1 and process.stderr().lines().size == 1
    expect process.stderr().starts_with("busload: can't save the totals")
    expect shell("test -e out") == 1
  })
}

test "a failure to write stays on the screen until the next w" with scenarios {
  with_feed(() => {
    write_file("feed.csv", samples.trip_lines("1", "5", "A 30 0; B 0 30"))
    write_file("out/routes.csv/notes", "")
    process = start()
    expect shows(process, "Riders: 30 ")
    process.type_text("w")
    expect shows(process, "Can't write routes.csv")

    expect shell("rm -r out/routes.csv") == 0
    for riders in [0, 30] {
      process.type_text("x")
      scenarios.wait(1200ms)
      expect shows(process, "Riders: {riders} ") and shows(process, "Can't write routes.csv")
    }

    process.type_text("w")
    expect shows(process, "totals.json, routes.csv and calls.csv are written, up to line 2.")
    expect not screen_of(process).contains("Can't write") and quit(process) == 0
  })
}
