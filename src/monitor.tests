// These tests run the whole program, often more than once, on a simulated machine.
import extra/tui
import server/scenarios { HostProcess, becomes_true, read_file, start_command, write_file }
import ./main as program
import ./samples { two_buses }

const last_stop = "12,down,Mill,0 0,2 7,yes\n"

fn with_feed(scene: fn()) {
  scenarios.run(program.main, autostart: false, files: [("feed.csv", two_buses)], scene)
}

fn start(options: Str = "") -> HostProcess {
  start_command("{options} feed.csv out", has_terminal: true)
}

fn shows(process: HostProcess, text: Str) -> Bool {
  becomes_true(3s, () => {
    var pane = tui.Pane.new(80, 24, 0)
    _ = pane.push(process.terminal_output().bytes)
    pane.frame(0).text().contains(text)
  })
}

fn quit(process: HostProcess) -> Int? {
  process.type_text("q")
  process.wait_for_exit(3s)
}

fn is_refused(reason: Str) -> Bool {
  process = start()
  process.wait_for_exit(3s) == 1 and process.stderr().contains(reason)
}

fn saved() -> Snapshot {
  json.decode<Snapshot>(read_file("out/totals.json") else panic("nothing was saved"))
}

test "after a power cut, exclusions are remembered and nothing is counted twice" with scenarios {
  with_feed(() => {
    first = start()
    expect shows(first, "Riders: 65 ")
    first.type_text("x")
    scenarios.wait(2s)
    scenarios.power_loss()
    expect saved().totals.riders == 0 and saved().excluded == ["7"]

    second = start()
    expect shows(second, "Excluded: 1")
    write_file("feed.csv", two_buses + last_stop)
    expect shows(second, "Riders: 9 ")
    second.type_text("x")
    expect quit(second) == 0
    expect saved().totals.riders == 74 and saved().excluded.is_empty()
  })
}

test "a second monitor can't overwrite the first one's totals" with scenarios {
  with_feed(() => {
    first = start()
    expect shows(first, "Riders: 65 ")
    expect is_refused("another monitor")
    expect quit(first) == 0 and saved().totals.riders == 65
  })
}

test "totals from a different feed are left alone" with scenarios {
  other_feed = each("", two_buses.replace("30 2", "31 2"))
  with_feed(() => {
    first = start()
    expect shows(first, "Riders: 65 ") and quit(first) == 0
    write_file("feed.csv", other_feed)
    expect is_refused("a different feed") and saved().totals.riders == 65
  })
}

test "damaged totals are left alone" with scenarios {
  with_feed(() => {
    write_file("out/totals.json", "notes")
    expect is_refused("is damaged") and read_file("out/totals.json") == "notes"
  })
}

test "a full disk is reported, and the save is tried again" with scenarios {
  is_mended = each(true, false)
  with_feed(() => {
    process = start()
    expect shows(process, "Riders: 65 ")
    scenarios.set_disk_fault(:full)
    process.type_text("x")
    expect shows(process, "Not saved")
    if is_mended {
      scenarios.set_disk_fault(:ok)
      scenarios.wait(2s)
      expect saved().excluded == ["7"] and quit(process) == 0
    } else {
      expect quit(process) == 1 and process.stderr().contains("can't save the totals")
    }
  })
}

test "a feed that's cut short is reported, and followed again once it's back" with scenarios {
  with_feed(() => {
    process = start()
    expect shows(process, "Riders: 65 ")
    write_file("feed.csv", "")
    expect shows(process, "truncated or rewritten")
    write_file("feed.csv", two_buses + last_stop.trim())
    expect shows(process, "Waiting for the feed's last line")
    write_file("feed.csv", two_buses + last_stop)
    expect shows(process, "Riders: 74 ") and quit(process) == 0
  })
}

test "a replay goes line by line, and Space holds it" with scenarios {
  with_feed(() => {
    process = start("--replay")
    scenarios.wait(600ms)
    process.type_text(" ")
    scenarios.wait(5s)
    expect shows(process, "Paused") and shows(process, "line 2") and saved().totals.riders == 0

    process.type_text(" ")
    expect shows(process, "Riders: 65 ") and quit(process) == 0
  })
}

// Bus 7 leaves its first two stops with 33 and 56 aboard.
test "--crowded sets the load that's highlighted, however large it is" with scenarios {
  (load, verdict) = each(
    (33, "Crowded: Depot to Quay (56)"),
    (56, "Crowded: Market to Quay (56)"),
    (57, "Not crowded"),
    (Int.max_value(), "Not crowded"),
  )
  with_feed(() => {
    process = start("--crowded {load}")
    expect shows(process, verdict) and quit(process) == 0
  })
}
