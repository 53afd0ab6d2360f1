// Writing the CSV files, and what w says of that. sheets.tests has their rows.
import server/scenarios { start_command, write_file }
import /test/columns { crowded_column }
import ./inputs { down }
import ./machine {
  has_crowded_sheets, leave, quit, saved, saved_crowded_trips, screen_of, sheet, shell, shows,
  start, start_on_crowded_route, with_feed,
}
import ./samples { two_buses }

test "w writes all three files from the same counts, and so does quitting" with scenarios {
  with_feed(() => {
    process = start_on_crowded_route()
    process.type_text("\tx\t{down}x\tw{down}")
    expect shows(process, "are written, up to line 6") and saved().totals.riders == 50
    expect sheet("routes").lines()[1] == "7 out,1,A,1,30,0,30.0,30,0"
    expect sheet("calls").lines() == samples.crowded_calls_csv.lines()[..4]

    process.type_text("\tx")
    expect shows(process, "Riders: 105 ") and not screen_of(process).contains("written")
    expect quit(process) == 0 and has_crowded_sheets()
  })
}

test "an excluded vehicle's crowded trips leave both files, and come back with it" with scenarios {
  with_feed(() => {
    write_file("feed.csv", samples.crowded_at_two_stops)
    process = start()
    expect shows(process, "Riders: 105 ")
    process.type_text("{down}xw")
    expect shows(process, "are written") and saved_crowded_trips() == [0, 0]
    expect sheet("routes").lines()[1] == "7 out,1,A,1,30,0,30.0,30,0"

    process.type_text("x")
    expect quit(process) == 0
    expect saved_crowded_trips() == [1, 0, 1] and crowded_column(sheet("routes")) == [1, 1, 0]
  })
}

test "linked trips with the same name are one trip in both files" with scenarios {
  feed = samples.trip_lines("1", "Loop", "A 55 0; B 0 50", ends_empty: false)
    + samples.trip_lines("1", "Loop", "A 50 0; B 0 55")
  with_feed(() => {
    write_file("feed.csv", feed)
    process = start()
    expect shows(process, "Riders: 105 ") and quit(process) == 0
    expect saved().totals.riders == 105 and saved_crowded_trips() == [1, 1]
    expect sheet("routes").lines()[1..] == [
      "Loop,1,A,1,55,0,55.0,55,1",
      "Loop,2,B,1,0,50,5.0,5,0",
      "Loop,3,A,1,50,0,55.0,55,1",
      "Loop,4,B,1,0,55,0.0,0,0",
    ]
  })
}

test "a CSV file that can't be written is reported, and the others are saved" with scenarios {
  (blocked, other) = each(("routes", "calls"), ("calls", "routes"))
  with_feed(() => {
    write_file("out/{blocked}.csv/notes", "")
    process = start_on_crowded_route()
    process.type_text("w{down}")
    scenarios.wait(2s)
    expect shows(process, "Can't write {blocked}.csv: ") and sheet(other).contains(",55")

    process.type_text("x")
    expect quit(process) == 1 and process.stderr().contains("can't write {blocked}.csv: ")
    expect saved().totals.riders == 50 and not sheet(other).contains(",55")
  })
}

test "a failure to write stays on the screen until the next w" with scenarios {
  with_feed(() => {
    write_file("feed.csv", samples.trip_lines("1", "5", "A 30 0; B 0 30"))
    write_file("out/routes.csv/notes", "")
    process = start()
    expect shows(process, "Riders: 30 ")
    process.type_text("w")
    expect shows(process, "Can't write routes.csv")

    expect shell("rm -r out/routes.csv") == 0
    for riders in [0, 30] {
      process.type_text("x")
      scenarios.wait(1200ms)
      expect shows(process, "Riders: {riders} ") and shows(process, "Can't write routes.csv")
    }

    process.type_text("w")
    expect shows(process, "totals.json, routes.csv and calls.csv are written, up to line 2.")
    expect not screen_of(process).contains("Can't write") and quit(process) == 0
  })
}

test "a w that fails leaves the files whole, and the next one replaces them" with scenarios {
  with_feed(() => {
    process = start_on_crowded_route()
    process.type_text("w")
    expect shows(process, "are written")

    scenarios.set_disk_fault(:full)
    process.type_text("xw")
    expect shows(process, "Can't write totals.json: ") and has_crowded_sheets()

    scenarios.set_disk_fault(:ok)
    process.type_text("w")
    expect shows(process, "are written") and sheet("calls").lines().size == 4
    expect quit(process) == 0
  })
}

test "whatever fails during w, each CSV file is the old one or the new one" with scenarios {
  with_feed(() => {
    expect quit(start_on_crowded_route()) == 0
    for name in ["routes", "calls"] { write_file("out/{name}.csv", "old") }

    simulate(() => {
      process = start()
      process.type_text("w")
      scenarios.wait(500ms)
      _ = leave(process, :sigkill)
    })

    expect sheet("routes") == "old" or sheet("routes") == samples.crowded_routes_csv
    expect sheet("calls") == "old" or sheet("calls") == samples.crowded_calls_csv
    expect quit(start_on_crowded_route()) == 0 and has_crowded_sheets()
  })
}

test "a feed with the name of a CSV file isn't overwritten" with scenarios {
  name = each("routes", "calls")
  with_feed(() => {
    write_file("out/{name}.csv", two_buses)
    process = start_command("out/{name}.csv out", has_terminal: true)
    expect shows(process, "Riders: 67 ")
    expect quit(process) == 1 and process.stderr().contains("it's the feed")
    expect sheet(name) == two_buses and saved().totals.riders == 67
  })
}
