// The limit and the crowded load: as given, as saved, and by default.
import server/scenarios { read_file, write_file }
import /test/columns { crowded_column }
import ./fleet { Totals }
import ./machine {
  expect_start_to_save, quit, saved, saved_crowded_trips, sheet, shows, start, with_feed,
}
import ./samples { run_lines }

test "an option that's out of range is refused, and nothing is saved" with scenarios {
  options = each("--crowded 0", "--max-correction 101", "--max-correction=-1")
  with_feed(() => {
    expect start(options).wait_for_exit(3s) == 2 and read_file("out/totals.json") is none
  })
}

test "without --crowded, 50 aboard is crowded and 49 isn't" with scenarios {
  with_feed(() => {
    write_file("feed.csv", "7,out,Depot,49,0,\n7,out,Market,1,0,\n")
    process = start()
    expect shows(process, "Crowded: Market onward (50)") and quit(process) == 0
  })
}

// Bus 7 leaves its first two stops with 34 and 58 aboard.
test "--crowded sets the load that's highlighted, however large it is" with scenarios {
  (load, verdict) = each(
    (34, "Crowded: Depot to Quay (58)"),
    (58, "Crowded: Market to Quay (58)"),
    (59, "Not crowded"),
    (Int.max_value(), "Not crowded"),
  )
  with_feed(() => {
    process = start("--crowded {load}")
    expect shows(process, verdict) and quit(process) == 0
  })
}

test "a start without --crowded keeps the saved load, and one that's given wins" with scenarios {
  starts = [
    ("--crowded 34", 34, "Crowded: Depot to Quay (58)"),
    ("", 34, "Crowded: Depot to Quay (58)"),
    ("--max-correction 20", 34, "Crowded: Depot to Quay (58)"),
    ("--crowded 9223372036854775807", Int.max_value(), "Not crowded"),
    ("", Int.max_value(), "Not crowded"),
    ("--crowded 50", 50, "Crowded: Market to Quay (58)"),
  ]
  with_feed(
    () => for (options, load, verdict) in starts {
      process = start(options)
      expect shows(process, verdict) and quit(process) == 0
      expect saved().crowded_load == load
    }
  )
}

test "both files count crowded trips by the load in force" with scenarios {
  (options, totals, column) = each(
    ("", [1, 0, 1], [1, 1, 0]),
    ("--crowded 30", [2, 1, 1], [2, 1, 0]),
    ("--crowded 56", [0, 0, 0], [0, 0, 0]),
  )
  with_feed(() => {
    write_file("feed.csv", samples.crowded_at_two_stops)
    for given in [options, ""] {
      process = start(given)
      expect shows(process, "Riders: 105 ") and quit(process) == 0
      expect saved_crowded_trips() == totals and crowded_column(sheet("routes")) == column
    }
  })
}

// Bus 7's run needs a correction of 3.1%, and bus 12's needs one of 60%.
test "each start judges every run again, by the limit in force" with scenarios {
  starts = [
    ("", 10, Totals { riders: 67, crowded_trips: 1, corrected_runs: 1, rejected_runs: 1 }),
    ("--max-correction 60", 60, Totals { riders: 87, crowded_trips: 1, corrected_runs: 2 }),
    (
      "--max-correction 59",
      59,
      Totals { riders: 67, crowded_trips: 1, corrected_runs: 1, rejected_runs: 1 },
    ),
    ("--max-correction 3", 3, Totals { rejected_runs: 2 }),
    ("", 3, Totals { rejected_runs: 2 }),
  ]
  with_feed(
    () => for (options, limit, totals) in starts { expect_start_to_save(options, limit, totals) }
  )
}

test "a start without --max-correction keeps the saved limit and totals" with scenarios {
  corrected = Totals { riders: 30, corrected_runs: 1 }
  rejected = Totals { rejected_runs: 1 }
  with_feed(() => {
    write_file("feed.csv", run_lines("1", "30", "20"))
    expect_start_to_save("--max-correction 25", 25, corrected)
    expect_start_to_save("", 25, corrected)
    expect_start_to_save("--max-correction 10", 10, rejected)
    expect_start_to_save("", 10, rejected)
  })
}
