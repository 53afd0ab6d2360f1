// Saving totals.json while the program runs.
import server/scenarios { becomes_true, read_file, write_file }
import ./machine {
  quit, saved, screen_of, send, shell, shows, start, start_on_crowded_route, with_feed,
}
import ./samples { last_stop, two_buses }

test "a full disk is reported, and the save is tried again" with scenarios {
  is_mended = each(true, false)
  with_feed(() => {
    process = start()
    expect shows(process, "Riders: 67 ")
    scenarios.set_disk_fault(:full)
    process.type_text("x")
    expect shows(process, "Not saved")
    if is_mended {
      scenarios.set_disk_fault(:ok)
      scenarios.wait(2s)
      expect not screen_of(process).contains("Not saved")
      expect saved().excluded == ["7"] and quit(process) == 0
    } else {
      expect quit(process) == 1 and process.stderr().contains("can't save the totals")
    }
  })
}

test "keys are answered during a slow autosave, which never undoes a later save" with scenarios {
  key = each("w", "q")
  with_feed(() => {
    process = start_on_crowded_route()
    scenarios.set_disk_fault(:slow(2s))
    scenarios.wait(1s)
    process.type_text("x")
    scenarios.wait(200ms)
    expect screen_of(process).contains("Riders: 55 ") and read_file("out/totals.json") is none

    scenarios.set_disk_fault(:ok)
    process.type_text(key)
    expect becomes_true(5s, () => read_file("out/routes.csv") is not none)
    for _ in 0..30 {
      expect saved().totals.riders == 55
      scenarios.wait(100ms)
    }

    if key == "w" { send(process, :q) }
    expect process.wait_for_exit(3s) == 0
  })
}

test "totals that are moved away while it runs are saved again" with scenarios {
  with_feed(() => {
    process = start()
    expect shows(process, "Riders: 67 ")
    process.type_text("x")
    scenarios.wait(2s)
    scenarios.remove_file("out/totals.json")
    expect quit(process) == 0 and saved().excluded == ["7"]
  })
}

test "a monitor whose folder was moved leaves the new one's totals alone" with scenarios {
  with_feed(() => {
    first = start()
    scenarios.wait(1200ms)
    expect shell("mv out earlier") == 0

    second = start()
    expect shows(second, "Riders: 67 ")
    second.type_text("x")
    expect quit(second) == 0

    write_file("feed.csv", two_buses + last_stop)
    expect shows(first, "Riders: 76 ") and quit(first) == 0
    expect saved().excluded == ["7"]
    expect saved("earlier").totals.riders == 76
  })
}

test "a deleted folder isn't made again, and quitting reports only the failed save" with scenarios {
  with_feed(() => {
    write_file("feed.csv", samples.trip_lines("1", "5", "A 30 0; B 0 30") + "1,5,A,4,0,")
    process = start()
    expect shows(process, "Riders: 30 ")
    scenarios.wait(1200ms)
    expect shell("rm -r out") == 0 and shows(process, "Not saved")

    expect quit(process) == 1 and process.stderr().lines().size == 1
    expect process.stderr().starts_with("busload: can't save the totals")
    expect shell("test -e out") == 1
  })
}
