// What's written and said on the way out. main.tests has the ways out that need a fake terminal.
import server/scenarios { read_file, write_file }
import ./inputs { BySignal, Orderly, WayOut }
import ./machine {
  has_crowded_sheets, leave, quit, saved, send, shows, start, start_on_crowded_route, with_feed,
}
import ./samples { two_buses }

fn unread_after(line: Int) -> Text {
  "busload: the totals stop at line {line}, and the rest of the feed is unread\n"
}

test "every way out that saves the totals writes the CSV files" with scenarios {
  way_out: WayOut = each(:q, :control_c, :sigterm)
  shows_routes = each(false, true)
  with_feed(() => {
    process = start_on_crowded_route()
    scenarios.wait(2s)
    expect read_file("out/routes.csv") is none

    if shows_routes { process.type_text("\t") }
    expect leave(process, way_out) is not none and has_crowded_sheets()
  })
}

test "a signal during the last save doesn't come between the files" with scenarios {
  signal: BySignal = each(:sigterm, :sighup, :sigint)
  delay = 500ms * each(1..8)
  with_feed(() => {
    process = start_on_crowded_route()
    scenarios.set_disk_fault(:slow(1s))
    send(process, :q)
    scenarios.wait(delay)
    send(process, signal)
    expect process.wait_for_exit(2m) == signal.exit_code
    expect saved().totals.riders == 105 and has_crowded_sheets()
  })
}

test "if a CSV file can't be written, every way out exits with 1" with scenarios {
  way_out: WayOut = each(:q, :control_c, :sigterm)
  with_feed(() => {
    write_file("out/routes.csv/notes", "")
    process = start_on_crowded_route()
    expect leave(process, way_out) == 1 and saved().totals.riders == 105
  })
}

test "quitting before the feed's end says where the totals stop" with scenarios {
  run = samples.trip_lines("1", "5 07:00", "A 30 0; B 0 30")
  with_feed(() => {
    write_file("feed.csv", run.trim())
    cut_short = start()
    expect shows(cut_short, "line 1") and quit(cut_short) == 0
    expect saved().totals.riders == 0 and cut_short.stderr() == unread_after(1)

    write_file("feed.csv", run)
    whole = start()
    expect shows(whole, "line 2") and quit(whole) == 0
    expect saved().totals.riders == 30 and whole.stderr() == ""

    paused = start()
    paused.type_text(" ")
    expect shows(paused, "Paused")
    write_file("feed.csv", run + run)
    expect quit(paused) == 0
    expect saved().totals.riders == 30 and paused.stderr() == unread_after(2)
  })
}

test "every way out warns just if the saved totals leave out some of the feed" (
  way_out: Orderly,
  is_replay: Bool,
  tenths: u8,
  cut: u8?,
  grows: Bool,
  is_sheet_blocked: Bool,
) with scenarios {
  set_time_limit(120s)
  whole = "vehicle,trip,stop,on,off,empty\n\nnonsense\n{two_buses}"
  early = whole.first_bytes(cut.map(bytes => Int(bytes)) else whole.size)
  feed = if grows { whole } else { copy early }
  with_feed(() => {
    write_file("feed.csv", early)
    if is_sheet_blocked { write_file("out/routes.csv/notes", "") }
    process = start(if is_replay { "--replay" } else { "" })
    expect shows(process, "Riders: ")
    scenarios.wait(100ms * (tenths % 40))
    write_file("feed.csv", feed)
    expect leave(process, way_out) == if is_sheet_blocked { 1 } else { way_out.exit_code }

    covered = feed[..saved().feed.bytes]
    warnings = process.stderr().lines().filter(line => not line.contains("can't write routes.csv"))
    expect warnings.map(line => "{line}\n").join("")
      == if covered == feed { "" } else { unread_after(covered.count("\n")) }
  })
}
