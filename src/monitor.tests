// Following the feed while the program runs.
import server/scenarios { write_file }
import ./fleet { Totals }
import ./machine { quit, saved, screen_of, shows, start, with_feed }
import ./samples { last_stop, two_buses }

test "a feed that's cut short is reported, and followed again once it's back" with scenarios {
  with_feed(() => {
    process = start()
    expect shows(process, "Riders: 67 ")
    write_file("feed.csv", "")
    expect shows(process, "truncated or rewritten")
    write_file("feed.csv", two_buses + last_stop.trim())
    expect shows(process, "Waiting for the feed's last line")
    write_file("feed.csv", two_buses + last_stop)
    expect shows(process, "Riders: 76 ") and not screen_of(process).contains("the feed")
    expect quit(process) == 0
  })
}

test "a replay goes line by line, and Space holds it" with scenarios {
  with_feed(() => {
    process = start("--replay")
    scenarios.wait(600ms)
    process.type_text(" ")
    scenarios.wait(5s)
    expect shows(process, "Paused") and shows(process, "line 2") and saved().totals.riders == 0

    process.type_text(" ")
    expect shows(process, "Riders: 67 ") and quit(process) == 0
  })
}

test "skipped lines are saved, and aren't counted again at the next start" with scenarios {
  two_bad = "vehicle,trip,stop,on,off,empty\nnonsense\n\n{two_buses}7,out,Depot,65536,0,\n"
  with_feed(
    () => for (feed, skipped) in [(two_bad, 2), (two_bad + "more nonsense\n", 3)] {
      write_file("feed.csv", feed)
      process = start()
      expect shows(process, "{skipped} lines skipped") and quit(process) == 0
      expect saved().skipped_lines == skipped and saved().totals.riders == 67
    }
  )
}

test "a run whose last line is skipped goes on to the next yes" with scenarios {
  with_feed(() => {
    write_file("feed.csv", "7,out,Depot,20,0,\n7,out,Quay,x,0,yes\n7,back,Depot,0,20,yes\n")
    process = start()
    expect shows(process, "1 line skipped. Line 2") and quit(process) == 0
    expect saved().totals == Totals { riders: 20, corrected_runs: 1 }
  })
}
