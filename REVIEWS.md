# Reviews

## 2027-01-08, at 37f1740
**No bug found.** All of this was tried on the built program, on a terminal:
- 300 random feeds, against a model written apart from the program. Each was cut at a random byte and finished after a restart, with exclusions, random keys, and screens from 1 by 1 up. The totals, the crowded trips and every cell of both CSV files agreed, and a further restart changed nothing.
- Odd text: byte-order marks, other line endings and encodings, quotes, wide and control characters, repeated headers, and the largest counts and options. Each line was read rightly, or skipped and counted.
- Files: a damaged totals.json, an earlier version's, a feed that's cut short or edited, links, the program's output as its feed, two monitors, and a folder that's moved or deleted.
- Ways out: q, Ctrl-C, TERM, HUP, INT, QUIT, a closed terminal and a kill.
- 600,000 lines in nine shapes, such as all rejected, one endless run, and a route for each trip. Each loaded in about 7 seconds or less.

### For the owner to decide
These follow the rules as written, or could be meant, but could hurt. The worst is first. Each stop is its name, on and off.

1. **A bus whose counters all die is never flagged, and lowers its route's loads.** Bus 1 makes ten runs on route 7, each taking 55 from A to B. Bus 2 makes ten that count 0 at every door. Bus 2 has no mark and ten corrected runs, and A's mean load is 27.5, not 55.0. Nor is a one-door bus marked that goes from 55 riders a run to ten runs of none. Should a string of such runs be flagged?
2. **Lines that are sent twice are counted twice, with no warning.** Two runs of 55 and 30 riders, appended a second time, give 170 riders and 2 crowded trips, not 85 and 1. Do the counters ever resend?
3. **Linked trips with the same name are one trip.** Bus 1 makes `Loop`: A 55 0; B 0 50, with no `yes`, and then `Loop`: A 50 0; B 0 55. That's 1 crowded trip, not 2, and routes.csv has four stops. It matters for a circular route whose trips' names have no times.
4. **An edit of the same length isn't noticed until the next start.** While the program ran, an earlier run's `55` was changed to `45` and a run of 10 was added. It gave no warning and saved 65 riders, not 55. The next start refused the folder, and a new one has none of its exclusions.
5. **Quitting early writes files that look complete.** Quitting a second into a replay of the example morning saves 0 riders of its 974, prints nothing, and exits with 0. The same goes for a last line with no line break, whose run is left out. Should the way out say that part of the feed is unread?
6. **After a kill, the files can disagree.** Save runs of 55 and 30 riders, start again with `--crowded 30`, and kill it. totals.json has 2 crowded trips, and routes.csv still has 1. Nothing in routes.csv says which load it went by.
7. **A door is blamed by the people it misses, which isn't what NOTES.md says.** With 100 boardings a run, a sound bus counts exits of `20 80`, and another counts `10 65`. The screen blames door 2, which is 15 people short. NOTES.md goes by a door's "share of that side", and only door 1's has fallen, from 20% to 13%. Either is a fair guess, but the two should agree.

### Smaller things
- At 80 by 24, the `Crowded:` line loses its end. On the example morning, bus 205's second run has `Tow…all to Orchard (…`, without its peak. A third stretch isn't listed at all, even if the chart has scrolled past it.
- Routes that differ only in the middle look the same in the list, as `Route 7 northbound` and `Route 8 northbound` are both `Route…bound`.
- With 600,000 lines, a few presses of Tab took over 0.2 seconds. It was 4 of 40, up to 0.36 s, with two-stop trips nearly all on one route, and 1 of 40 with every run rejected. On an ordinary day the slowest took 0.03 s.
- With every run of that day rejected, totals.json is 172 MB, and each save writes all of it. Memory peaked at about 600 MB.

## 2027-01-08, at e9cfa72
**One bug found.** This looked where the review above didn't, again with the built program on a terminal:
- The screen's figures, against a separate model, after each of 120 random keys and additions to the feed, on 200 feeds. The lists, the counts under the chart, the stops' rows, the chosen route and stop, and where Enter goes all agreed.
- Keys typed in a burst, pasted text, the mouse, no color, and scrolled lists that change order. `x` always took the chosen bus.
- Folders saved by three earlier versions, each built from this history. All kept their exclusions and limit.
- Writes that fail part way, a feed that goes and comes back, a stopped process, a closed shell, and a terminal that takes no output.
- 4.2 million lines, which loaded in 21 seconds and 750 MB, with Tab within 0.11 s. Also TERM at 8.4 million lines, a restart on a 162 MB totals.json, and a run of 179,000 calls whose load keeps dipping.
- The gaps that README.md and NOTES.md name.

### The bug
**If the terminal has stopped taking output, a signal ends the program without writing the CSV files.** That's the state of a frozen terminal or a hung remote login, after which someone kills the monitor or shuts the machine down.

Input:
1. Run `tmp/main examples/morning.csv tmp/out`, with a new folder. Press `w`, and then `x`, which excludes bus 101. Wait two seconds.
2. From another terminal, stop the first one's output. TTY is what `tty` prints in the first.

       python3 -c 'import os, sys, termios; termios.tcflow(os.open(sys.argv[1], os.O_RDWR), termios.TCOOFF)' TTY

3. Send the program TERM.

The right answer is 710 riders in all three files. README.md says that "`w` and every way out write two files beside totals.json", and rules 11 and 12 in NOTES.md say that they add up to the fleet's riders, with nothing of an excluded vehicle. If they can't be written, the exit code should be 1, "even after a signal".

The program ended by TERM after 10 seconds, with the status that it has when all is saved. totals.json had 710 riders and bus 101 excluded, but **routes.csv and calls.csv both still had 974, with bus 101's in them**. That happened three times of three. HUP and INT also left the old files, and so did TERM when output resumed 7 seconds after it.

It needs no `tcflow`. With `--replay` on a terminal that nobody read for 45 seconds, TERM left 974 riders in totals.json, and no CSV files at all.

No counts are lost, since starting again and quitting mends the files. They were also right when the stalled terminal was closed, or resumed 2 seconds after the signal.

### For the owner to decide
These follow the rules as written, but could hurt. The worst is first, and the first four change the crowded trips that you report. Each stop is its name, on and off.

1. **One missed count in a long linked run makes later trips crowded.** Bus 1 makes ten linked trips of A 30 0; B 0 30, but the first one's exits count 0. That's only 5.3% of the run, so it's corrected, and the loads on leaving A become 30, 60, 57, 53, 50 and so on. There are 4 crowded trips, though the bus never held over 30. With a `yes` after each trip, the first is rejected and there are none. Should the limit also apply to each trip?
2. **A skipped line's run still counts as corrected.** Take A 45 0; B 0 10; C 10 0; D 0 45, with B's line unreadable. C's load is 55, not 45, so there's 1 crowded trip. The screen and totals.json count the skipped line, but don't say which run it spoiled. And if a `yes` is mistyped as `y`, two sound runs of 30 become one rejected run, with no riders. Should such runs be marked?
3. **Crowded trips that are left out leave no sign in routes.csv.** Bus 1 makes three runs of A 90 0; B 0 70, all rejected, and bus 2 takes 20 on the same route. There are 0 crowded trips, and routes.csv has one trip with a peak of 20. And ten trips of 55 by a bus that never says `yes` give 0 riders, with no warning, and nothing in any file about an unfinished run. Should the files say how much is left out?
4. **A door that overcounts adds crowded trips.** Three runs of 44 riders, counted as 52 on and 44 off, give 156 riders and 3 crowded trips, not 132 and none. README.md names this limit, but it was accepted before crowded trips were saved.
5. **A short trip on a loop has its last stop counted as the route's first.** Bus 1 makes `L`: A 60 0; B 0 0; C 0 0; A 0 60. Bus 2 makes `L`: B 20 0; C 0 0; A 0 20. The first stop has 20 exits and a mean load of 30.0, though the only bus to set out from it had 60.
6. **One rider on another bus is enough to blame a door.** Bus 1 makes three runs of `30 10` on; `10 0` off, and bus 2 makes one of `1 0` on; `1 0` off. The screen says "Door 1 likely misses exits", though it's door 2 that counts none. Should a bus need more riders before others are compared with it?

### Smaller things
- With ids of 12 columns and a list that scrolls, one load of 65,535 turns every bus's `d2` and `ex` into `…`.
- A door that's never used hides a real fault. With three runs of `0 30 10` on; `0 10 5` off, the panel names only door 1, and not the missed exits that get each run rejected.
