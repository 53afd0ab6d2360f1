# Notes

## Rules that must always hold
1. A bus is never shown with fewer than zero passengers.
2. Over a corrected run, as many people get off as got on, in whole numbers.
3. Counts that already add up are left alone. A correction never lowers a count, apart from dropping exits at stops before the run's first counted boarding, and boardings at stops after its last counted exit.
4. A rider who stays aboard between linked trips is counted once.
5. A run that needs too much correction adds no riders to the totals, and its raw counts are kept.
6. An excluded vehicle adds nothing to the saved totals, to any route or to either CSV file. That covers all of its runs, past and future, and including it again loses nothing.
7. Stopping and starting again never counts a call twice, or forgets a saved exclusion. On the same feed and with no options, it never changes totals saved under these rules.
8. A silent vehicle, or one with a dead door, is always highlighted.
9. The routes' riders add up to exactly the fleet's riders, and so does the `on` column of routes.csv and of calls.csv. The fleet's crowded trips are exactly the sum of its included vehicles'.
10. No trip counts twice at one stop of a route, and a stop's `crowded_trips` is never more than its `trips`.
11. After TERM, HUP, INT or QUIT, the three files agree, unless a write failed. They're written however long that takes, and whether or not the terminal takes output. There are two exceptions, which the owner accepts:
    - While a start is still reading the feed up to the saved totals, a signal ends it at once and changes no file, so files that an earlier kill left disagreeing stay so.
    - A second INT, 0.2 seconds or more after the first, acts as a kill if the program is still busy with a `w`.

## Other rules

### The feed
- The feed has no times, so each vehicle's lines are taken in order. A bus is taken to be empty before its first line.
- A line that can't be read, as with a count over 65,535, is skipped and reported.
- The feed has to be a plain file, not a pipe, and may only grow. If the last line read is no longer in its place, reading stops with a warning until it is.

### Loads and corrections
- A provisional load that would be negative starts again from zero.
- A run that counted only boardings, or only exits, has them all dropped. Dropped counts are part of a run's change, so a run of 2 on and none off is corrected to no riders.

### Faults
- A vehicle is *biased* if its boardings, or its exits, fell short of the other by 5% or more in at least three, and at least two thirds, of its last ten finished runs that counted anyone. Rejected runs count.
- Of those same ten runs, go back from the latest for as long as a door is there, on any of the run's lines, and counted nobody. If that's three runs or more, and the other doors' raw boardings and exits in them come to 100 or more, the door is *dead*. The frontmost dead door is named, in place of any other blame.
- A *silent* vehicle's panel gives the number of finished runs in a row that counted nobody, up to 10, in place of any word on its doors.
- The door that's blamed for a bias is the one that misses the most people, beside the *sound* vehicles, which are those that aren't silent or biased and have no dead door. This is an estimate, it names one door for a vehicle, and it doesn't affect the correction.
  - Each of the runs is scaled to the same number of riders, going by the larger of its boardings and exits. The door's median count on the short side is then the furthest below that on sound, included vehicles with as many doors.
  - A vehicle's number of doors is the median over those runs, or the larger of the middle two.
  - With no vehicle to compare with, only the side is named, and the list says `door ?`, unless the bus has just one door.
- An excluded vehicle is listed as `excluded`, and only its panel names a fault. If it's silent or a door is dead, that word has the color of a warning.

### Routes
- A trip's name loses only its last closing time, which needn't be a real time of day. So `R 6:00 99:99` is on `R 6:00`.
- A route's trips with the same number of calls are taken in the order of the fleet's list, and then of the feed.

### The screen
- If a run is too long for its numbers to fit, the chart shows only bars, and then scrolls.
- A name that's too long for its line loses its middle. Beside long ids, `door 2` is shortened to `d2`, `door ?` to `d?`, `silent` to `si`, and `excluded` to `ex`.
- If a run's crowded stretches don't all fit with whole names, one is shown, as `Crowded 2 of 2:`. It's the first with a crowded stop at or after the chosen stop, or else the last. Its peak is never cut off. A run's only stretch isn't numbered.
- The first route is chosen when the route view first has one to show. Choosing another route, or losing the chosen one, starts again at the first stop. But a route or a stop that disappears and comes back while the bus view is showing stays chosen.
- If `r` has chosen the raw counts, Enter opens the bus view on those.
- The bars of a route are scaled to its highest mean load.

### Starting
- The program won't start if totals.json is damaged or was made from other counts, or if another monitor is using the folder.
- Each start judges every run again, by today's rules and the limit and crowded load in force, even in a folder that an earlier version saved.

### Saving and the ways out
- Changes are saved every second, and so is a totals.json that was removed or changed meanwhile. A failure is shown and tried again. That save writes only totals.json, so the CSV files are as of the last `w` or way out.
- `w` and the ways out save totals.json first, and if that fails, the CSV files are left alone. If one of those fails, the other is still written. One that's also the feed is never replaced, which counts as a failure to write it.
- After `w`, the screen says up to which line the files are written, until an exclusion changes. A failure stays until the next `w`.
- If a file can't be written on the way out, the exit code is 1, even after a signal.
- After a signal, the terminal has 5 seconds to close the screen. Then the program ends without it, and prints nothing there.
- The totals cover the lines read so far, and the next start reads the rest. The warning that some of the feed is unread goes to standard error, only if totals.json was saved, and doesn't change the exit code. A feed that has gone is taken to be as it was last seen.
- If the folder is moved while the program runs, the totals are still saved in it. If it's deleted, saves fail until the next start.
- The CSV files are UTF-8 with no byte-order mark, and their lines end in LF.
