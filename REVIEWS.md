# Reviews

## 2027-01-08, at 37f1740
**No bug found.** All of this was tried on the built program, on a terminal:
- 300 random feeds, against a model written apart from the program. Each was cut at a random byte and finished after a restart, with exclusions, random keys, and screens from 1 by 1 up. The totals, the crowded trips and every cell of both CSV files agreed, and a further restart changed nothing.
- Odd text: byte-order marks, other line endings and encodings, quotes, wide and control characters, repeated headers, and the largest counts and options. Each line was read rightly, or skipped and counted.
- Files: a damaged totals.json, an earlier version's, a feed that's cut short or edited, links, the program's output as its feed, two monitors, and a folder that's moved or deleted.
- Ways out: q, Ctrl-C, TERM, HUP, INT, QUIT, a closed terminal and a kill.
- 600,000 lines in nine shapes, such as all rejected, one endless run, and a route for each trip. Each loaded in about 7 seconds or less.

### For the owner to decide
These follow the rules as written, or could be meant, but could hurt. The worst is first. Each stop is its name, on and off.

1. **A bus whose counters all die is never flagged, and lowers its route's loads.** Bus 1 makes ten runs on route 7, each taking 55 from A to B. Bus 2 makes ten that count 0 at every door. Bus 2 has no mark and ten corrected runs, and A's mean load is 27.5, not 55.0. Nor is a one-door bus marked that goes from 55 riders a run to ten runs of none. Should a string of such runs be flagged?
2. **Lines that are sent twice are counted twice, with no warning.** Two runs of 55 and 30 riders, appended a second time, give 170 riders and 2 crowded trips, not 85 and 1. Do the counters ever resend?
3. **Linked trips with the same name are one trip.** Bus 1 makes `Loop`: A 55 0; B 0 50, with no `yes`, and then `Loop`: A 50 0; B 0 55. That's 1 crowded trip, not 2, and routes.csv has four stops. It matters for a circular route whose trips' names have no times.
4. **An edit of the same length isn't noticed until the next start.** While the program ran, an earlier run's `55` was changed to `45` and a run of 10 was added. It gave no warning and saved 65 riders, not 55. The next start refused the folder, and a new one has none of its exclusions.
5. **Quitting early writes files that look complete.** Quitting a second into a replay of the example morning saves 0 riders of its 974, prints nothing, and exits with 0. The same goes for a last line with no line break, whose run is left out. Should the way out say that part of the feed is unread?
6. **After a kill, the files can disagree.** Save runs of 55 and 30 riders, start again with `--crowded 30`, and kill it. totals.json has 2 crowded trips, and routes.csv still has 1. Nothing in routes.csv says which load it went by.
7. **A door is blamed by the people it misses, which isn't what NOTES.md says.** With 100 boardings a run, a sound bus counts exits of `20 80`, and another counts `10 65`. The screen blames door 2, which is 15 people short. NOTES.md goes by a door's "share of that side", and only door 1's has fallen, from 20% to 13%. Either is a fair guess, but the two should agree.

### Smaller things
- At 80 by 24, the `Crowded:` line loses its end. On the example morning, bus 205's second run has `Tow…all to Orchard (…`, without its peak. A third stretch isn't listed at all, even if the chart has scrolled past it.
- Routes that differ only in the middle look the same in the list, as `Route 7 northbound` and `Route 8 northbound` are both `Route…bound`.
- With 600,000 lines, a few presses of Tab took over 0.2 seconds. It was 4 of 40, up to 0.36 s, with two-stop trips nearly all on one route, and 1 of 40 with every run rejected. On an ordinary day the slowest took 0.03 s.
- With every run of that day rejected, totals.json is 172 MB, and each save writes all of it. Memory peaked at about 600 MB.
