# Bus Load Live Profile

A terminal monitor that turns imperfect door counts into passenger loads. It draws a provisional load at each stop, corrects the run once the bus is empty, and highlights crowded stretches and doors that keep missing people or count nobody.

    stet build
    tmp/main --replay examples/morning.csv tmp/morning

That plays a made-up morning, and keeps its totals in tmp/morning/totals.json. Bus 101 gets crowded, 102 has a bad rear door, 205 makes linked trips, and 206 has a run rejected. The next start carries on where you left off, so name another folder to watch it again.

Without `--replay`, it reads the whole feed and then follows it as it grows. `--crowded N` sets the crowded load (50). `--max-correction PERCENT` sets how much of a run's counts may change before it's rejected. A change of one or two people in all is always allowed, unless that limit is 0. The limit is saved, so a start without the option uses the one in the folder's totals.json, or 10 if there's none yet. `--crowded` isn't remembered.

| Key | What it does |
|-|-|
| ↑ ↓ | Choose a vehicle |
| ← → | Choose a stop |
| [ ] | Show the previous or next run: ✓ corrected, ✗ rejected, ○ under way |
| f | Follow the vehicle's latest stop again |
| r | Switch between corrected and raw counts |
| x | Exclude the vehicle from the saved totals, or include it again |
| Space | Pause or resume the feed |
| q | Quit |

Bars are cyan while provisional, green once corrected, magenta if rejected, and red where crowded. Counts that were changed are underlined, and `!` marks a stop where more got off than were counted aboard.

## The feed
It's a CSV file, with a line for each call at a stop. The header is optional.

    vehicle,trip,stop,on,off,empty
    101,7 out,Depot,19 2,0 0,
    101,7 out,Quay,0 0,3 12,
    101,7 back,Quay,5 0,0 0,
    101,7 back,Depot,0 0,1 8,yes

`on` and `off` have a count for each door, front first. `empty` is `yes` if the bus is known to be empty after that stop, which ends its *run*. Trips with no `yes` between them are linked into one run. This one counted 26 on and 24 off, and is corrected to 26 riders.

## The correction
Exits at stops before the run's first counted boarding are dropped, and so are boardings at stops after its last counted exit. No other count is ever lowered. The smaller side is brought up to the larger, each count in proportion to its size. If the scaled load still dips below zero, the run is split at its lowest point, and each part is corrected in the same way. Only then are the counts rounded to whole people.

totals.json has the riders and runs of the fleet and of each included vehicle, the excluded vehicles, the limit, and the raw door counts of every rejected run.

## Limits
- Counters are taken never to overcount. A door that keeps adding boardings is reported as a door that misses exits.
- A door that's never used looks dead.
- A door that misses only some people, equally both ways, isn't found.
- An unreadable `yes` line joins two runs, which are then judged as one.
- Loads are taken on leaving a stop, so more may get off there than arrived, if others get on.
- The feed's last line needs its line break. Until then it waits, with a warning.
- An edited feed needs a new folder, which has none of the old one's exclusions.

## What's proved, and what's tested
The proofs start from a line that has been parsed. They stop at the profile that's handed to the screen, and the totals that are handed to the JSON writer.

| | Proved | Only tested |
|-|-|-|
| Runs | Each line is added once, to its own vehicle's current run, which ends just if the line says that the bus is empty. Finished runs, other vehicles and exclusions stay as they were. A stop's count is the sum of its doors'. | Following the feed, parsing it, passing on each line once, and counting those that are skipped |
| Correction | Boardings equal exits, and the load on leaving a stop is never below zero. No other counts that add up are closer to the raw ones, so those that already add up are unchanged. No boarding or exit is put at a stop where none was counted. The two kinds of count named above are dropped, and no other is lowered. Unless the corrected bus is empty somewhere on the way, each count is within one person of its raw share of the new total. | That the new total is the larger side's, the spread in a run that's empty on the way or has counts dropped, and that a long run is quick to correct |
| Rejection | A finished run is rejected exactly when even the smallest correction is over the limit and, unless that is 0, over two people. Finishing a run never alters its raw counts. A start uses the limit that it's given, or else the saved one, or else 10. | Reading `--max-correction` from the command line |
| Profile | A corrected run's loads come from its corrected counts and end at zero, and any other run's come from its raw counts. A linked trip starts with the load that the one before left, and counts only its own boardings. | Drawing it, its colors and marks, and the keys |
| Crowding | The crowded stretches cover just the stops that the bus left with the crowded load or more, and each has the right peak. | That this load is the one given by `--crowded` |
| Bias | A vehicle is flagged exactly when it is biased or has a dead door, by the rules in NOTES.md. If any door is dead, the frontmost is named, with the right number of runs. | Highlighting it. For a shortfall, whether a door is named, which door and side are blamed, and the numbers of runs. The tests use made-up counts, not real ones |
| Totals | The riders are the corrected boardings of the vehicles that aren't excluded, and the numbers of corrected and rejected runs are theirs too. The totals and biases that the screen is given are never out of date. | Showing them |
| Exclusion | Switching the selected vehicle's exclusion changes none of its runs, and no other vehicle. A start only succeeds if totals.json is missing, or if it was read and its exclusions are back in force, with no other added. | The keys that select a vehicle and switch it |
| Saving | A save lists each vehicle once, with its own totals or as excluded, and just the rejected runs, each with its raw counts. Totals are only taken to be saved once a write of them has succeeded. | The JSON and its file, noticing that the file was removed or changed, when it's saved, and that a restart counts nothing twice, loses nothing and, with no options or new lines, changes nothing, even after a kill, a power cut or a failing disk |

Counts and loads, provisional ones included, have a type that holds only whole numbers from zero up. That range, and overflow, are checked at run time. The proofs are about calls that return, and don't show that the program never stops at such a check.
