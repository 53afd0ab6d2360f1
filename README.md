# Bus Load Live Profile

A terminal monitor that turns imperfect door counts into passenger loads. It draws a provisional load at each stop, corrects the run once the bus is empty, and highlights crowded stretches and doors that keep missing people or count nobody. It also adds the trips up by route and stop, on the screen and for a spreadsheet.

    stet build
    tmp/main --replay examples/morning.csv tmp/morning

That plays a made-up morning, and keeps its totals in tmp/morning/totals.json. Bus 101 gets crowded, 102 has a bad rear door, 205 makes linked trips, and 206 has a run rejected. The next start carries on where you left off, so name another folder to watch it again.

Without `--replay`, it reads the whole feed and then follows it as it grows. `--crowded N` sets the crowded load. `--max-correction PERCENT` sets how much of a run's counts may change before it's rejected. A change of one or two people in all is always allowed, unless that limit is 0. Both are saved, so a start without an option uses its value in the folder's totals.json. If there's none yet, the crowded load is 50 and the limit is 10.

| Key | In the bus view | In the route view |
|-|-|-|
| Tab | Show the routes | Show the buses |
| ↑ ↓ | Choose a vehicle | Choose a route |
| ← → | Choose a stop | The same |
| Enter | | Show the bus at the call that had the stop's peak |
| [ ] | Show the previous or next run: ✓ corrected, ✗ rejected, ○ under way | |
| f | Follow the vehicle's latest stop again | |
| r | Switch between corrected and raw counts | |
| x | Exclude the vehicle from the saved totals, or include it again | |
| w | Write totals.json, routes.csv and calls.csv | The same |
| Space | Pause or resume the feed | The same |
| q | Quit, which also writes them | The same |

Bars are cyan while provisional, green once corrected, magenta if rejected, and red where crowded. Counts that were changed are underlined, and `!` marks a stop where more got off than were counted aboard.

## The feed
It's a CSV file, with a line for each call at a stop. The header is optional.

    vehicle,trip,stop,on,off,empty
    101,7 out,Depot,19 2,0 0,
    101,7 out,Quay,0 0,3 12,
    101,7 back,Quay,5 0,0 0,
    101,7 back,Depot,0 0,1 8,yes

`on` and `off` have a count for each door, front first. `empty` is `yes` if the bus is known to be empty after that stop, which ends its *run*. Trips with no `yes` between them are linked into one run. This one counted 26 on and 24 off, and is corrected to 26 riders.

## The correction
Exits at stops before the run's first counted boarding are dropped, and so are boardings at stops after its last counted exit. No other count is ever lowered. The smaller side is brought up to the larger, each count in proportion to its size. If the scaled load still dips below zero, the run is split at its lowest point, and each part is corrected in the same way. Only then are the counts rounded to whole people.

totals.json has the riders, crowded trips and runs of the fleet and of each included vehicle, the excluded vehicles, the limit, the crowded load, and the raw door counts of every rejected run.

Its `crowded_trips` are the corrected trips that left at least one stop with the crowded load or more. Each counts once, however many of its stops were crowded. Linked trips are judged apart, each by the loads on leaving its own stops, which include those who stayed aboard.

## Routes
A trip's route is its name without a closing time, so `7 out 06:00` is on `7 out`. Only the included vehicles' finished runs count, and a rejected run adds only to its routes' rejected trips. A route's riders are its corrected boardings. Those who stayed aboard from a linked trip are in its loads, and are summed apart.

Each stop has the trips that called, their boardings and exits, their mean and peak load on leaving, and how many left it crowded. If any did, the bar of its mean load is red, and the route has a `!` in the list. A trip's second call at a name is another stop. The trip with the most calls sets the order, and another trip's new stop goes just before its next one that's listed, or else at the end.

`w` and every way out write two files beside totals.json. routes.csv has a row for each stop of each route, in the screen's order:

    route,order,stop,trips,on,off,mean_load,peak_load,crowded_trips
    7 out,6,Station,4,37,37,57.0,67,3

Here `crowded_trips` is how many trips left that stop crowded. One trip may be in several rows, so take the total from totals.json.

calls.csv has a row for each call of an included vehicle's finished runs:

    vehicle,run,trip,stop,status,raw_on,raw_off,on,off,load
    1,1,7 out 06:00,B,corrected,20,21,20,25,25
    1,2,5 07:00,A,rejected,30,0,,,

## Limits
- Counters are taken never to overcount. A door that keeps adding boardings is reported as a door that misses exits.
- A door that's never used looks dead.
- A door that misses only some people, equally both ways, isn't found.
- An unreadable `yes` line joins two runs, which are then judged as one.
- Loads are taken on leaving a stop, so more may get off there than arrived, if others get on.
- The feed's last line needs its line break. Until then it waits, with a warning.
- An edited feed needs a new folder, which has none of the old one's exclusions.
- Names go into the CSV files unaltered, so a spreadsheet may take one that starts with `=` for a formula.

## What's proved, and what's tested
The proofs start from a line that has been parsed. They stop at the profiles and routes that are handed to the screen, and the totals and rows that are handed to the JSON and CSV writers.

| | Proved | Only tested |
|-|-|-|
| Runs | Each line is added once, to its own vehicle's current run, which ends just if the line says that the bus is empty. Finished runs, other vehicles and exclusions stay as they were. A stop's count is the sum of its doors'. | Following the feed, parsing it, passing on each line once, and counting those that are skipped |
| Correction | Boardings equal exits, and the load on leaving a stop is never below zero. No other counts that add up are closer to the raw ones, so those that already add up are unchanged. No boarding or exit is put at a stop where none was counted. The two kinds of count named above are dropped, and no other is lowered. Unless the corrected bus is empty somewhere on the way, each count is within one person of its raw share of the new total. | That the new total is the larger side's, the spread in a run that's empty on the way or has counts dropped, and that a long run is quick to correct |
| Rejection | A finished run is rejected exactly when even the smallest correction is over the limit and, unless that is 0, over two people. Finishing a run never alters its raw counts. A start uses the limit that it's given, or else the saved one, or else 10. | Reading `--max-correction` from the command line |
| Profile | A corrected run's loads come from its corrected counts and end at zero, and any other run's come from its raw counts. A linked trip starts with the load that the one before left, and counts only its own boardings. | Drawing it, its colors and marks, and the keys |
| Crowding | The crowded stretches cover just the stops that the bus left with the crowded load or more, and each has the right peak. A start uses the crowded load that it's given, or else the saved one, or else 50, and a save records it. | Reading `--crowded` from the command line, and that the screen and routes.csv go by that load |
| Bias | A vehicle is flagged exactly when it is biased or has a dead door, by the rules in NOTES.md. If any door is dead, the frontmost is named, with the right number of runs. | Highlighting it. For a shortfall, whether a door is named, which door and side are blamed, and the numbers of runs. The tests use made-up counts, not real ones |
| Totals | The riders are the corrected boardings of the vehicles that aren't excluded, and the numbers of corrected and rejected runs are theirs too. So are the crowded trips: a corrected trip counts once if it left any of its own stops with a corrected load of the crowded load or more, and no other trip counts. The fleet's crowded trips are the sum of its included vehicles'. The totals and biases that the screen is given are never out of date. | Showing them |
| Routes | The routes' riders add up to the fleet's, and a route's stops' boardings add up to its riders. Its riders and those who stayed aboard come only from included vehicles' corrected trips. The list of routes is never out of date while it's shown. A mean is rounded to the nearest tenth, with halves up. | Which route a trip is on, the order of routes and stops, rejected trips, and each stop's figures, all against a slow model. Drawing them, the keys and their speed |
| CSV files | Each file's `on` column adds up to the fleet's riders. A stop's `crowded_trips` is never more than its `trips`. calls.csv has as many rows as the included vehicles' finished runs have calls, and none for an excluded vehicle. The files are only written once the same totals are taken to be saved, and that only succeeds if both writes do. | The number in `crowded_trips`, the other cells, their order and quoting, that an excluded vehicle leaves no other trace in routes.csv, that each file is replaced whole, and showing a failure |
| Exclusion | Switching the selected vehicle's exclusion changes none of its runs, and no other vehicle. A start only succeeds if totals.json is missing, or if it was read and its exclusions are back in force, with no other added. | The keys that select a vehicle and switch it |
| Saving | A save lists each vehicle once, with its own totals or as excluded, and just the rejected runs, each with its raw counts. A save only reports totals as saved once a write of them has succeeded. | The JSON and its file, passing totals to the task that saves them every second and its report back, noticing that the file was removed or changed, when it's saved, and that a restart counts nothing twice, loses nothing and, with no options or new lines, changes nothing, even after a kill, a power cut or a failing disk |

Counts and loads, provisional ones included, have a type that holds only whole numbers from zero up. That range, and overflow, are checked at run time. The proofs are about calls that return, and don't show that the program never stops at such a check.
