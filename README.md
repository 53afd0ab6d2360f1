# Bus Load Live Profile

A terminal monitor that turns imperfect door counts into passenger loads. It draws a provisional load at each stop, corrects the run once the bus is empty, and highlights crowded stretches, doors that keep missing people or count nobody, and buses that have gone silent. It also adds the trips up by route and stop, on the screen and for a spreadsheet.

    stet build
    tmp/main --replay examples/morning.csv tmp/morning

That plays a made-up morning, and keeps its totals in tmp/morning/totals.json. Bus 101 gets crowded, 102 has a bad rear door, 205 makes linked trips, and 206 has a run rejected. The next start carries on where you left off, so name another folder to watch it again.

Without `--replay`, it reads the whole feed and then follows it as it grows. `--crowded N` sets the crowded load. `--max-correction PERCENT` sets how much of a run's counts may change before it's rejected. A change of one or two people in all is always allowed, unless that limit is 0. Both are saved, so a start without an option uses its value in the folder's totals.json. If there's none yet, the crowded load is 50 and the limit is 10.

| Key | In the bus view | In the route view |
|-|-|-|
| Tab | Show the routes | Show the buses |
| ↑ ↓ | Choose a vehicle | Choose a route |
| ← → | Choose a stop | The same |
| Enter | | Show the bus at the call that had the stop's peak |
| [ ] | Show the previous or next run: ✓ corrected, ✗ rejected, ○ under way | |
| f | Follow the vehicle's latest stop again | |
| r | Switch between corrected and raw counts | |
| x | Exclude the vehicle from the saved totals, or include it again | |
| w | Write totals.json, routes.csv and calls.csv | The same |
| Space | Pause or resume the feed | The same |
| q | Quit, which also writes them | The same |

Bars are cyan while provisional, green once corrected, magenta if rejected, and red where crowded. Counts that were changed are underlined, and `!` marks a stop where more got off than were counted aboard. If a run's crowded stretches don't fit on their line, ← and → go through them.

A bus is `silent` if its last three finished runs counted nobody. Those runs lower its route's mean loads until you exclude it.

TERM, HUP and INT write the files as q does, even if the terminal is frozen. If some of the feed is unread on the way out, the program says at which line the totals stop.

## The feed
It's a CSV file, with a line for each call at a stop. The header is optional.

    vehicle,trip,stop,on,off,empty
    101,7 out,Depot,19 2,0 0,
    101,7 out,Quay,0 0,3 12,
    101,7 back,Quay,5 0,0 0,
    101,7 back,Depot,0 0,1 8,yes

`on` and `off` have a count for each door, front first. `empty` is `yes` if the bus is known to be empty after that stop, which ends its *run*. Trips with no `yes` between them are linked into one run. This one counted 26 on and 24 off, and is corrected to 26 riders.

## The correction
Exits at stops before the run's first counted boarding are dropped, and so are boardings at stops after its last counted exit. No other count is ever lowered. The smaller side is brought up to the larger, each count in proportion to its size. If the scaled load still dips below zero, the run is split at its lowest point, and each part is corrected in the same way. Only then are the counts rounded to whole people.

totals.json has the riders, crowded trips and runs of the fleet and of each included vehicle, the excluded vehicles, the limit, the crowded load, and the raw door counts of every rejected run.

Its `crowded_trips` are the corrected trips that left at least one stop with the crowded load or more. Each counts once, however many of its stops were crowded. Linked trips are judged apart, each by the loads on leaving its own stops, which include those who stayed aboard.

## Routes
A trip's route is its name without a closing time, so `7 out 06:00` is on `7 out`. Only the included vehicles' finished runs count, and a rejected run adds only to its routes' rejected trips. A route's riders are its corrected boardings. Those who stayed aboard from a linked trip are in its loads, and are summed apart.

Each stop has the trips that called, their boardings and exits, their mean and peak load on leaving, and how many left it crowded. If any did, the bar of its mean load is red, and the route has a `!` in the list.

The trips with the most calls are taken first, and set the order of the stops. A loop may list a name more than once. Of the listed stops with a call's name that its trip hasn't used, the call takes the first after the one that the trip last took, or else the first of them all. If there are none, it's a new stop. Once the trip's other calls have theirs, that goes just before the trip's next stop that's listed, or else at the end.

`w` and every way out write two files beside totals.json. routes.csv has a row for each stop of each route, in the screen's order:

    route,order,stop,trips,on,off,mean_load,peak_load,crowded_trips
    7 out,6,Station,4,37,37,57.0,67,3

Here `crowded_trips` is how many trips left that stop crowded. One trip may be in several rows, so take the total from totals.json.

calls.csv has a row for each call of an included vehicle's finished runs:

    vehicle,run,trip,stop,status,raw_on,raw_off,on,off,load
    1,1,7 out 06:00,B,corrected,20,21,20,25,25
    1,2,5 07:00,A,rejected,30,0,,,

## Limits
- Counters are taken never to overcount. A door that keeps adding boardings is reported as a door that misses exits.
- A door that's never used looks dead, and a bus that's really empty looks silent.
- A door that misses only some people, equally both ways, isn't found.
- A missed count or a skipped line can make later stops look crowded.
- Lines that are sent again count twice.
- A short trip's place on a loop is a guess.
- An unreadable `yes` line joins two runs, which are then judged as one.
- Loads are taken on leaving a stop, so more may get off there than arrived, if others get on.
- The feed's last line needs its line break. Until then it waits, with a warning.
- An edited feed needs a new folder, which has none of the old one's exclusions.
- Names go into the CSV files unaltered, so a spreadsheet may take one that starts with `=` for a formula.

## What's proved, and what's tested
The proofs cover the working out of the figures. What comes before and after that is only tested:
- reading the options, following and parsing the feed, taking each line once, and counting those that are skipped
- the keys, all that's drawn on the screen, and speed
- the text of the JSON and CSV files, reading totals.json back, when each file is written, that it's replaced whole, and that a failure shows on the screen and in the exit code
- signals, frozen terminals, and the warning that some of the feed is unread

| | Proved | Only tested |
|-|-|-|
| Runs | A line's stop is added once, to its own vehicle's current run, and nothing else changes. The run ends exactly when a line says that the bus is empty. A stop's count is the sum of its doors'. | |
| Correction | Boardings equal exits, and the load on leaving a stop is never below zero. The change is the smallest possible, so counts that already add up are left alone. No boarding or exit is put at a stop where none was counted. Exits before the first boarding and boardings after the last exit are dropped, and no other count is lowered. The change is spread in proportion to the counts, to within one person, unless the corrected bus is empty before its last stop. | The spread if it is empty before then, or if counts were dropped. That the smaller side is brought up to the larger |
| Rejection | A finished run is rejected exactly when the smallest correction is over the limit, as a share of its raw boardings and exits together. A change of one or two people is allowed anyway, unless the limit is 0. Either way, its raw counts are kept. | |
| Options | A start uses the limit and the crowded load that it's given, or else the saved ones, or else 10 and 50. A save records both. | That the screen and routes.csv go by that crowded load |
| Loads | A corrected run's loads come from its corrected counts, and end at zero. Any other run's come from its raw counts. A linked trip starts with the load that the one before left, and counts only its own boardings. | |
| Crowding | The crowded stretches cover exactly the stops that the bus left with the crowded load or more, and each has the right peak. A corrected trip counts as one crowded trip if it left any of its own stops that way, and no other trip counts. Linked trips in a row with the same name count as one trip. | A route's `!`, and each stop's number of crowded trips |
| Doors | A vehicle is flagged exactly when it's silent, is biased or has a dead door, as NOTES.md defines them. A silent one is flagged as that, with the right number of runs. Otherwise, if any door is dead, the frontmost is named, with the right number of runs. The flags are never out of date. | For a biased vehicle, whether a door is named, which door and side, which buses it's compared with, and the numbers of runs. The tests use made-up counts, not real ones |
| Totals | The fleet's riders, crowded trips, and corrected and rejected runs are the sums of its included vehicles'. Riders are corrected boardings. The totals are never out of date. | |
| Routes | The routes' riders add up to the fleet's, and the boardings at a route's stops add up to its riders. Its riders, and those who stayed aboard, come only from included vehicles' corrected trips. The list of routes is never out of date while it's shown. No trip counts twice at one stop. A mean is rounded to the nearest tenth, with halves up. | Which route a trip is on, the order of routes and stops, which stop a call counts at, a route's numbers of trips and of those who stayed aboard, and the rest of each stop's figures. That the stops on the screen are the chosen route's, and are up to date |
| CSV files | Each file's `on` column adds up to the fleet's riders. A stop's `crowded_trips` is never more than its `trips`. calls.csv has as many rows as the included vehicles' finished runs have calls, and none for an excluded vehicle. The files are written only after the same totals count as saved, and that step fails unless both writes succeed. | All the other cells, and the order of the rows. That an excluded vehicle leaves no other trace in routes.csv |
| Exclusion | Excluding a vehicle, or including it again, changes none of its runs, and no other vehicle. If there's a totals.json, the program only starts with exactly the exclusions that it read there. | |
| Saving | A save lists each vehicle once, with its own totals or as excluded. It lists exactly the rejected runs, with their raw counts. It only reports success after a write has succeeded. | Handing totals to the save that runs every second, and acting on its report. Noticing that totals.json was removed or changed. That a restart counts nothing twice and loses nothing that was saved, even after a kill, a power cut or a failing disk. That a restart with no options or new lines changes nothing |

It isn't proved that the program never crashes. It checks as it runs that no count or load, even a provisional one, is negative or too large to hold, and it would stop if one were.
