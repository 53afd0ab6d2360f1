# Bus Load Live Profile

A terminal monitor that turns imperfect door counts into passenger loads. It draws a provisional load at each stop, corrects the run once the bus is empty, and highlights crowded stretches and doors that keep missing people.

    stet build
    tmp/main --replay examples/morning.csv tmp/morning

That plays a made-up morning, and keeps its totals in tmp/morning/totals.json. Bus 101 gets crowded, 102 has a bad rear door, 205 makes linked trips, and 206 has a run rejected. The next start carries on where you left off, so name another folder to watch it again.

Without `--replay`, it reads the whole feed and then follows it as it grows. `--crowded N` sets the crowded load (50). `--max-correction PERCENT` sets how much of a run's counts may change before it's rejected (10).

| Key | What it does |
|-|-|
| ↑ ↓ | Choose a vehicle |
| ← → | Choose a stop |
| [ ] | Show the previous or next run: ✓ corrected, ✗ rejected, ○ under way |
| f | Follow the vehicle's latest stop again |
| r | Switch between corrected and raw counts |
| x | Exclude the vehicle from the saved totals, or include it again |
| Space | Pause or resume the feed |
| q | Quit |

Bars are cyan while provisional, green once corrected, magenta if rejected, and red where crowded. Counts that were changed are underlined, and `!` marks a stop where more got off than were counted aboard.

## The feed
It's a CSV file, with a line for each call at a stop. The header is optional.

    vehicle,trip,stop,on,off,empty
    101,7 out,Depot,19 2,0 0,
    101,7 out,Quay,0 0,3 12,
    101,7 back,Quay,5 0,0 0,
    101,7 back,Depot,0 0,1 8,yes

`on` and `off` have a count for each door, front first. `empty` is `yes` if the bus is known to be empty after that stop, which ends its *run*. Trips with no `yes` between them are linked into one run. This one counted 26 on and 24 off, and is corrected to 25 riders.

## The correction
Boardings and exits are scaled to one total, each count in proportion to its size. If the load still dips below zero, the run is split at its lowest point, and each part is corrected in the same way.

totals.json has the riders and runs of the fleet and of each included vehicle, the excluded vehicles, and the raw door counts of every rejected run.

## What's proved, and what's tested
Proved:
- Over a corrected run, boardings equal exits, and the load on leaving a stop is never below zero.
- Counts that already add up are accepted unchanged.
- A run is rejected exactly when its correction is over the limit, and finishing a run never alters its raw counts.
- The riders in the totals are just the corrected boardings of the vehicles that aren't excluded. Splitting a run into linked trips neither adds nor loses a boarding.
- Excluding a vehicle changes none of its runs, and no other vehicle.

Counts and loads, provisional ones included, have a type that holds only whole numbers from zero up. That range, and overflow, are checked at run time.

Only tested: that the correction is proportional and no larger than it has to be; reading the feed, adding up a stop's doors and putting each line in the right run; finding crowded stretches and biased doors; the screen; and writing totals.json and carrying on from it.
