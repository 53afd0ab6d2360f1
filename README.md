# Bus Load Live Profile

This program tells you how many people rode your buses, and how many trips were
crowded. It works from the counters on the buses' doors. Those miss people, so
their raw counts can leave a bus with fewer than zero passengers. The program
corrects the counts each time that a bus is known to be empty, and adds them up
for you to report.

It runs in a terminal. While the counts arrive, it draws each bus's load, and
highlights crowded stretches and faulty counters.

## The words that it uses

- A *call* is one visit of a bus to a stop. The *feed* is the file of door
  counts, which has a line for each call.
- A *trip* is one journey of one bus, such as `7 out 06:00`. It's the calls in a
  row that have that name in the feed.
- A trip's *route* is its name without a closing time. So `7 out 06:00` and
  `7 out 06:30` are both on the route `7 out`.
- A *run* is all that a bus does from one time that it's known to be empty until
  the next. That may be one trip, or several *linked* trips, with people staying
  aboard from one to the next. Counts are corrected a run at a time, and a run
  that would need too much correction is *rejected*.
- The *load* is how many people are aboard as the bus leaves a stop. It's
  *crowded* if that's 50 or more, unless you choose another number.
- *Riders* are the boardings of the corrected runs. Someone who stays aboard for
  a linked trip is one rider.

## From a day's feed to your report

Build the program, and give it a feed and a folder for its results. This feed is
a made-up morning of four buses.

    stet build
    tmp/main examples/morning.csv tmp/report

In a moment, the screen's top line shows that all 149 lines have been read:

    Riders: 974  Runs: 11 corrected, 1 rejected                   line 149

Press `q` to write the results and quit. The figures to report are at the top of
totals.json:

    head -n 7 tmp/report/totals.json

That prints 974 riders and 6 crowded trips:

    {
      "totals": {
        "riders": 974,
        "crowded_trips": 6,
        "corrected_runs": 11,
        "rejected_runs": 1
      },

The folder also has routes.csv and calls.csv, for a spreadsheet.

For your own day, name your feed and a new folder. The program reads the whole
feed, and then follows it as it grows. If you quit while some of it is unread,
the program says at which line the totals stop. The next start on that folder
carries on where you left off.

Before you report, look for warnings in the list of buses. In the example, bus
102 has a bad rear door. To leave a bus out of the totals, choose it and press
`x`.

### Options

- `--crowded N` sets the crowded load. At 60, the example has 4 crowded trips.
- `--max-correction PERCENT` sets how much of a run's counts may change before
  it's rejected. A change of one or two people in all is always allowed, unless
  that limit is 0.
- `--replay` reads the feed slowly, so that you can watch a recorded day.

The first two are saved, so a start without one uses its value in the folder's
totals.json. If there's none there, the crowded load is 50 and the limit is 10.

To watch the example morning, replay it into a new folder. Bus 101 gets crowded,
205 makes linked trips, and 206 has a run rejected.

    tmp/main --replay examples/morning.csv tmp/replay

## The screen

There's a view of the buses, and a view of the routes.

| Key   | In the bus view                   | In the route view             |
|-------|-----------------------------------|-------------------------------|
| Tab   | Show the routes                   | Show the buses                |
| ↑ ↓   | Choose a bus                      | Choose a route                |
| ← →   | Choose a stop                     | The same                      |
| Enter |                                   | Show the call with the peak   |
| [ ]   | Show the previous or next run     |                               |
| f     | Follow the bus's latest stop      |                               |
| r     | Show raw or corrected counts      |                               |
| x     | Exclude the bus, or include it    |                               |
| w     | Write the three files             | The same                      |
| Space | Pause or resume the feed          | The same                      |
| q     | Write the three files, and quit   | The same                      |

Ctrl-C writes the files as `q` does. So do the signals TERM, HUP, INT and QUIT,
even if the terminal is frozen.

In the bus view, a run is marked ✓ if it's corrected, ✗ if it's rejected, and ○
while it's under way. Its bars are cyan while they're provisional, green once
corrected, magenta if rejected, and red where crowded. Counts that were changed
are underlined, and `!` marks a stop where more got off than were counted
aboard. If a run's crowded stretches don't fit on their line, ← and → go through
them.

The list of buses names a door that keeps missing people, or counts nobody. It
says `silent` if a bus's last three finished runs counted nobody. Those runs
lower its route's mean loads until you exclude it.

In the route view, each stop has the trips that called, their boardings and
exits, their mean and peak load, and how many left it crowded. If any did, the
bar of its mean load is red, and the route has a `!` in the list. Enter opens
the bus view at the call that had the chosen stop's peak.

## The feed

The feed is a CSV file, and its header is optional.

    vehicle,trip,stop,on,off,empty
    101,7 out,Depot,19 2,0 0,
    101,7 out,Quay,0 0,3 12,
    101,7 back,Quay,5 0,0 0,
    101,7 back,Depot,0 0,1 8,yes

`on` and `off` have a count for each door, front first. `empty` is `yes` if the
bus is known to be empty after that stop, which ends its run. So these two trips
are linked into one run. It counted 26 on and 24 off, and is corrected to 26
riders.

## The correction

Exits at stops before the run's first counted boarding are dropped, and so are
boardings at stops after its last counted exit. No other count is ever lowered.
The smaller side is brought up to the larger, each count in proportion to its
size. If the scaled load still dips below zero, the run is split at its lowest
point, and each part is corrected in the same way. Only then are the counts
rounded to whole people.

## The three files

A run that's still under way adds nothing to any of them.

### totals.json

This has the riders, crowded trips and runs of the fleet and of each included
vehicle. It also has the excluded vehicles, the limit, the `crowded_load`, and
the raw door counts of every rejected run.

Its `crowded_trips` are the corrected trips that left at least one stop with the
crowded load or more. Each counts once, however many of its stops were crowded.
Linked trips are judged apart, each by the loads on leaving its own stops, which
include those who stayed aboard.

### routes.csv

This has a row for each stop of each route, in the screen's order:

    route,order,stop,trips,on,off,mean_load,peak_load,crowded_trips
    7 out,6,Station,4,37,37,57.0,67,3

Here `crowded_trips` is how many trips left that stop crowded. One trip may be
in several rows, so take the total from totals.json.

Only the included vehicles' finished runs count, here and in the route view. A
rejected run adds only to its routes' rejected trips. A route's riders are its
corrected boardings. Those who stayed aboard from a linked trip are in its
loads, and the screen sums them apart.

The trips with the most calls are taken first, and set the order of the stops. A
loop may list a name more than once. Of the listed stops with a call's name that
its trip hasn't used, the call takes the first after the one that the trip last
took, or else the first of them all. If there are none, it's a new stop. Once
the trip's other calls have theirs, that goes just before the trip's next stop
that's listed, or else at the end.

### calls.csv

This has a row for each call of an included vehicle's finished runs. These two
are from another feed:

    vehicle,run,trip,stop,status,raw_on,raw_off,on,off,load
    1,1,7 out 06:00,B,corrected,20,21,20,25,25
    1,2,5 07:00,A,rejected,30,0,,,

## Limits

- Counters are taken never to overcount. A door that keeps adding boardings is
  reported as a door that misses exits.
- A door that's never used looks dead, and a bus that's really empty looks
  silent.
- A door that misses only some people, equally both ways, isn't found.
- A missed count or a skipped line can make later stops look crowded.
- Lines that are sent again count twice.
- A short trip's place on a loop is a guess.
- A bus that never says `yes` adds no riders or calls to the files.
- An unreadable `yes` line joins two runs, which are then judged as one.
- Someone may get on and off at the same stop, so more may get off there than
  arrived.
- The feed's last line needs its line break. Until then it waits, with a
  warning.
- An edited feed needs a new folder, which has none of the old one's exclusions.
  An edit that keeps the feed's length may go unnoticed until the next start.
- Names go into the CSV files unaltered, so that they can be matched against
  other tables. A spreadsheet may take one that starts with `=`, `+`, `-` or `@`
  for a formula.

## What's proved, and what's only tested

What's *proved* has been shown by the compiler to hold for every input, and
what's *tested* has been tried on examples. `stet prove --thorough` checks the
proofs, and `stet test --thorough --scripts` runs the tests.

The proofs cover the working out of the figures. What comes before and after
that is only tested:

- Reading the options, following and parsing the feed, taking each line once,
  and counting those that are skipped.
- The keys, all that's drawn on the screen, and speed.
- The text of the JSON and CSV files, reading totals.json back, when each file
  is written, that it's replaced whole, and that a failure shows on the screen
  and in the exit code.
- Signals, frozen terminals, and the warning that some of the feed is unread.

It isn't proved that the program never crashes. It checks as it runs that no
count or load, even a provisional one, is negative or too large to hold, and it
would stop if one were.

### Runs

**Proved:** A line's call is added once, to its own vehicle's current run, and
nothing else changes. The run ends exactly when a line says that the bus is
empty. A call's count is the sum of its doors'.

### Correction

**Proved:** Boardings equal exits, and the load on leaving a stop is never below
zero. The change is the smallest possible, so counts that already add up are
left alone. No boarding or exit is put at a stop where none was counted. Exits
before the first boarding and boardings after the last exit are dropped, and no
other count is lowered. The change is spread in proportion to the counts, to
within one person, unless the corrected bus is empty before its last stop.

**Only tested:** The spread is only tested if the bus is empty before then, or
if counts were dropped. So is the rule that the smaller side is brought up to
the larger.

### Rejection

**Proved:** A finished run is rejected exactly when the smallest correction is
over the limit, as a share of its raw boardings and exits together. A change of
one or two people is allowed anyway, unless the limit is 0. Either way, its raw
counts are kept.

### Options

**Proved:** A start uses the limit and the crowded load that it's given, or else
the saved ones, or else 10 and 50. A save records both.

**Only tested:** The screen and routes.csv go by that crowded load.

### Loads

**Proved:** A corrected run's loads come from its corrected counts, and end at
zero. Any other run's come from its raw counts. A linked trip starts with the
load that the one before left, and counts only its own boardings.

### Crowding

**Proved:** The crowded stretches cover exactly the stops that the bus left with
the crowded load or more, and each has the right peak. A corrected trip counts
as one crowded trip if it left any of its own stops that way, and no other trip
counts. Linked trips in a row with the same name count as one trip.

**Only tested:** A route has its `!` when it should, and each stop has the right
number of crowded trips.

### Faulty counters

**Proved:** A vehicle is flagged exactly when it's silent, or is biased or has a
dead door as NOTES.md defines those. A silent one is flagged as that, with the
right number of runs. Otherwise, if any door is dead, the frontmost is named,
with the right number of runs. The flags are never out of date.

**Only tested:** For a biased vehicle, tests check whether a door is named,
which door and side, which buses it's compared with, and the numbers of runs.
They use made-up counts, not real ones.

### Totals

**Proved:** The fleet's riders, crowded trips, and corrected and rejected runs
are the sums of its included vehicles'. Riders are corrected boardings. The
totals are never out of date.

### Routes

**Proved:** The routes' riders add up to the fleet's, and the boardings at a
route's stops add up to its riders. Its riders, and those who stayed aboard,
come only from included vehicles' corrected trips. The list of routes is never
out of date while it's shown. No trip counts twice at one stop. A mean is
rounded to the nearest tenth, with halves up.

**Only tested:** Tests check which route a trip is on, the order of routes and
stops, which stop a call counts at, a route's numbers of trips and of those who
stayed aboard, and the rest of each stop's figures. They also check that the
stops on the screen are the chosen route's, and are up to date.

### The CSV files

**Proved:** Each file's `on` column adds up to the fleet's riders. A stop's
`crowded_trips` is never more than its `trips`. calls.csv has as many rows as
the included vehicles' finished runs have calls, and none for an excluded
vehicle. The files are written only after the same totals count as saved, and
that step fails unless both writes succeed.

**Only tested:** Tests check all the other cells, the order of the rows, and
that an excluded vehicle leaves no other trace in routes.csv.

### Exclusion

**Proved:** Excluding a vehicle, or including it again, changes none of its
runs, and no other vehicle. If there's a totals.json, the program only starts
with exactly the exclusions that it read there.

### Saving

**Proved:** A save lists each vehicle once, with its own totals or as excluded.
It lists exactly the rejected runs, with their raw counts. It only reports
success after a write has succeeded.

**Only tested:** Totals are handed to the save that runs every second, and its
report is acted on. A totals.json that was removed or changed is noticed. A
restart counts nothing twice and loses nothing that was saved, even after a
kill, a power cut or a failing disk. A restart with no options or new lines
changes nothing.
