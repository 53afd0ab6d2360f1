# Notes

## Open questions
- **Should a door be flagged just for differing from those of other buses?** Now a vehicle is only flagged if its boardings and exits disagree. So a dead door that's used equally both ways goes unnoticed, and its riders are lost. Comparing buses would find it, but would also flag buses that are just used differently.
- **Should a door be named when there's no other bus to compare with?** Now it's a guess. If the rear door counts boardings but no exits, the front one is blamed. The alternative is to name only the side that falls short.
- **Can a counter count too many?** They're taken only to miss people. A door that keeps adding boardings is reported as some door missing exits.
- **Should an unreadable line that ends in `yes` still end its run?** Now it's skipped whole, so two runs are judged as one. Runs of 30 on, 10 off and of 10 on, 30 off then pass as 40 riders. Ending the run would mean trusting part of a damaged line.
- **May more people get off than arrived at a stop?** Loads are only taken on leaving, so a correction can have 11 get off a bus that arrived with 10, where 9 get on. If exits always come first, more runs would be corrected or rejected.
- **Should a last line with no line break count?** It may be half written, so it waits, with a warning. A recorded day that ends that way leaves its last run out of the totals.
- **Should the analyst be able to mend the feed?** Now an edit needs a new folder, which has no exclusions. One that keeps the length of the earlier lines isn't noticed until the next start. The alternative is to count again from the top and keep the exclusions, which would overwrite the totals if the wrong feed were named.
- **Should a correction ever lower a count?** The spec says that counters miss people, and also that the discrepancy is spread "across the counts". Boardings and exits both move here, in proportion to their size. If counters never count too many, raising only the short side would give higher, truer totals.
- **How much correction is too much?** More than 10% of a run's raw boardings and exits, unless `--max-correction` says otherwise. So one missed person rejects a run of five riders or fewer, while 100 on and 82 off passes.
- **What is crowded?** 50 aboard, unless `--crowded` says otherwise. It's the same for every vehicle.
- **What do real counters send?** The spec gives no format, so README.md defines one.

## Rules that must always hold
1. A bus is never shown with fewer than zero passengers.
2. Over a corrected run, as many people get off as got on, in whole numbers.
3. Counts that already add up are left alone.
4. A rider who stays aboard between linked trips is counted once.
5. A run that needs too much correction adds no riders to the totals, and its raw counts are kept.
6. An excluded vehicle adds nothing to the saved totals, and including it again loses nothing.
7. Stopping and starting again never counts a stop twice, or forgets a saved exclusion.

## Other rules
- A bus is taken to be empty before its first line. A run that's still under way adds nothing to the totals.
- A load is the number aboard on leaving a stop, so someone may get on and off at the same stop.
- A provisional load that would be negative starts again from zero.
- A correction never puts a boarding, or an exit, at a stop where none was counted.
- A vehicle is biased if its boardings, or its exits, fell short of the other by 5% or more in at least three, and at least two thirds, of its last ten finished runs that counted anyone. Rejected runs count.
- The door that's blamed is the one whose median share of that side, over those runs, is furthest below that on sound, included vehicles with as many doors. If there are none, it's a door that usually counts nobody, or else that side's busiest. This is an estimate, it names one door for a vehicle, and it doesn't affect the correction.
- An exclusion covers all of a vehicle's runs, past and future.
- The feed has no times. Each vehicle's lines are taken in order, and a repeated line is another stop.
- A line is read once it ends in a line break. One that can't be read, as with a count over 65,535, is skipped and reported. If it would have ended a run, that run goes on to the next `yes`.
- The feed has to be a plain file, not a pipe, and may only grow. If the last line read is no longer in its place, reading stops with a warning until it is.
- The program won't start if totals.json is damaged or was made from other counts (an edited feed too), or if another monitor is using the folder.
- Changes are saved every second and on the way out, and so is a totals.json that was removed or changed meanwhile. A failed save is shown and tried again, and if the last one fails, the exit code is 1.
- If the folder is moved while the program runs, the totals are still saved in it. If it's deleted, saves fail until the next start.
- The totals cover the lines read so far, so quitting before the feed's end saves part of it. The next start reads the rest.
- Options aren't remembered, so a start with another `--max-correction` judges every run again.
- If a run is too long for its numbers to fit, the chart shows only bars, and then scrolls.
- A name that's too long for its line loses its middle. Beside long ids, `door 2` is shortened to `d2`, and `excluded` to `ex`.
