# Notes

## Open questions
- **Should a correction ever lower a count?** The spec says that counters miss people, and also that the discrepancy is spread "across the counts". Boardings and exits both move here, in proportion to their size. If counters never count too many, raising only the short side would give higher, truer totals.
- **How much correction is too much?** More than 10% of a run's raw boardings and exits, unless `--max-correction` says otherwise. So one missed person rejects a run of five riders or fewer.
- **What is crowded?** 50 aboard, unless `--crowded` says otherwise. It's the same for every vehicle.
- **What do real counters send?** The spec gives no format, so README.md defines one.

## Rules that must always hold
1. A bus is never shown with fewer than zero passengers.
2. Over a corrected run, as many people get off as got on, in whole numbers.
3. Counts that already add up are left alone.
4. A rider who stays aboard between linked trips is counted once.
5. A run that needs too much correction adds no riders to the totals, and its raw counts are kept.
6. An excluded vehicle adds nothing to the saved totals, and including it again loses nothing.
7. Stopping and starting again never counts a stop twice, or forgets a saved exclusion.
