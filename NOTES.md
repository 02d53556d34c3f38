# Notes

## Open questions about the spec
- **Which servers?** The spec names none, and no format. The command asks each for one JSON page a
  year. A provider with another format needs its records converted, or a change to one module.
- **What is a "bad year"?** It's taken as P90: the duration that nine in ten finished replays kept
  within. "Typical" is P50. The report also lists each season, for a reader who means the worst one.
- **What is the sea doing between two readings?** A reading is taken to hold until the next is due.
  Nothing is interpolated, so a peak of the tide that falls between two readings isn't seen.

## Rules that must always hold
1. A task that can't pause starts only when its entire window is within limits.
2. Tasks are done in order, and only in minutes when both the waves and the current are within the
   task's limits. The vessel never waits longer than it has to.
3. Working and waiting minutes add up exactly to each replay's duration.
4. Missing data is never taken for good or bad weather. A replay that runs into it, or into the end
   of the record, is reported separately and stays out of the typical and bad-year durations.
5. Every date of the season is replayed exactly once.
6. A server that fails or sends nonsense stops the run. It never turns into a report.
