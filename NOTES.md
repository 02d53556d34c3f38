# Notes

## Open questions about the spec
- **Which servers?** The spec names none, and no format. The command asks each for one JSON page a
  year. A provider with another format needs its records converted, or a change to one module.
- **What is a "bad year"?** It's taken as P90: the duration that nine in ten finished replays kept
  within. "Typical" is P50. The report also lists each season, for a reader who means the worst one.
- **What is the sea doing between two readings?** A reading is taken to hold until the next is due.
  Nothing is interpolated, so a peak of the tide that falls between two readings isn't seen. That
  can make a quote too low: the demo's bad year is 11 vessel days with a current every minute, and 9
  with one an hour. The cautious choice is to take the worse of the readings on either side.
- **Should a short gap stop a replay?** Any gap does, so scattered gaps leave mostly the quick
  replays. With hourly waves, losing one reading in a hundred takes the demo's bad year from 13
  vessel days to 7 or 8, and the report only warns that it may be too low. Short gaps could be
  bridged, or the figures withheld when many replays are cut off.
- **What should a marker for missing data do?** A value over 30 m or 15 m/s is more than any sea has
  reached, so its page is refused, as it is for a negative one. It could count as missing instead,
  but then so would most of a record that's in centimetres.

## Rules that must always hold
1. A task that can't pause starts only when its entire window is within limits.
2. Tasks are done in order, and only in minutes when both the waves and the current are within the
   task's limits. The vessel never waits longer than it has to.
3. Working and waiting minutes add up exactly to each replay's duration.
4. Missing data is never taken for good or bad weather. A replay that runs into it, or into the end
   of the record, is reported separately and stays out of the typical and bad-year durations.
5. Every date of the season is replayed exactly once.
6. A server that fails or sends nonsense stops the run. It never turns into a report.

## Other rules
- A replay starts at 00:00 UTC, and work goes on round the clock. Pausing and resuming take no time.
- A level that equals a limit is within it.
- A wait is charged to the task that's next or under way. That includes calm minutes that are too
  few for a task that can't pause.
- A replay stops at the first minute that either record lacks, however short the gap, and even if
  the other record shows that it would have been waiting. One that starts in a gap, or before the
  record begins, has run into missing data after 0 minutes.
- The record ends with the last minute that both servers measured. Nulls after that count as the
  end of the record, even a whole year of them.
- The season limits only the starting dates. A replay may run past its last day, but nothing is
  fetched beyond `--years`.
- A season that runs over the new year takes all of its dates in those years, so its first and last
  winters are partial.
- Tasks are ranked by their waiting in finished replays, and ties keep the job's order.
- Mean waits and shares are rounded to the nearest minute and percent, with halves going up, so the
  shares may not add up to 100.
- If replays tie for worst, the report names the earliest date.
- The report warns if any unfinished replay had already lasted as long as the bad year.
- Each page is tried up to four times, for two minutes each, and may be up to 135 MB, which is 256
  bytes for each minute of a year. Redirects aren't followed. A page that's cut short is tried
  again, unless it came with neither a length nor chunks.
- `--csv` replaces its file, unless that's the job file. It may also name a pipe. It refuses a
  descriptor such as /dev/fd/3 whose file isn't empty.
