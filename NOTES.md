# Notes

## Open questions about the spec
None.

## Rules that must always hold
1. Tasks are done in order, and nobody works or sets up unless the waves and the current are within
   the task's limits, and the minute is within any `--hours`. Each unbroken spell of work begins
   with a full set-up, and a task that can't pause starts only when all of it will fit in that
   spell. The vessel never waits longer than this rule and the links make it.
2. A group of linked tasks is done whole or isn't started, and no link is ever broken.
3. Every date of the season is replayed exactly once.
4. Working and waiting minutes add up exactly to each replay's duration.
5. No minute between two measured readings, adjoining or bridged, is taken as calmer than either of
   them.
6. Only wave gaps within the length that the user asked for are bridged. Any other missing minute is
   never taken for good or bad weather. A replay that runs into one, or into the end of the record,
   is reported separately and stays out of the typical and bad-year durations.
7. Figures that leave out more than a tenth of the starting dates never come without the warning at
   the top.
8. A server that fails or sends nonsense stops the run. It never turns into a report.
9. No line of the job that holds a task is ever swallowed by another.
10. A job is refused for its hours only if no sea would let it finish, and always then.

## Other rules
**The job file**
- A heading has to match exactly, apart from spaces and tabs around it.
- The warnings about ignored headings come once the job has been read and checked against `--hours`,
  so a job that's refused gets only its error.
- A link that isn't allowed is reported on the line that has its number.
- A lone CR in a quoted cell counts as a line break. A quotation mark that's left open on the file's
  last line is reported as not closed.

**The records**
- Each page is tried up to four times, and may be up to 135 MB, which is 256 bytes for each minute
  of a year. Redirects aren't followed. A page that's cut short is tried again, unless it came with
  neither a length nor chunks.
- Nothing is fetched beyond `--years`, so a reading from another year raises and bridges nothing.
- A reading is raised only to the next one's measured value, and never to what that was raised to.
- A gap begins when the interval of the reading before it is over, or at a null that comes sooner.
- The record ends with the last minute that has a measured current, and measured or bridged waves.
  Nulls after that count as the end of the record, even a whole year of them.

**The replays**
- The season limits only the starting dates, so a replay may run past its last day.
- A season that runs over the new year takes all of its dates in `--years`, so its first and last
  winters are partial.
- A level that equals a limit is within it.
- Pausing takes no time, and resuming takes only the task's set-up. That goes for the end of a shift
  too.
- A set-up can't begin until the task before is done, however long the sea has been calm.
- A wait is charged to the task that's next or under way. That includes calm minutes that are too
  few for a task that can't pause, or for a set-up and one more minute, and those in which a task
  is held back so that a later link can be kept.
- Missing data in one record stops a replay even if the other shows that it would have been waiting.
  One that starts in a missing minute, or before the record begins, has run into missing data after
  0 minutes.
- A replay hasn't crossed a bridged gap if it was only in the reading before that gap. It has if it
  was in the gap only outside the hours.

**The report and the CSV**
- Mean waits and shares are rounded to the nearest minute and percent, with halves going up, so the
  shares may not add up to 100.
- The lines on setting up again and on waiting outside the hours are left out if no replay finished,
  as the table of durations is. A mean of 0 is still given.
- The end of the report warns if any unfinished replay had already lasted as long as the bad year.
- `--csv` replaces its file, unless that's the job file. It may also name a pipe. It refuses a
  descriptor such as /dev/fd/3 whose file isn't empty.
