# Days Lost to the Sea

An underwater repair spends much of its time waiting for the sea, and a contractor has to quote for
those days too. This command helps you choose how many vessel days to quote. You give it the job's
tasks and two servers that have a site's past waves and currents. It replays the job from every date
of a season in those years, and reports how long it typically took, how long it took in a bad year,
and which tasks caused most of the waiting.

## Getting a quote
First write the job as a CSV file, with a row for each task in the order that they're done. This one
is demo/job.csv.

    task,minutes,max_wave_m,max_current_m_s,can_pause
    Set up on site,240,3.0,1.5,no
    Clean and inspect the brace,600,2.0,0.5,yes
    Lower and seal the habitat,180,1.5,0.5,no
    Cut out the crack,360,2.0,0.5,yes
    Weld,540,1.75,1.0,no
    Test the weld,240,2.0,0.5,yes
    Recover the habitat,120,1.5,0.5,no

Each task has its length in minutes, the highest waves that it can be done in, in metres, and the
strongest current, in metres a second. A task that can pause stops when the sea passes a limit, and
carries on later. One that can't pause waits for a calm that's long enough for all of it.

Then build the command, name the two servers, and choose the years and the season. You can run these
lines from the project's folder. The demo's servers make their records up, and stop after ten
minutes.

    stet build
    python3 demo/servers.py & sleep 1
    export WAVES_URL=http://127.0.0.1:8701 CURRENTS_URL=http://127.0.0.1:8702
    tmp/main demo/job.csv --years 2020..2024 --season 04-01..09-30 --csv tmp/replays.csv

It prints this report.

    The season is 1 April to 30 September.
    Replayed the job from 915 starting dates, and 899 finished.

    Finished replays            Duration  Vessel days
    No waiting                1d 14h 00m            2
    Typical (P50)             5d 17h 00m            6
    Bad year (P90)           11d 15h 20m           12
    Worst (from 2021-09-07)  25d 14h 00m           26

    Waiting for task                 Mean wait  Share
    3: Lower and seal the habitat   2d 08h 15m    49%
    2: Clean and inspect the brace  1d 02h 22m    23%
    7: Recover the habitat          0d 16h 49m    15%
    5: Weld                         0d 07h 45m     7%
    4: Cut out the crack            0d 04h 35m     4%
    6: Test the weld                0d 02h 25m     2%
    1: Set up on site               0d 01h 38m     1%

    Season  Finished  Unfinished     Typical        Worst
    2020         183           0  5d 12h 40m  15d 08h 00m
    2021         170          13  5d 20h 00m  25d 14h 00m
    2022         183           0  6d 15h 20m  19d 18h 40m
    2023         183           0  5d 06h 40m  15d 16h 40m
    2024         180           3  5d 12h 20m  15d 21h 00m

    Unfinished replays, which no duration includes
      16 ran into missing data.
      0 ran into the end of the record.
      They waited longest for task 7: Recover the habitat.
      13 had already overrun the bad year, so it may be too low.

## Reading the report
Each replay starts at 00:00 UTC on its date. Half of the finished replays kept within the typical
duration (P50), and nine in ten kept within the bad year (P90). Vessel days are rounded up. So this
job would typically need the vessel for 6 days, and 12 would have covered nine starts in ten.

A replay that runs into missing data or the end of the record is in none of these figures. Long
replays are the likeliest to be cut off, so if many are, the figures are too hopeful. If some
replays finished but more than a tenth didn't, the top of the report has a line such as
`40 of the 92 replays didn't finish, so don't quote from these figures.` That line changes no figure
and no exit code.

Please read [the limits](#limits) before you rely on a quote.

| Exit code | Meaning |
|-|-|
| 0 | The report was printed. |
| 1 | It was printed, but no replay finished. |
| 2 | An option, an address or the job file is wrong, or the job can't fit in the hours. |
| 3 | A server failed, or sent a page that makes no sense. |
| 4 | The output couldn't be written. |

## The options
| Option | What it does |
|-|-|
| `--years 2020..2024` | It chooses the years to fetch and to start from. You have to give it. |
| `--season 04-01..09-30` | It chooses the dates to start from. Without it, every date is used. |
| `--csv FILE` | It saves each replay's date, outcome, and working and waiting minutes. |
| `--hours 06:00..18:00` | It quotes for [one shift a day](#working-hours). Without it, work goes on round the clock. |
| `--bridge-waves MINUTES` | It [bridges short gaps](#gaps-in-the-waves) in the waves. Without it, none is bridged. |

A season may run over the new year, as in `11-01..02-29`. The month comes first, so `01-11..01-03`
is 11 January to 3 January. The report's first line spells out the days that you asked for, even 29
February, so check that line.

## More about the job
A job is refused if it has a wave limit over 30 or a current limit over 15, which catches most
limits in centimetres.

A cell may be quoted, but a job is refused if any cell or heading runs over more than one line.
Otherwise two ditto marks (") would be read as one cell, and a task would be lost. The error names
the line where the first such cell begins.

You may add columns of your own, such as notes, so long as no two have the same heading. They're
ignored. A misspelt heading would lower the quote, so each ignored heading that isn't blank is named
in a warning on standard error.

Two more columns are optional, and each takes a blank or a whole number from 0 to 10080. This job is
part of demo/dived.csv.

    task,minutes,max_wave_m,max_current_m_s,can_pause,setup_minutes,start_within_minutes
    Cut out the crack,360,2.0,0.5,yes,30,
    Seal,120,1.5,0.5,no,20,
    Heat,60,2.0,1.0,no,,120
    Weld,540,1.75,1.0,no,15,0

### Set-ups
`setup_minutes` is the time that it takes to begin each spell of work on the task, including the
first. A blank means 0. Those minutes have to be unbroken and within the task's limits. They count
as working, but don't advance the task.
- A task that can't pause sets up once, as part of its window.
- One that can pause begins a spell as soon as the set-up and one more minute will fit, and carries
  on until it's done or the limits are passed. Shorter calms are waiting.
- "No waiting" has one set-up for each task. If any task has a set-up, a line under the durations
  gives the finished replays' mean time in set-ups after each task's first.

### Links
`start_within_minutes` links the task to the one before. It has to start, with its set-up, at most
that long after that one ends, so 0 means at once. A blank means no link. Both have to be tasks that
can't pause. Tasks that are joined by links form a group.
- A group starts only when all of it can be done, with every link kept, and then each task starts as
  early as it can. Between its tasks the sea may be rough, but has to be recorded or bridged.
- If it doesn't fit before missing data or the end of the record, none of it is started.
- The report ranks it as one task, such as `4-6: Seal + Heat + Weld`. The CSV charges a wait to the
  task that's next, so a group that never started has all of its wait on its first task.

### Working hours
The times in `--hours` are in UTC, from 00:00 to 23:59, and have to differ. The first is included
and the second isn't. `20:00..04:00` is one unbroken shift, and `12:00..00:00` ends at midnight.
- Nobody works or sets up outside the hours. A task that can pause carries on in the next shift,
  beginning with its set-up.
- A task that can't pause has to fit in one shift, with its set-up, and a link's minutes run on
  through the night.
- A job is refused if it couldn't finish in the hours even in an endless flat calm, and the error
  names the first task or group that can't fit. The linked tasks in demo/dived.csv take 755 minutes,
  and their links can't last the night, so it's refused for a 12-hour shift. A group that fits by
  running a link through the night is replayed.
- A replay starts at 00:00 UTC even if that's outside the hours or partway through a shift. Minutes
  outside the hours are waiting, and are charged to tasks like any other wait.
- A line under the durations gives the finished replays' mean wait outside the hours, whatever the
  sea was doing. With `--hours 06:00..18:00`, the typical duration above becomes 10d 08h 20m, and
  the line is `Mean wait outside 06:00..18:00 UTC: 5d 11h 46m.`

## The servers
`WAVES_URL` and `CURRENTS_URL` each name one site's record. The command gets `URL/2020.json` and so
on for each year, so a folder of static files will do.

    {"unit": "m", "interval_minutes": 180, "readings": [
      {"time": "2020-01-01T00:00:00Z", "value": 1.42},
      {"time": "2020-01-01T03:00:00Z", "value": null}
    ]}

- The unit is `m` for significant wave height, and `m/s` for current speed. No value is negative, or
  over 30 m or 15 m/s.
- Times are on whole minutes, in order, and in the page's year by UTC.
- A reading covers `interval_minutes`, or the time until the next one if that comes sooner. The
  interval may differ between the servers, and between years.
- If the next reading has a value and comes by the end of that interval, every minute that a reading
  covers is taken at the higher of the two values. Otherwise it holds its own.
- Missing data is a null, or a reading that's left out. A marker such as -999, 99 or 9999 is
  refused. A year with no data has an empty list, since a 404 is an error.

### Gaps in the waves
`--bridge-waves MINUTES`, from 0 to 360, bridges each gap in the waves that's no longer than that
and has a measured reading on each side. The gap, and the reading before it, are taken at the higher
of those two values, and then count as recorded. A longer gap stays missing in full. Currents are
never bridged, since a whole tide can run between two slack readings. With MINUTES above 0, the
report's third line counts the finished replays that worked or waited in a bridged gap.

## Limits
**These can make a quote wrong without a warning.**
- The warning at the top can't tell whether the lost dates were rougher than the rest, and losing a
  tenth of the dates or fewer can still lower a quote.
- Missing data stops a replay even outside `--hours`, when nobody would have dived.
- You can't fetch a year without starting from it, so late starts in the last year run into the end
  of the record.
- A marker for missing data that a sea could have, such as 0 or 9.99, is taken for a measurement. So
  a 0 passes for a flat calm.
- A reading's own quality flag or unit is ignored, so it counts as good and as in the page's unit.
- Coarse records can move a quote either way. Taking the higher of two readings errs high, but can't
  see a peak above both, and currents that are six hours apart can miss the tide's peaks.
- A limit in the wrong unit, such as feet or knots, is accepted if it's at most 30 for waves or 15
  for currents.
- A column with a blank heading is ignored, even if it has numbers.
- An option that's given twice keeps its last value, so two `--hours` don't make a split shift.

**These can get in your way.**
- Two columns with the same heading are refused, even if both would have been ignored.
- `--csv out > out` leaves only the CSV in that file, and still exits with 0.
- Each try at a page has two minutes, and no option changes that, so a very slow link can never
  fetch one. The error then wrongly speaks of a 10 s timeout.
- One server for both records stalls the run for two minutes if it takes one connection at a time
  and keeps it open, as Python's `HTTPServer` does when it's set to HTTP/1.1.
- Time and memory grow with the tasks, and with how often the sea crosses their limits. With thirty
  years of currents at one a minute, the demo's jobs took about 3 s and 430 MB, and 100 tasks on
  noisy currents took 14 s and 1.3 GB. Larger jobs take more.
- The only servers that have been tried are the demo's, static files and fakes, over HTTP and HTTPS.

## What's proved
The proofs begin once the options, the job file and each page's JSON have been read. They cover the
records, each replay, and the figures that are listed here. The report's other figures, such as its
means and counts, are only tested, and so is writing any of them out.

**The records**
- A record is made from one page for each year. It's accepted exactly when every page arrives and
  makes sense: the unit is right, the times are on whole minutes, in order and in that year, and each
  reading has a null or a value that's not too high.
- No minute of a record has a value that's too high. That this means over 30 m or 15 m/s, and that
  the right units are `m` and `m/s`, is only tested.
- No reading is added or lost. Each covers its interval, or the time until the next one if that comes
  sooner. A null, and any minute that no reading covers, is missing data unless it's bridged.
- A gap in the waves is bridged exactly when it's no longer than `--bridge-waves` and has a measured
  minute on each side. No part of a longer gap is bridged, and no gap in the currents is.
- From one measured reading to the next, adjoining or bridged, every minute is taken at the higher
  of their two values, so never as calmer than either. Any other measured minute keeps its own.
- A minute is workable exactly when its waves and current, taken that way, are both within the
  task's limits, and it's within any `--hours`. Missing data is never workable.

**The replays.** In these, a bridged minute counts as part of the record.
- Each date from the season's first day to its last, in the chosen years, is replayed once, from its
  midnight. No other date is.
- Tasks are done in order. Each task's turn begins the minute that the one before it is done.
- A task that can't pause is set up and done whole, in a window that's entirely workable, or isn't
  started.
- A task that can pause uses each unbroken stretch of workable minutes in its turn that's longer than
  its set-up. In each it sets up once, and then advances until the stretch ends or it's done. Every
  other minute is waiting.
- Nobody works or sets up in a minute outside the hours. A replay's wait outside the hours is
  exactly the number of such minutes from its start to its end, and is part of its waiting.
- A group is done whole or isn't started, and no link is ever broken.
- If there's any way to do a group when its turn comes, it's done, and each of its tasks starts as
  early as it could. So a task that can't pause and has no links takes its first window.
- A finished replay's working time is the tasks' minutes, one set-up for each task, and its time lost
  to setting up again.
- Working and waiting minutes add up exactly to each replay's duration, finished or not.
- A replay stops at the first minute that either record lacks, and nothing else leaves it unfinished.
  That counts as missing data if some later minute is in both records, and otherwise as the end of
  the record.
- A replay is marked as crossing a bridged gap exactly when it worked or waited in a minute of one.

**The hours**
- The check of `--hours` refuses a job only if no replay of it could finish, in any sea.
- If it accepts a job, then a replay finishes whenever the sea stays within all of the job's limits
  for long enough. A day for each minute of work, and a week and a set-up for each task, will do.
- No record is fetched for a job that doesn't fit.
- The check finds the first task or group that can't fit. Writing its error is only tested.

**The figures**
- The report and the CSV are given those replays and no others: of the job that was read, through
  the records that were fetched, with the hours and bridging that were asked for. If either record
  can't be fetched, nothing is reported or saved.
- A percentile such as P90 is the shortest duration that at least that percentage of the finished
  replays kept within. Unfinished replays don't count, so nothing proves that the figures hold for
  the dates that were cut off.
- If there are figures, and they leave out more than a tenth of the starting dates, the lines at the
  top of the report end by saying not to quote from them.
- The worst replay is the longest that finished, and the earliest if several tie.
- The ranking lists each group or unlinked task once, by its total wait in the finished replays,
  longest first. Ties keep the job's order, and the totals add up to all of those replays' waiting.
- Vessel days are rounded up, and the division for a mean or a share is to the nearest whole number.

No sum, division or index in src/ can overflow or fail, for any input. That doesn't cover Stet's
libraries, or running out of memory.

## What's only tested
- Reading the options, the servers' addresses, the job file and a page's JSON is only tested. That
  includes the highest limits, the messages for a bad set-up or link, which mistake is reported
  first, the warnings about ignored headings, and that no line with a task is swallowed by another.
- So are the HTTP calls, with each page's address, the retries, the redirects, and the limits on
  time and size.
- Tests check which figure goes on which line of the report or in which column of the CSV, and how
  it's written. That includes what's divided for a mean or a share, and grouping the replays into
  seasons.
- They check the report's counts of unfinished replays and of those that crossed a bridged gap, and
  the warning at its end. They also check the counts in the warning at the top, and that it's left
  out when it isn't due.
- The exit codes, saving the CSV, and that `--csv` won't overwrite the job are only tested too.

The tests include failing servers, and compare each replay and each line of the report with a
separate model, over 30 years, for both of the demo's jobs, and for one of them in shifts.

## Finding your way in the code
NOTES.md has the rules that must always hold, and the finer ones that this page leaves out.
`stet prove --thorough` checks the proofs, and `stet test --thorough --scripts` runs the tests.
- Begin with `run` in src/main.stet, which reads the job, fetches the records and prints the report.
  The replay itself is in src/replay.stet, and one task's turn is in src/stage.stet.
- Each module has its rules, its claims and its running code. Its proof functions, and the terms
  that only they need, are in the file with the same name in src/proofs/.
- A module's tests are beside it, and share src/helpers.tests. Tests of the whole command are in
  src/command/, by subject, and use the fake servers in src/main.tests. The scripts in test/ try the
  built program.
