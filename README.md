# Days Lost to the Sea

Replays an underwater repair through years of wave and current records, to show how long the job
would have taken from each possible starting date. It reports typical and bad-year durations, and
the tasks that cause most waiting.

## Try it
The demo's servers make their records up, and stop after ten minutes.

    stet build
    python3 demo/servers.py & sleep 1
    export WAVES_URL=http://127.0.0.1:8701 CURRENTS_URL=http://127.0.0.1:8702
    tmp/main demo/job.csv --years 2020..2024 --season 04-01..09-30 --csv tmp/replays.csv

The report begins like this, and goes on to each season and the replays that didn't finish.

    The season is 1 April to 30 September.
    Replayed the job from 915 starting dates, and 899 finished.

    Finished replays            Duration  Vessel days
    No waiting                1d 14h 00m            2
    Typical (P50)             5d 17h 00m            6
    Bad year (P90)           11d 15h 20m           12
    Worst (from 2021-09-07)  25d 14h 00m           26

    Waiting for task                 Mean wait  Share
    3: Lower and seal the habitat   2d 08h 15m    49%
    2: Clean and inspect the brace  1d 02h 22m    23%

Half of the finished replays kept within P50, and nine in ten within P90. Vessel days are rounded
up. A replay that runs into missing data or the end of the record is in none of these figures. Long
replays are the likeliest to be cut off, so if many are, the figures are too hopeful.

If more than a tenth of all the replays didn't finish, for either reason and however soon they
stopped, the top of the report has a line such as `40 of the 92 replays didn't finish, so don't quote
from these figures.` It changes no figure or exit code, and is left out if none finished. The warning
can't tell whether the lost dates were rougher than the rest, and fewer lost dates than that can
still lower a quote.

`--season` is the whole year if it's left out, and may run over the new year, as in `11-01..02-29`.
The month comes first. Every report begins with the season's days as they were asked for, even 29
February, so check that line: `01-11..01-03` is 11 January to 3 January.

`--csv` saves a row for each starting date, with its outcome and its working and waiting minutes.

`--hours 06:00..18:00` quotes for one shift a day. Without it, work goes on round the clock. The
times are in UTC, from 00:00 to 23:59, and have to differ. The first is included and the second
isn't. `20:00..04:00` is one unbroken shift, and `12:00..00:00` ends at midnight.
- Nobody works or sets up outside the hours. A task that can pause carries on in the next shift,
  beginning with its set-up.
- A task that can't pause has to fit in one shift, with its set-up, and a link's minutes run on
  through the night.
- A job is refused if it couldn't finish in the hours even in an endless flat calm, and the error
  names the first task or group that can't fit. The linked tasks in demo/dived.csv take 755 minutes,
  and their links can't last the night, so it's refused for a 12-hour shift. A group that fits by
  running a link through the night is replayed.
- A replay still starts at 00:00 UTC. Minutes outside the hours are waiting, and are charged to
  tasks like any other wait. Missing data stops a replay in those minutes too.
- A line under the durations gives the finished replays' mean wait outside the hours, whatever the
  sea was doing. With these hours, the demo's typical duration above becomes 10d 08h 20m, and the
  line is `Mean wait outside 06:00..18:00 UTC: 5d 11h 46m.`

`--bridge-waves MINUTES`, from 0 to 360, bridges each gap in the waves that's no longer than that
and has a measured reading on each side. The gap, and the reading before it, are taken at the higher
of those two values, and then count as recorded. A longer gap stays missing in full. Nothing is
bridged if the option is left out. Currents are never bridged, since a whole tide can run between
two slack readings. With MINUTES above 0, the report's third line counts the finished replays that
worked or waited in a bridged gap.

| Exit code | Meaning |
|-|-|
| 0 | The report was printed |
| 1 | It was printed, but no replay finished |
| 2 | An option, an address or the job file is wrong, or the job can't fit in the hours |
| 3 | A server failed, or sent a page that makes no sense |
| 4 | The output couldn't be written |

## The job
A CSV file has a row for each task, in order. Limits are in metres and metres a second. A wave limit
over 30, or a current limit over 15, is refused. That catches most limits in centimetres. But a limit
of 15 or less in the wrong unit, such as feet or knots, isn't caught, and nor is a wave limit of 30
or less.

    task,minutes,max_wave_m,max_current_m_s,can_pause
    Clean and inspect the brace,600,2.0,0.5,yes
    Weld,540,1.75,1.0,no

Two more columns are optional. Each takes a blank, or a whole number from 0 to 10080. This job is
part of demo/dived.csv.

    task,minutes,max_wave_m,max_current_m_s,can_pause,setup_minutes,start_within_minutes
    Cut out the crack,360,2.0,0.5,yes,30,
    Seal,120,1.5,0.5,no,20,
    Heat,60,2.0,1.0,no,,120
    Weld,540,1.75,1.0,no,15,0

`setup_minutes` begins every spell of work on the task, including its first. Blank means 0. Those
minutes have to be unbroken and within the task's limits. They count as working, but don't advance
the task.
- A task that can't pause sets up once, as part of its window.
- One that can pause begins a spell as soon as the set-up and one more minute will fit, and carries
  on until it's done or the limits are passed. Shorter calms are waiting.
- "No waiting" has one set-up for each task. If any task has a set-up, a line under the durations
  gives the finished replays' mean time in set-ups after each task's first.

`start_within_minutes` links the task to the one before. It has to start, with its set-up, at most
that long after that one ends, so 0 means at once. Blank means no link. Both have to be tasks that
can't pause. Tasks that are joined by links form a group.
- A group starts only when all of it can be done, with every link kept, and then each task starts as
  early as it can. Between its tasks the sea may be rough, but has to be recorded or bridged.
- If it doesn't fit before missing data or the end of the record, none of it is started.
- The report ranks it as one task, such as `4-6: Seal + Heat + Weld`. The CSV charges a wait to the
  task that's next, so a group that never started has all of its wait on its first task.

Any other column is ignored. A misspelt heading would lower the quote, so each ignored heading that
isn't blank is named in a warning on standard error.

A cell may be quoted, but a job is refused if any cell or heading runs over more than one line, even
in an ignored column. Otherwise two ditto marks (") would be read as one cell, and a task would be
lost. The error names the line where the first such cell begins.

## The servers
`WAVES_URL` and `CURRENTS_URL` each name one site's record. The command gets `URL/2020.json` and so
on for each year, so a folder of static files will do.

    {"unit": "m", "interval_minutes": 180, "readings": [
      {"time": "2020-01-01T00:00:00Z", "value": 1.42},
      {"time": "2020-01-01T03:00:00Z", "value": null}
    ]}

- The unit is `m` for significant wave height, and `m/s` for current speed. No value is negative, or
  over 30 m or 15 m/s.
- Times are on whole minutes, in order, and in the page's year by UTC.
- A reading covers `interval_minutes`, or the time until the next one if that comes sooner. The
  interval may differ between the servers, and between years.
- If the next reading has a value and comes by the end of that interval, every minute that a reading
  covers is taken at the higher of the two values. Otherwise it holds its own. This errs high, more
  so for coarse records, and still can't see a peak above both readings.
- Missing data is a null, or a reading that's left out. A marker such as -999, 99 or 9999 is refused,
  but one that a sea could have, such as 0 or 9.99, is taken for a measurement. A year with no data
  has an empty list, since a 404 is an error.

Thirty years of currents at one a minute, from a local server, took about 3 s and 430 MB for either
of the demo's jobs, and no more for a group that never fits. A job of 100 tasks, linked or not, took
8 to 10 s and up to 500 MB. `--hours` made no noticeable difference to the time or the memory.

## What's proved
The proofs begin once the options, the job file and each page's JSON have been read. They cover the
records, each replay, and the figures that are listed here. The report's other figures, such as its
means and counts, are only tested, and so is writing any of them out.

**The records**
- A record is made from one page for each year. It's accepted exactly when every page arrives and
  makes sense: the unit is right, the times are on whole minutes, in order and in that year, and each
  reading has a null or a value that's not too high.
- No minute of a record has a value that's too high. That this means over 30 m or 15 m/s, and that
  the right units are `m` and `m/s`, is only tested.
- No reading is added or lost. Each covers its interval, or the time until the next one if that comes
  sooner. A null, and any minute that no reading covers, is missing data unless it's bridged.
- A gap in the waves is bridged exactly when it's no longer than `--bridge-waves` and has a measured
  minute on each side. No part of a longer gap is bridged, and no gap in the currents is.
- From one measured reading to the next, adjoining or bridged, every minute is taken at the higher
  of their two values, so never as calmer than either. Any other measured minute keeps its own.
- A minute is workable exactly when its waves and current, taken that way, are both within the
  task's limits, and it's within any `--hours`. Missing data is never workable.

**The replays,** with or without bridging and hours. A bridged minute counts as part of the record.
- Each date from the season's first day to its last, in the chosen years, is replayed once, from its
  midnight. No other date is.
- Tasks are done in order. Each task's turn begins the minute that the one before it is done.
- A task that can't pause is set up and done whole, in a window that's entirely workable, or isn't
  started.
- A task that can pause uses each unbroken stretch of workable minutes in its turn that's longer than
  its set-up. In each it sets up once, and then advances until the stretch ends or it's done. Every
  other minute is waiting.
- Nobody works or sets up in a minute outside the hours. A replay's wait outside the hours is
  exactly the number of such minutes from its start to its end, and is part of its waiting.
- A group is done whole or isn't started, and no link is ever broken.
- If there's any way to do a group when its turn comes, it's done, and each of its tasks starts as
  early as it could. So a task that can't pause and has no links takes its first window.
- A finished replay's working time is the tasks' minutes, one set-up for each task, and its time lost
  to setting up again.
- Working and waiting minutes add up exactly to each replay's duration, finished or not.
- A replay stops at the first minute that either record lacks, and nothing else leaves it unfinished.
  That counts as missing data if some later minute is in both records, and otherwise as the end of
  the record.
- A replay is marked as crossing a bridged gap exactly when it worked or waited in a minute of one.

**The hours**
- The check of `--hours` refuses a job only if no replay of it could finish, in any sea.
- If it accepts a job, then a replay finishes whenever the sea stays within all of the job's limits
  for long enough. A day for each minute of work, and a week and a set-up for each task, will do.
- No record is fetched for a job that doesn't fit.
- The check finds the first task or group that can't fit. Writing its error is only tested.

**The figures**
- The report and the CSV are given those replays and no others: of the job that was read, through
  the records that were fetched, with the hours and bridging that were asked for. If either record
  can't be fetched, nothing is reported or saved.
- A percentile such as P90 is the shortest duration that at least that percentage of the finished
  replays kept within. Unfinished replays don't count, so nothing proves that the figures hold for
  the dates that were cut off.
- If there are figures, and they leave out more than a tenth of the starting dates, the lines at the
  top of the report end by saying not to quote from them.
- The worst replay is the longest that finished, and the earliest if several tie.
- The ranking lists each group or unlinked task once, by its total wait in the finished replays,
  longest first. Ties keep the job's order, and the totals add up to all of those replays' waiting.
- Vessel days are rounded up, and the division for a mean or a share is to the nearest whole number.

No sum, division or index in src/ can overflow or fail, for any input. That doesn't cover Stet's
libraries, or running out of memory.

## What's only tested
- Reading the options, the servers' addresses, the job file and a page's JSON. That includes the
  highest limits, the messages for a bad set-up or link, the warnings about ignored headings, and
  that no line with a task is swallowed by another.
- That a job with neither set-ups nor links gets the same figures and CSV as before those were added.
- That a run without `--hours` gets the same figures and CSV as before that was added.
- The HTTP calls: each page's address, the retries, the redirects, and the limits on time and size.
- Which figure goes on which line of the report or in which column of the CSV, and how it's written.
  That includes what's divided for a mean or a share, and grouping the replays into seasons.
- The report's counts of unfinished replays and of those that crossed a bridged gap, and the
  warning at its end. Also the counts in the warning at the top, and that it's left out when it
  isn't due.
- The exit codes, saving the CSV, and that `--csv` won't overwrite the job.

The tests include failing servers, and compare each replay and each line of the report with a
separate model, over 30 years, for both of the demo's jobs, and for one of them in shifts. The only
servers that have been tried are the demo's, static files and fakes, over HTTP and HTTPS.

## What's checked at run time
The table of durations is only made if some replay finished. It checks that again, and would panic
if none had. Finding the line of a bad link would panic if its task had no row in the file.
