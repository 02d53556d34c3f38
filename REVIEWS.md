# Reviews

## 2027-01-09, of f23d816
**No bug was found.**

### What was tried
All of it was on the built program, with local servers.
- 500 random jobs against a new minute-by-minute model, mixing hours, set-ups, links, bridging,
  uneven readings and the new year. All 6,500 replays agreed, as did the report's durations, means,
  shares and top warning. README.md's demo figures are right too.
- About 50 odd job files: byte-order marks, quotes, padding, repeated headings, rows cut short, the
  same job twice and the longest task. Also odd options, and `--csv` to links, streams and a full
  disk.
- About 45 odd pages and replies: repeated keys, time zones, bad numbers, damaged gzip, a body cut
  short, `Retry-After` and a server that hangs. No failure turned into a report.
- Thirty years of noisy one-minute currents. One task took 2 s and 440 MB. A hundred took up to 14 s
  and 1.3 GB, which is more than the 500 MB that README.md gives for its smoother currents.

### For the owner to decide
These follow the rules as written, but could hurt a user. The worst is first. "The demo" is
demo/job.csv with `--years 2020..2024`, and with `--season 04-01..09-30` except in the first.

1. **A buoy that's out every winter gives a summer quote for the whole year.** With the demo's waves
   null from October to March, the bad year is 12 vessel days. With all of the waves it's 32. There's
   no "don't quote" at the top, since replays that start in a gap don't count toward it. The first
   line does say that 873 of 1,827 finished, and the last says that the bad year may be too low.
2. **A buoy that fails for good gets no warning at the top.** Take June 2021, with hourly waves of
   1.0 m for ten days, 3.0 m for ten and then nulls, and one 600-minute task with a limit of 1.5 m.
   All ten replays that start in the storm are dropped as "end of the record", and the bad year is 1
   vessel day. Only the last line warns. One more reading, late on 30 June, leaves the figures the
   same but brings "don't quote from these figures".
3. **A 0 that marks missing waves is taken for a flat calm.** With 0 in place of the demo's nulls,
   every replay finishes and nothing warns. The worst is 29 vessel days, where the full record gives
   37.
4. **Missing data stops a replay at night, when nobody would have dived.** With
   `--hours 06:00..18:00`, one null at 02:00 stops a 600-minute task in a calm June. In those hours
   the demo loses 40 replays, too few for the top warning. Its bad year is then 19 vessel days and
   its worst 36, where the full record gives 20 and 50.
5. **A job that's too long for the shift looks like a fault in the data.** demo/dived.csv with
   `--hours 06:00..18:00` exits 1 with "888 ran into missing data". It names the group, but not the
   shift, and no record would let it finish.
6. **Coarse currents move the quote either way, with no warning.** With no gaps, the demo's typical
   duration is 5d 09h with a current every minute, 9d 17h with one every three hours, and 5d 06h with
   one every six, which misses the peaks.
7. **A column with a blank heading is dropped in silence, even if it has numbers.** Set-ups whose
   heading was left out lower the quote, as a misspelt heading would, but get no warning.
8. **Two extra columns with the same heading are refused.** A job with two `notes` columns exits 2
   with "two columns have the same name", though README.md says that any other column is ignored.

## 2027-01-09, a second review, of 3b3218f
**No bug was found.** This one looked where the first didn't.

### What was tried
All of it was on the built program, with local servers.
- 60 random jobs in shifts, each compared with a changed run of itself. Splitting a task, narrowing
  the season, adding a year or bridging changed no finished replay. Looser limits or longer hours
  made none slower.
- About 1,600 wave heights that equal a limit, or are the next number above it. All fell on the
  right side. Also seasons at 29 February, 1970 and 2000.
- About 80 job files as people and spreadsheets write them: `10:00` and `1,200` for minutes, decimal
  commas, inch marks, ditto marks, totals, other encodings, and the program's own CSV.
- About 30 ways for a server to behave: kept and dropped connections, chunks, stray bytes, a stale
  page, a slow link, and every page failing at first. Also addresses with a query, and IPv6.
- Eight runs saving one CSV at once, 100 runs killed near their end, and signals during a fetch. The
  CSV was always whole.
- 85 years with a current every ten minutes. The demo's job took 1.3 s and 155 MB, and 300 linked
  tasks took 18 s. A thousand tasks took 67 s and 3.9 GB.

### For the owner to decide
These break no rule as written, but could hurt a user. The worst is first, and the numbers carry on
from those above. "The demo" is as above, unless other options are given.

9. **The end of `--years` can halve a quote, with no warning at the top.** No buoy has to fail, as
   it does in point 2. With `--years 2022..2022 --season 10-01..12-31`, 40 of the demo's 92 replays
   run into the end of the record. Typical is 7 vessel days and the bad year 21, where the same dates
   give 20 and 42 once 2023 is fetched too. Only the last line warns. For 2019 not even that does,
   and typical is 8 where it would be 27. There's no way to fetch a year without starting from it.
10. **Two ditto marks drop a task from the job.** Add a `notes` column to the demo, with a lone `"`
    for both "Cut out the crack" and "Weld". By CSV's rules that's one quoted cell, so the weld is
    gone, and the bad year is 11 vessel days, not 12. It exits 0, and warns only that `notes` is
    ignored. The report doesn't say how many tasks were read.
11. **A season that's written day first may be taken for another.** `--season 01-11..01-03`, meant
    as 1 November to 1 March, is read as 11 January to 3 January. The demo's typical is then 9 vessel
    days, not 23, and its bad year 31, not 44. The rows are still named like winters, as in 2020/21.
    The report doesn't give the season's days, and only the count of starting dates shows the slip.
12. **A limit that no sea can reach is accepted.** With `150,50` (centimetres) in place of `1.5,0.5`
    for the demo's two habitat tasks, the bad year is 8 vessel days, not 12, and nothing warns. A
    reading that high is refused.
13. **A reading's own quality flag or unit is ignored in silence.** One with `"quality": "bad"` or
    `"unit": "ft"` beside its value counts as a good measurement, in the page's unit.
14. **`--csv out > out` loses the report, and exits 0.** The file ends up with only the CSV.
15. **A slow link can never fetch a page, and the error names the wrong limit.** A page that comes
    steadily in 130 s is begun four times. After eight minutes the run exits 3 with "the call's
    timeout (10 s by default) ran out". The limit is two minutes, and no option changes it.
16. **One server for both records stalls the run for two minutes, if it takes one connection at a
    time and keeps it open.** Python's `HTTPServer` does that when it's set to HTTP/1.1. Three years
    took 121 s, and under 0.1 s with HTTP/1.0 or threads. It still exits 0 with a report.

Two smaller things: an option that's given twice keeps only its last value, so two `--hours` don't
make a split shift. And the first line writes its counts in two ways, as in "from 1,792 starting
dates, and 1723 finished".
