# Reviews

## 2027-01-09, of f23d816
**No bug was found.**

### What was tried
All of it was on the built program, with local servers.
- 500 random jobs against a new minute-by-minute model, mixing hours, set-ups, links, bridging,
  uneven readings and the new year. All 6,500 replays agreed, as did the report's durations, means,
  shares and top warning. README.md's demo figures are right too.
- About 50 odd job files: byte-order marks, quotes, padding, repeated headings, rows cut short, the
  same job twice and the longest task. Also odd options, and `--csv` to links, streams and a full
  disk.
- About 45 odd pages and replies: repeated keys, time zones, bad numbers, damaged gzip, a body cut
  short, `Retry-After` and a server that hangs. No failure turned into a report.
- Thirty years of noisy one-minute currents. One task took 2 s and 440 MB. A hundred took up to 14 s
  and 1.3 GB, which is more than the 500 MB that README.md gives for its smoother currents.

### For the owner to decide
These follow the rules as written, but could hurt a user. The worst is first. "The demo" is
demo/job.csv with `--years 2020..2024`, and with `--season 04-01..09-30` except in the first.

1. **A buoy that's out every winter gives a summer quote for the whole year.** With the demo's waves
   null from October to March, the bad year is 12 vessel days. With all of the waves it's 32. There's
   no "don't quote" at the top, since replays that start in a gap don't count toward it. The first
   line does say that 873 of 1,827 finished, and the last says that the bad year may be too low.
2. **A buoy that fails for good gets no warning at the top.** Take June 2021, with hourly waves of
   1.0 m for ten days, 3.0 m for ten and then nulls, and one 600-minute task with a limit of 1.5 m.
   All ten replays that start in the storm are dropped as "end of the record", and the bad year is 1
   vessel day. Only the last line warns. One more reading, late on 30 June, leaves the figures the
   same but brings "don't quote from these figures".
3. **A 0 that marks missing waves is taken for a flat calm.** With 0 in place of the demo's nulls,
   every replay finishes and nothing warns. The worst is 29 vessel days, where the full record gives
   37.
4. **Missing data stops a replay at night, when nobody would have dived.** With
   `--hours 06:00..18:00`, one null at 02:00 stops a 600-minute task in a calm June. In those hours
   the demo loses 40 replays, too few for the top warning. Its bad year is then 19 vessel days and
   its worst 36, where the full record gives 20 and 50.
5. **A job that's too long for the shift looks like a fault in the data.** demo/dived.csv with
   `--hours 06:00..18:00` exits 1 with "888 ran into missing data". It names the group, but not the
   shift, and no record would let it finish.
6. **Coarse currents move the quote either way, with no warning.** With no gaps, the demo's typical
   duration is 5d 09h with a current every minute, 9d 17h with one every three hours, and 5d 06h with
   one every six, which misses the peaks.
7. **A column with a blank heading is dropped in silence, even if it has numbers.** Set-ups whose
   heading was left out lower the quote, as a misspelt heading would, but get no warning.
8. **Two extra columns with the same heading are refused.** A job with two `notes` columns exits 2
   with "two columns have the same name", though README.md says that any other column is ignored.
