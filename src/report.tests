import time { Date }
import ./helpers { DayOfYear, hours_of, series_of, six_days, task_of }
import ./replay { Plan }
import ./sea { Sea }
import ./series { Level }

// Reports on these replays as if no option but `--years` had been given.
fn plain_summary(tasks: [Task], all: [Trial]) -> Text {
  summary(tasks, calendar.all_year, all, is_bridging: false, hours: none)
}

// Reports on a weld that starts on each day from 1970-01-01. There's a wave height for each.
fn weld_report(waves: [Level?], name: Str = "Weld", minutes: job.Length = 60) -> Text {
  tasks = [task_of(name, minutes, 1.0, 1.0, can_pause: false)]
  sea = Sea { waves: series_of(1440, waves), currents: series_of(waves.size * 1440, [0.5]) }
  dates = List.filled_by(waves.size, day => Date.from_day_number(day))
  plain_summary(tasks, trials.run(Plan.new(tasks, sea), dates))
}

test "the whole report" {
  (tasks, all) = six_days()
  expect plain_summary(tasks, all) == """
    The season is 1 January to 31 December.
    Replayed the job from 6 starting dates, and 4 finished.
    2 of the 6 replays didn't finish, so don't quote from these figures.

    Finished replays           Duration  Vessel days
    No waiting               0d 03h 00m            1
    Typical (P50)            0d 03h 00m            1
    Bad year (P90)           2d 02h 00m            3
    Worst (from 1970-01-01)  2d 02h 00m            3

    Waiting for task   Mean wait  Share
    2: Weld           0d 17h 30m   100%
    1: Clean          0d 00h 00m     0%

    Season  Finished  Unfinished     Typical       Worst
    1970           4           2  0d 03h 00m  2d 02h 00m

    Unfinished replays, which no duration includes
      1 ran into missing data.
      1 ran into the end of the record.

    """
}

const months =
  "January February March April May June July August September October November December"

// Returns a day of a leap year, as it's written in `--season` and in words.
fn written(day: DayOfYear) -> (Text, Text) {
  date = Date { year: 2020, month: 1, day: 1 }.plus_days(day) else panic("2020 has that day")
  ("{date}".replace("2020-", ""), "{date.day} {months.words().list()[date.month - 1]}")
}

test "every report begins with the days that were asked for" (first: DayOfYear, last: DayOfYear) {
  (tasks, all) = six_days()
  (from, until) = (written(first), written(last))
  season = Season.read("{from.0}..{until.0}") else panic("bad season")
  text = summary(tasks, season, all[each(0, 5)..], is_bridging: each(false, true), hours: none)
  expect text.lines()[0] == "The season is {from.1} to {until.1}."
}

test "a leap day is given as it was asked for, even in years that have none" {
  (tasks, all) = six_days()
  winter = Season.read("11-01..02-29") else panic("bad season")
  expect summary(tasks, winter, all, is_bridging: false, hours: none)
    .starts_with("The season is 1 November to 29 February.\n")
}

test "if nothing finishes, there are no durations, and the task at fault is named" {
  expect weld_report([2.0, 2.0]) == """
    The season is 1 January to 31 December.
    Replayed the job from 2 starting dates, and 0 finished.

    Unfinished replays, which no duration includes
      0 ran into missing data.
      2 ran into the end of the record.
      They waited longest for task 1: Weld.

    """
}

test "a storm that ends in missing data brings a warning" {
  expect weld_report([2.0, 2.0, none, 0.5])
    .ends_with("  2 had already overrun the bad year, so it may be too low.\n")
}

test "the warning begins when an unfinished replay has lasted exactly as long as the bad year" {
  // The first replay is stopped after a day. Those that finish take as long as the weld.
  waves: List<Level?> = [2.0, none, 0.5, 0.5]
  expect weld_report(waves, minutes: each(1439, 1440))
    .ends_with("  1 had already overrun the bad year, so it may be too low.\n")
  expect not weld_report(waves, minutes: 1441).contains("overrun")
}

test "the warning goes by the bad year, and not by the typical or the worst replay" {
  // Three replays are stopped, after 3, 2 and 1 days.
  storm: List<Level?> = [2.0, 2.0, 2.0, none]
  text = weld_report(storm + [2.0, 2.0] + List<Level?>.filled(8, 0.5))
  expect text.contains("Bad year (P90)           1d 01h 00m")
  expect text.ends_with("  2 had already overrun the bad year, so it may be too low.\n")
}

fn third_line(waves: [Level?]) -> Text { weld_report(waves).lines()[2] }

fn calm(days: Size) -> List<Level?> { List<Level?>.filled(days, 0.5) }

// One replay waits for a day and is cut off, and the next never gets under way.
const lost_storm: List<Level?> = [2.0, none]

fn warning_line(lost: Int, all: Int) -> Text {
  "{lost} of the {all} replays didn't finish, so don't quote from these figures."
}

test "the top warns when more than one in ten didn't finish, however soon they stopped" {
  expect third_line(lost_storm + calm(17)) == warning_line(2, 19)
  expect third_line(lost_storm + calm(18)) == ""
  expect third_line(List<Level?>.filled(9, none) + calm(1)) == warning_line(9, 10)
}

test "a replay that reaches the end of the record counts toward the warning" {
  expect third_line(lost_storm + calm(1) + [none, 2.0, none]) == warning_line(5, 6)
  expect third_line(calm(1) + [none, 2.0, 2.0]) == warning_line(3, 4)
  expect third_line(calm(8) + [none]) == warning_line(1, 9)
  expect third_line(calm(9) + [none]) == ""
}

test "the warning at the top has no commas, and the one at the end is kept" {
  text = weld_report(List<Level?>.filled(1000, 2.0) + [none, 0.5])
  expect text.lines()[2] == warning_line(1001, 1002)
  expect text.ends_with("  1000 had already overrun the bad year, so it may be too low.\n")
}

test "if nothing finishes, there are no figures to warn about" {
  expect third_line(lost_storm + [2.0]) == ""
}

test "if two replays tie for worst, the earlier date is named" {
  expect weld_report([0.5, 0.5, 2.0, 0.5, 0.5, 2.0, 0.5])
    .contains("Worst (from 1970-01-02)  2d 01h 00m")
}

test "the worst replay is one that finished" {
  expect weld_report([2.0, 2.0, none, 0.5]).contains("Worst (from 1970-01-04)  0d 01h 00m")
}

test "a season in which nothing finished has no durations" {
  text = weld_report(List<Level?>.filled(365, none) + [0.5])
  expect text.contains("""
    Season  Finished  Unfinished     Typical       Worst
    1970           0         365           -           -
    1971           1           0  0d 01h 00m  0d 01h 00m
    """)
}

test "a calm record has no waiting and nothing unfinished" {
  text = weld_report([0.5])
  expect text.contains("No finished replay had to wait.") and not text.contains("ran into")
}

test "a task's name can't control the terminal" {
  expect not weld_report([2.0, each(0.5, 2.0)], name: "\u{1b}[2J").contains("\u{1b}")
}

expect [1, 1440, 1441].map(vessel_days) == [1, 1, 2]
expect days_and_time(11 * 1440 + 23 * 60 + 59) == "11d 23h 59m"
expect [4, 5, 14].map(amount => rounded(amount, 10)) == [0, 1, 1]

test "tasks that tie keep the job's order, and means and shares are rounded to the nearest" {
  // The tasks wait for 1, 0, 5 and 1 minutes on the first day, and not at all on the second.
  limits = [0.8, 0.8, 0.6, 0.4]
  currents = List<Level?>.filled_by(1500, minute => match minute {
    0 => 0.9
    1..=7 => 0.7
    8..=9 => 0.5
    else => 0.3
  })

  tasks = limits.map(limit => task_of("Cut", 1, 1.0, limit, can_pause: true))
  sea = Sea { waves: series_of(1500, [0.5]), currents: series_of(1, currents) }
  all = trials.run(Plan.new(tasks, sea), [0, 1].map(day => Date.from_day_number(day)))
  expect waiting(tasks, all) == """
    Waiting for task   Mean wait  Share
    3: Cut            0d 00h 03m    71%
    1: Cut            0d 00h 01m    14%
    4: Cut            0d 00h 01m    14%
    2: Cut            0d 00h 00m     0%

    """
}

test "the time lost to setting up again is a rounded mean of the finished replays" {
  // The first day's replay sets up twice, and the second's once. The third's sets up twice, and
  // then runs into the end of the record.
  currents = List<Level?>.filled_by(2 * 1440 + 25, minute => {
    if minute == 10 or minute == 2 * 1440 + 10 { 0.9 } else { 0.1 }
  })

  tasks = [Task { ..task_of("Cut", 30, 1.0, 0.5, can_pause: true), setup: 5 }]
  sea = Sea { waves: series_of(3 * 1440, [0.5]), currents: series_of(1, currents) }
  all = trials.run(Plan.new(tasks, sea), [0, 1, 2].map(day => Date.from_day_number(day)))
  expect plain_summary(tasks, all).contains("Mean time lost to setting up again: 0d 00h 03m.")
  expect not plain_summary(tasks, all[2..]).contains("setting up")
}

test "the wait outside the hours is a rounded mean of the finished replays" {
  // The first day is rough, so its replay waits outside the hours for 1 + 721 minutes, and the
  // second's for 1. The third's waits for a day, and then runs into the end of the record.
  hours = hours_of("00:01..12:00")
  tasks = [task_of("Weld", 60, 1.0, 1.0, can_pause: false)]
  waves = series_of(720, [2.0, 2.0, 0.5, 0.5, 2.0, 2.0])
  sea = Sea { waves, currents: series_of(3 * 1440, [0.5]) }
  all = trials.run(Plan.new(tasks, sea, hours), [0, 1, 2].map(day => Date.from_day_number(day)))
  expect summary(tasks, calendar.all_year, all, is_bridging: false, hours: hours)
    .contains("Mean wait outside 00:01..12:00 UTC: 0d 06h 02m.")
}

test "a group is ranked as one task, with all of its tasks' waiting" {
  // The tasks wait for 3, 2, 2 and 4 minutes.
  currents = List<Level?>.filled_by(60, minute => match minute {
    0..=2 => 0.9
    3..=5 => 0.7
    6..=8 => 0.5
    9..=13 => 0.3
    else => 0.1
  })

  tasks = [
    task_of("Cut", 1, 1.0, 0.8, can_pause: true),
    task_of("Seal", 1, 1.0, 0.6, can_pause: false),
    Task { ..task_of("Weld", 1, 1.0, 0.4, can_pause: false), link: 2 },
    task_of("Test", 1, 1.0, 0.2, can_pause: false),
  ]
  sea = Sea { waves: series_of(60, [0.5]), currents: series_of(1, currents) }
  all = trials.run(Plan.new(tasks, sea), [Date.from_day_number(0)])
  expect waiting(tasks, all) == """
    Waiting for task   Mean wait  Share
    2-3: Seal + Weld  0d 00h 04m    36%
    4: Test           0d 00h 04m    36%
    1: Cut            0d 00h 03m    27%

    """
}
