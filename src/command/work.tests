// When the tasks are done, given their set-ups, their links and the working hours.
import server/scenarios { CommandResult, Peers }
import ../helpers { header, header_with, with_link, with_setup }
import ../main {
  Servers, crossed, first_row, hours_in_june, june_dates, june_report, one_date, run_job,
  serve_june, third_line, weld_job, with_servers,
}

with scenarios
with Peers = Servers {}

// ## Set-ups

// The tide is too strong from 02:00 until 04:00, and from 05:00 until 07:00.
fn run_in_two_tides(minutes: Int, can_pause: Str, setup: Str) -> CommandResult {
  serve_june(currents: "0.1 0.1 0.1 0.9 0.1 0.1 0.9")
  run_job("{with_setup}Clean,{minutes},1.5,0.5,{can_pause},{setup}\n")
}

test "a task that can pause sets up again in each spell" {
  with_servers(() => {
    result = run_in_two_tides(150, "yes", "30")
    expect result.exit_code == 0 and first_row() == "2021-06-01,finished,480,240,240,240"
    expect result.stdout.contains("""
      No waiting               0d 03h 00m            1
      Typical (P50)            0d 08h 00m            1
      Bad year (P90)           0d 08h 00m            1
      Worst (from 2021-06-01)  0d 08h 00m            1
      Mean time lost to setting up again: 0d 01h 00m.

      Waiting for task
      """)
    expect run_in_two_tides(150, "yes", "59").exit_code == 0
    expect first_row() == "2021-06-01,finished,567,327,240,240"
    expect run_in_two_tides(150, "yes", "60").exit_code == 0
    expect first_row() == "2021-06-01,finished,570,270,300,300"
  })
}

test "a task that can't pause sets up as part of its window" {
  with_servers(() => {
    (setup, totals) = each(("20", "120,120,0,0"), ("21", "541,121,420,420"))
    result = run_in_two_tides(100, "no", setup)
    expect result.exit_code == 0 and first_row() == "2021-06-01,finished,{totals}"
    expect result.stdout.contains("\nMean time lost to setting up again: 0d 00h 00m.\n")
  })
}

test "set-ups that are all blank or 0 change nothing in the report" {
  with_servers(() => {
    rows = "Clean,180,2.5,0.5,yes,0\nWeld,90,1.5,0.3,no,\n"
    expect run_job(with_setup + rows, june_dates) == CommandResult { stdout: june_report }
  })
}

// ## Links

// These waves are too high to weld from 02:00 until 04:00.
const swell = "1.0 1.0 1.0 2.0"
const swell_with_a_null = "1.0 1.0 null 2.0"

fn grind_and_weld(link: Str, setup: Str = "", options: Str = "") -> CommandResult {
  rows = "Grind,60,2.5,0.5,no,,\nWeld,120,1.5,0.5,no,{link},{setup}\n"
  run_job(header_with("start_within_minutes,setup_minutes") + rows, "{one_date} {options}")
}

test "a task is held back just as long as its link needs" {
  with_servers(() => {
    serve_june(waves: swell)
    (link, waits) = each(("", "0,180"), ("180", "0,180"), ("60", "120,60"), ("0", "180,0"))
    result = grind_and_weld(link)
    expect result.exit_code == 0 and first_row() == "2021-06-01,finished,360,180,180,{waits}"
    expect result.stdout.contains(
      if link == "" {
        "Share\n2: Weld           0d 03h 00m   100%\n1: Grind          0d 00h 00m     0%\n\n"
      } else {
        "Share\n1-2: Grind + Weld  0d 03h 00m   100%\n\n"
      }
    )
  })
}

test "a link runs to the start of the set-up" {
  with_servers(() => {
    serve_june(waves: swell)
    expect grind_and_weld("60", setup: "30").exit_code == 0
    expect first_row() == "2021-06-01,finished,390,210,180,120,60"
  })
}

test "each of three linked tasks starts as early as it can" {
  with_servers(() => {
    rows = "Seal,60,2.5,0.5,no,\nHeat,60,2.5,1.0,no,30\nWeld,120,1.5,1.0,no,30\n"
    serve_june(waves: swell)
    result = run_job(with_link + rows)
    expect result.exit_code == 0 and first_row() == "2021-06-01,finished,360,240,120,60,30,30"
    expect result.stdout.contains("Share\n1-3: Seal + Heat + Weld  0d 02h 00m   100%\n\n")

    serve_june(waves: swell, currents: "0.1 0.1 0.9")
    expect run_job(with_link + rows).exit_code == 0
    expect first_row() == "2021-06-01,finished,420,240,180,180,0,0"
  })
}

test "a group that doesn't fit before missing data isn't started" {
  with_servers(() => {
    (waves, currents) = each((swell, "0.1 0.1 null"), (swell_with_a_null, ""))
    serve_june(waves, currents)
    result = grind_and_weld("180")
    expect result.exit_code == 1 and first_row() == "2021-06-01,missing_data,120,0,120,120,"
    expect result.stdout.ends_with("  They waited longest for task 1-2: Grind + Weld.\n")
  })
}

test "a link may be kept across a bridged gap" {
  with_servers(() => {
    serve_june(waves: swell_with_a_null)
    result = grind_and_weld("180", options: "--bridge-waves 60")
    expect result.exit_code == 0 and third_line(result) == "{crossed} 1."
    expect first_row() == "2021-06-01,finished,360,180,180,0,180"
  })
}

// ## Working hours

fn clean_in_shifts(hours: Str, minutes: Int, setup: Str = "") -> CommandResult {
  serve_june()
  run_job("{with_setup}Clean,{minutes},1.5,0.5,yes,{setup}\n", "{one_date} --hours {hours}")
}

test "work stops when the shift ends, and carries on in the next" {
  with_servers(() => {
    result = clean_in_shifts("06:00..18:00", 900)
    expect result.exit_code == 0 and first_row() == "2021-06-01,finished,1980,900,1080,1080"
    expect result.stdout.contains("\nNo waiting               0d 15h 00m            1\n")
    expect result.stdout.contains("  2\nMean wait outside 06:00..18:00 UTC: 0d 18h 00m.\n\n")

    expect clean_in_shifts("06:00..18:00", 720).exit_code == 0
    expect first_row() == "2021-06-01,finished,1080,720,360,360"
    expect clean_in_shifts("06:00..18:00", 721).exit_code == 0
    expect first_row() == "2021-06-01,finished,1801,721,1080,1080"
  })
}

test "the next shift begins with a set-up" {
  with_servers(() => {
    result = clean_in_shifts("06:00..18:00", 900, setup: "30")
    expect result.exit_code == 0 and first_row() == "2021-06-01,finished,2040,960,1080,1080"
    expect result.stdout.contains("""
      Worst (from 2021-06-01)  1d 10h 00m            2
      Mean time lost to setting up again: 0d 00h 30m.
      Mean wait outside 06:00..18:00 UTC: 0d 18h 00m.

      Waiting for task
      """)
  })
}

test "a shift isn't broken by midnight" {
  with_servers(() => {
    result = clean_in_shifts("20:00..04:00", 600, setup: "30")
    expect result.exit_code == 0 and first_row() == "2021-06-01,finished,1620,660,960,960"
    expect result.stdout.contains("\nMean wait outside 20:00..04:00 UTC: 0d 16h 00m.\n")
  })
}

test "a wait is charged to the next task, whether it's for the shift or the sea" {
  with_servers(() => {
    serve_june(waves: "1.0 1.0 1.0 2.0 1.0 1.0 1.0 1.0 2.0")
    rows = "Clean,60,1.5,0.5,yes\nCut,120,1.5,0.5,yes\n"
    result = run_job(header + rows, "{one_date} --hours 06:00..18:00")
    expect result.exit_code == 0 and first_row() == "2021-06-01,finished,660,180,480,360,120"
    expect result.stdout.contains("\nMean wait outside 06:00..18:00 UTC: 0d 06h 00m.\n")
  })
}

test "the line on the hours is there even if no replay waited outside them" {
  with_servers(() => {
    expect clean_in_shifts("00:00..12:00", 720).stdout
      .contains("\nMean wait outside 00:00..12:00 UTC: 0d 00h 00m.\n\nNo finished replay had to")
  })
}

test "the line on the hours is left out if no replay finished" {
  with_servers(() => {
    serve_june(waves: "2.0 ".repeat(hours_in_june))
    result = run_job(weld_job(720), "{one_date} --hours 06:00..18:00")
    expect result.exit_code == 1 and first_row() == "2021-06-01,end_of_record,43200,0,43200,43200"
    expect not result.stdout.contains("Mean wait outside")
  })
}
