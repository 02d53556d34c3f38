// The report and the CSV.
import server/scenarios { CommandResult, Peers, read_file, run_command }
import ../helpers { header }
import ../main { Servers, crossed, june, june_report, run_job, serve_june, weld_job, with_servers }

with scenarios
with Peers = Servers {}

// ## The report

test "it reports on a season" {
  with_servers(() => {
    expect run_command(june) == CommandResult { stdout: june_report }
  })
}

test "a season that was written day first is spelled out as it was read" {
  with_servers(() => {
    result = run_command("job.csv --years 2020..2021 --season 01-11..01-03")
    expect result.exit_code == 0
    expect result.stdout.starts_with("The season is 11 January to 3 January.\nReplayed the job ")
  })
}

test "a job that never finishes exits with 1" {
  with_servers(() => {
    result = run_job("{header}Weld,121,1.5,0.3,no\n", "--years 2020..2021")
    expect result.exit_code == 1 and result.stderr == "days-lost: no replay finished\n"
    expect result.stdout.starts_with("""
      The season is 1 January to 31 December.
      Replayed the job from 731 starting dates, and 0 finished.
      """)
  })
}

// ## The warning at the top

const all_june = "--years 2021..2021 --season 06-01..06-30"

// Each entry is a number of days, and their hourly value.
fn run_in_waves(days: [(Size, Str)], options: Str = "") -> CommandResult {
  serve_june(waves: days.map(((count, value)) => "{value} ".repeat(count * 24)).join(""))
  run_job(weld_job(600, can_pause: "yes"), "{all_june} {options}")
}

test "the top warns when a storm runs into the end of the record" {
  with_servers(() => {
    result = run_in_waves([(10, "1.0"), (10, "3.0"), (10, "null")])
    expect result.exit_code == 0 and result.stdout.contains("Bad year (P90)           0d 10h 00m")
    expect result.stdout.starts_with("""
      The season is 1 June to 30 June.
      Replayed the job from 30 starting dates, and 10 finished.
      20 of the 30 replays didn't finish, so don't quote from these figures.


      """)
  })
}

test "the top warns when more than a tenth of the replays start in a gap" {
  with_servers(() => {
    three = run_in_waves([(3, "null"), (27, "1.0")])
    expect three.exit_code == 0 and three.stdout.contains(", and 27 finished.\n\n")

    warning = "4 of the 30 replays didn't finish, so don't quote from these figures."
    four = run_in_waves([(4, "null"), (26, "1.0")])
    expect four.exit_code == 0 and four.stdout.contains(", and 26 finished.\n{warning}\n\n")

    bridged = run_in_waves([(4, "null"), (26, "1.0")], "--bridge-waves 60")
    expect bridged.exit_code == 0
    expect bridged.stdout.contains(", and 26 finished.\n{crossed} 0.\n{warning}\n\n")
  })
}

test "the top warns when more than a tenth of the replays run into a gap" {
  with_servers(() => {
    ten_dates = "--years 2021..2021 --season 06-01..06-10"
    replayed = "The season is 1 June to 10 June.\nReplayed the job from 10 starting dates"
    warning = "2 of the 10 replays didn't finish, so don't quote from these figures."
    serve_june(waves: "1.0 null")
    expect run_job(weld_job(120), ten_dates).stdout.starts_with("{replayed}, and 9 finished.\n\n")

    serve_june(waves: "1.0 null " + "1.0 ".repeat(22) + "null")
    result = run_job(weld_job(120), ten_dates)
    first = "{replayed}, and 8 finished."
    expect result.exit_code == 0 and result.stdout.starts_with("{first}\n{warning}\n\n")
    expect run_job(weld_job(120), "{ten_dates} --bridge-waves 59").stdout
      .starts_with("{first}\n{crossed} 0.\n{warning}\n\n")
    expect run_job(weld_job(120), "{ten_dates} --bridge-waves 60").stdout
      .starts_with("{replayed}, and 10 finished.\n{crossed} 2.\n\n")
  })
}

// ## The CSV

test "--csv saves a row for each starting date" {
  with_servers(() => {
    expect run_command("{june} --csv out.csv") == CommandResult { stdout: june_report }
    expect read_file("out.csv") == """
      start_date,outcome,duration_minutes,working_minutes,waiting_minutes,task_1_waiting_minutes,task_2_waiting_minutes
      2020-06-01,finished,810,270,540,240,300
      2020-06-02,finished,810,270,540,240,300
      2020-06-03,missing_data,0,0,0,0,
      2021-06-01,finished,810,270,540,240,300
      2021-06-02,finished,2250,270,1980,1680,300
      2021-06-03,finished,810,270,540,240,300

      """
  })
}

test "--csv doesn't overwrite the job, and says if it can't save" {
  with_servers(() => {
    expect run_command("{june} --csv ./job.csv")
      == CommandResult { exit_code: 2, stderr: "days-lost: --csv would overwrite the job\n" }
    expect run_command("{june} --csv absent/out.csv").exit_code == 4
  })
}
