// days-lost JOB --years 2015..2024 [--season 04-01..09-30] [--csv FILE]
//
// Fetches wave and current records from WAVES_URL and CURRENTS_URL, replays the job from each date
// of the season, and prints a report.
import cli
import io
import settings
import system
import tasks
import ./calendar { Season, Years }
import ./export
import ./feed
import ./job { Task }
import ./replay { Plan }
import ./report
import ./sea { Sea }
import ./trials

// Replays a job through years of wave and current records, from WAVES_URL and CURRENTS_URL.
data Options {
  job_file: cli.File,                  // a CSV file with a row for each task
  years: Years,                        // the years to fetch, as in 2015..2024
  season: Season = calendar.all_year,  // the dates to start from, as in 04-01..09-30
  csv: cli.File?,                      // where to save a row for each starting date
}

Options is cli.Cli {
  job_file as "JOB", years as "--years YEARS", season as "--season DAYS"
}

table Problem      | exit_code: u8 {
  nothing_finished | 1
  bad_input        | 2
  server_failed    | 3
  output_lost      | 4
}

data Failure { problem: Problem, message: LogLine }

fn read_job(file: cli.File) -> List<Task> {
  text = io.read_text(file.path()) catch e { fail Failure { problem: :bad_input, message: "{e}" } }
  job.parse(text) catch e {
    fail Failure { problem: :bad_input, message: "{file}: {system.unquoted_line("{e}")}" }
  }
}

fn check_destination(file: cli.File, job_file: cli.File) {
  is_job_file = io.is_same_file(file.path(), job_file.path()) catch e {
    fail Failure { problem: :bad_input, message: "{e}" }
  }

  if is_job_file {
    fail Failure { problem: :bad_input, message: "--csv would overwrite the job" }
  }
}

fn server_urls() -> (Url, Url) {
  urls = (settings.url("WAVES_URL"), settings.url("CURRENTS_URL")) catch e {
    fail Failure { problem: :bad_input, message: "{e}" }
  }

  (some(waves), some(currents)) = urls
    else fail Failure { problem: :bad_input, message: "set both WAVES_URL and CURRENTS_URL" }
  (waves, currents)
}

fn fetch_sea(years: Years) -> Sea {
  (waves_url, currents_url) = server_urls()
  (waves, currents) = tasks.all(
    () => feed.fetch(:waves, waves_url, years),
    () => feed.fetch(:currents, currents_url, years),
  ) catch e {
    fail Failure { problem: :server_failed, message: "{e}" }
  }

  Sea { waves, currents }
}

fn run(options: Options) {
  job_tasks = read_job(options.job_file)
  if options.csv is some(file) { check_destination(file, options.job_file) }

  dates = calendar.starting_dates(options.years, options.season)
  if dates.is_empty() {
    fail Failure { problem: :bad_input, message: "those years have no date in that season" }
  }

  all = trials.run(Plan.new(job_tasks, fetch_sea(options.years)), dates)
  if options.csv is some(file) {
    io.save(file.path(), export.to_csv(all, job_tasks.size)) catch e {
      fail Failure { problem: :output_lost, message: "can't save the replays: {e}" }
    }
  }

  io.write_stdout(report.summary(job_tasks, options.season, all)) catch e {
    fail Failure { problem: :output_lost, message: "the report is incomplete: {e}" }
  }

  if not all.any(trial => trial.is_finished()) {
    fail Failure { problem: :nothing_finished, message: "no replay finished" }
  }
}

fn main() -> u8 {
  options = cli.read<Options>("days-lost") catch e { return cli.report(e) }
  run(options) catch e {
    return io.report(e.problem.exit_code, "days-lost: {e.message}")
  }

  0
}
