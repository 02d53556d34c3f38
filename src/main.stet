// days-lost JOB --years 2015..2024 [--season 04-01..09-30] [--hours 06:00..18:00]
//   [--bridge-waves MINUTES] [--csv FILE]
//
// Fetches wave and current records from WAVES_URL and CURRENTS_URL, replays the job from each date
// of the season, and prints a report.
must only panic explicitly

import cli
import io
import settings
import system
import tasks
import web { Site }
import ./calendar { Season, Years }
import ./export
import ./feed
import ./fit
import ./job { Job, Task }
import ./replay { Plan }
import ./report
import ./sea { Quantity, Sea }
import ./series { MaxGap, Series }
import ./shift { Hours }
import ./trials { Trial }

// Replays a job through years of wave and current records, from WAVES_URL and CURRENTS_URL.
data Options {
  job_file: cli.File,                  // a CSV file with a row for each task
  years: Years,                        // the years to fetch, as in 2015..2024
  season: Season = calendar.all_year,  // the dates to start from, as in 04-01..09-30
  hours: Hours?,                       // the daily shift in UTC, as in 06:00..18:00
  bridge_waves: MaxGap = 0,            // the longest gap in the waves to bridge, from 0 to 360
  csv: cli.File?,                      // where to save a row for each starting date
}

Options is cli.Cli {
  job_file as "JOB",
  years as "--years YEARS",
  season as "--season DAYS",
  hours as "--hours HOURS",
  bridge_waves as "--bridge-waves MINUTES"
}

table Problem      | exit_code: u8 {
  nothing_finished | 1
  bad_input        | 2
  server_failed    | 3
  output_lost      | 4
}

data Failure { problem: Problem, message: LogLine }

fn read_job(file: cli.File) -> Job {
  text = io.read_text(file.path()) catch e { fail Failure { problem: :bad_input, message: "{e}" } }
  job.parse(text) catch e {
    fail Failure { problem: :bad_input, message: "{file}: {system.unquoted_line("{e}")}" }
  }
}

fn check_hours(file: cli.File, job_tasks: [Task], hours: Hours) {
  claim succeeds == fit.all_fit(job_tasks, hours, job_tasks.size)

  group = fit.first_misfit(job_tasks, hours) else return
  label = system.unquoted_line(report.group_label(job_tasks, group))
  fail Failure {
    problem: :bad_input,
    message: "{file}: even in a flat calm, --hours {hours} has no room for task {label}",
  }
}

// A misspelt heading would drop a set-up or a link, and so lower the quote.
fn warn_of_ignored(file: cli.File, headings: [Text]) {
  for heading in headings {
    Log.line("days-lost: warning: {file}: ignoring the column {heading}")
  }
}

fn check_destination(file: cli.File, job_file: cli.File) {
  is_job_file = io.is_same_file(file.path(), job_file.path()) catch e {
    fail Failure { problem: :bad_input, message: "{e}" }
  }

  if is_job_file {
    fail Failure { problem: :bad_input, message: "--csv would overwrite the job" }
  }
}

fn server_sites() -> (Site, Site) {
  urls = (settings.url("WAVES_URL"), settings.url("CURRENTS_URL")) catch e {
    fail Failure { problem: :bad_input, message: "{e}" }
  }

  (some(waves), some(currents)) = urls
    else fail Failure { problem: :bad_input, message: "set both WAVES_URL and CURRENTS_URL" }
  (site_at(waves, "WAVES_URL"), site_at(currents, "CURRENTS_URL"))
}

fn site_at(url: Url, setting: LogLine) -> Site {
  web.site(url) catch e {
    fail Failure { problem: :bad_input, message: "{setting}: {e}" }
  }
}

// Says whether the record is what a fetch of this quantity and these years returned.
spec fn was_fetched(record: Series, quantity: Quantity, site: Site, years: Years) -> Bool {
  any feed.fetch(asked, from, span) returned got {
    asked == quantity and identical(from, site) and span == years and identical(got, record)
  }
}

fn fetch_sea(years: Years, max_wave_gap: MaxGap) -> Sea {
  claim if succeeds {
    any server_sites() returned sites {
      was_fetched(result.waves, :waves, sites.0, years)
        and was_fetched(result.currents, :currents, sites.1, years)
    }
  }

  (waves_site, currents_site) = server_sites()
  (waves, currents) = tasks.all(
    () => feed.fetch(:waves, waves_site, years),
    () => feed.fetch(:currents, currents_site, years),
  ) catch e {
    fail Failure { problem: :server_failed, message: "{e}" }
  }

  Sea { waves, currents, max_wave_gap }
}

// Says whether these are the replays of the job that was read, through the records that were
// fetched, in the hours and from each date that the options ask for.
spec fn are_as_asked(options: Options, job_tasks: [Task], all: [Trial]) -> Bool {
  dates = calendar.starting_dates(options.years, options.season)
  (any read_job(file) returned got {
    identical(file, options.job_file) and identical(got.tasks, job_tasks)
  })
    and any fetch_sea(years, _) returned sea {
      years == options.years
        and sea.max_wave_gap == options.bridge_waves
        and any Plan.new(_, _, _) returned plan {
          plan.is_for(job_tasks, sea, options.hours) and trials.are_replays_of(all, plan, dates)
        }
    }
}

// The user names this file, so it may be a pipe.
fn save(file: cli.File, text: Str) {
  claim never uses files except [io.save_or_print]
  claim never uses Stdout except [io.save_or_print]
  claim if succeeds { io.save_or_print returned _ }

  io.save_or_print(file.path(), add => add(text))
}

fn run(options: Options) {
  // The report and the CSV are made from those replays, so there's neither if a server fails.
  claim before report.summary(listed, season, all, is_bridging, hours) {
    season == options.season
      and is_bridging == (options.bridge_waves > 0)
      and hours == options.hours
      and are_as_asked(options, listed, all)
  }

  claim before export.to_csv(all, count) {
    any read_job(_) returned got {
      count == got.tasks.size and are_as_asked(options, got.tasks, all)
    }
  }

  // The servers are never asked, and so never blamed, for a job that no sea would let finish.
  claim before fetch_sea(_, _) {
    any read_job(_) returned got {
      if options.hours is some(daily) { fit.all_fit(got.tasks, daily, got.tasks.size) }
    }
  }

  // Nothing else is printed or saved, and a run that succeeds has written what was asked for.
  claim never uses Stdout except [io.write_stdout, save]
  claim never uses files except [files.read, save]
  claim before io.write_stdout(bytes) {
    any report.summary(_, _, _, _, _) returned text { bytes == text.bytes }
  }

  claim before save(_, saved) {
    any export.to_csv(_, _) returned text { saved == text }
  }

  claim if succeeds {
    io.write_stdout returned _ and (options.csv is none or save returned _)
  }

  // Only the first mistake is reported, so the order of these steps matters. The warnings come
  // after the hours, so that a job that's refused gets only its error, and before all that isn't
  // about the job. The servers come last, so that none is called for a run that's going to be
  // refused.
  Job { tasks: job_tasks, ignored_headings } = read_job(options.job_file)
  if options.hours is some(daily) { check_hours(options.job_file, job_tasks, daily) }
  warn_of_ignored(options.job_file, ignored_headings)
  if options.csv is some(file) { check_destination(file, options.job_file) }

  dates = calendar.starting_dates(options.years, options.season)
  if dates.is_empty() {
    fail Failure { problem: :bad_input, message: "those years have no date in that season" }
  }

  sea = fetch_sea(options.years, options.bridge_waves)
  all = trials.run(Plan.new(job_tasks, sea, options.hours), dates)
  if options.csv is some(file) {
    save(file, export.to_csv(all, job_tasks.size)) catch e {
      fail Failure { problem: :output_lost, message: "can't save the replays: {e}" }
    }
  }

  is_bridging = options.bridge_waves > 0
  summary = report.summary(job_tasks, options.season, all, is_bridging, options.hours)
  io.write_stdout(summary) catch e {
    fail Failure { problem: :output_lost, message: "the report is incomplete: {e}" }
  }

  if not all.any(trial => trial.is_finished()) {
    fail Failure { problem: :nothing_finished, message: "no replay finished" }
  }
}

fn main() -> u8 {
  // Apart from the help, all output goes through `run`.
  claim never uses Stdout except [run, cli.read, cli.report]
  claim never uses files except [run]

  options = cli.read<Options>("days-lost") catch e { return cli.report(e) }
  run(options) catch e {
    return io.report(e.problem.exit_code, "days-lost: {e.message}")
  }

  0
}
