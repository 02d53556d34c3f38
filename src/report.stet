// The report that a person reads.
import printf
import unicode { format_table }
import ./calendar { Season }
import ./job { Group, Task }
import ./minutes { minutes_per_day }
import ./shift { Hours }
import ./trials { Percent, Trial }

const typical: Percent = 50
const bad_year: Percent = 90

pub fn summary(
  tasks: [Task],
  season: Season,
  all: [Trial],
  is_bridging: Bool,
  hours: Hours?,
) -> Text {
  require all.size <= calendar.max_dates  // So the sums of their minutes can't overflow.

  // The durations, the means and the ranking are drawn from all of the finished replays, and no
  // others.
  claim before durations(given) { are_the_finished(given, all) }
  claim before means(_, _, given) { are_the_finished(given, all) }
  claim before waiting(_, given) { are_the_finished(given, all) }

  // Nothing comes before the top, which has any warning.
  claim any top(_, given, _, _) returned lines {
    identical(given, all) and result.starts_with(lines)
  }

  finished = all.filter(trial => trial.is_finished())
  var sections: List<Text> = [top(season, all, finished, is_bridging)]
  if durations(finished) is some(figures) {
    sections.push(figures + means(tasks, hours, finished))
    sections.push(waiting(tasks, finished))
    sections.push(seasons(season, all))
  }

  if finished.size < all.size { sections.push(unfinished(tasks, all)) }

  sections.join("\n")
}

spec fn are_the_finished(given: [Trial], all: [Trial]) -> Bool {
  identical(given, all.filter(trial => trial.replay.ending is :finished))
}

fn top(season: Season, all: [Trial], finished: [Trial], is_bridging: Bool) -> Text {
  proved require are_the_finished(finished, all)

  // Figures that leave out more than a tenth of the starting dates never come without the warning.
  spec counted = all.count(trial => trial.replay.ending is :finished)
  claim if 0 < counted and 10 * counted < 9 * all.size {
    result.ends_with("so don't quote from these figures.\n")
  }

  dates = all.size.with_noun("starting date", "starting dates")
  var text = "The season is {season.first.in_words()} to {season.last.in_words()}.\n"
  text.add("Replayed the job from {dates}, and {finished.size} finished.\n")
  if is_bridging {
    crossed = finished.count(trial => trial.replay.crossed_bridged_gap)
    text.add("Finished replays that crossed a bridged gap: {crossed}.\n")
  }

  lost = all.size - finished.size
  if not finished.is_empty() and 10 * lost > all.size {
    text.add("{lost} of the {all.size} replays didn't finish, so don't quote from these figures.\n")
  }

  text
}

// Returns none if no replay finished.
fn durations(finished: [Trial]) -> Text? {
  claim (result is none) == (finished.count(trial => trial.replay.ending is :finished) == 0)
  claim before trials.find_longest(given) { identical(given, finished) }
  claim before trials.duration_at(given, _) { identical(given, finished) }

  // Apart from setting up again, every finished replay worked for the tasks' minutes and one set-up
  // each, as `Plan.replay` claims. So any of them will do, and no sum of the job's can overflow.
  sample = (try finished.first()).replay
  no_waiting = sample.working - sample.repeated_setup

  worst = finished[try trials.find_longest(finished)]
  rows: List<List<Text>> = [
    ["Finished replays", "Duration", "Vessel days"],
    duration_row("No waiting", no_waiting),
    duration_row("Typical (P{typical})", try trials.duration_at(finished, typical)),
    duration_row("Bad year (P{bad_year})", try trials.duration_at(finished, bad_year)),
    duration_row("Worst (from {worst.date})", worst.replay.duration()),
  ]
  format_table(rows, [:left, :right, :right])
}

fn duration_row(label: Str, minutes: Int) -> List<Text> {
  [label, days_and_time(minutes), "{vessel_days(minutes)}"]
}

// A day that's begun is paid for.
fn vessel_days(minutes: Int) -> Int {
  claim (result - 1) * minutes_per_day < minutes <= result * minutes_per_day

  minutes.ceil_div(minutes_per_day)
}

// The lines under the durations, for a job that has set-ups or hours.
fn means(tasks: [Task], hours: Hours?, finished: [Trial]) -> Text {
  require 1 <= finished.size <= calendar.max_dates

  var text = ""
  if tasks.any(task => task.setup > 0) {
    total = finished.sum(trial => trial.replay.repeated_setup)
    text.add("Mean time lost to setting up again: {mean_time(total, finished.size)}.\n")
  }

  if hours is some(daily) {
    total = finished.sum(trial => trial.replay.outside_hours)
    text.add("Mean wait outside {daily} UTC: {mean_time(total, finished.size)}.\n")
  }

  text
}

fn waiting(tasks: [Task], finished: [Trial]) -> Text {
  require finished.size <= calendar.max_dates
  claim before trials.waits_by_group(given, listed) {
    identical(given, finished) and identical(listed, tasks)
  }

  total = finished.sum(trial => trial.replay.waiting)
  if total == 0 { return "No finished replay had to wait.\n" }

  var rows: List<List<Text>> = [["Waiting for task", "Mean wait", "Share"]]
  for wait in trials.waits_by_group(finished, tasks) {
    rows.push([
      group_label(tasks, wait.group),
      mean_time(wait.minutes, finished.size),
      "{rounded(100 * wait.minutes, total)}%",
    ])
  }

  format_table(rows, [:left, :right, :right])
}

fn seasons(season: Season, all: [Trial]) -> Text {
  var rows: List<List<Text>> = [["Season", "Finished", "Unfinished", "Typical", "Worst"]]
  for name, group in all.group_by(trial => season.name_at(trial.date)) {
    finished = group.count(trial => trial.is_finished())
    rows.push([
      name,
      "{finished}",
      "{group.size - finished}",
      trials.duration_at(group, typical).map(days_and_time) else "-",
      trials.duration_at(group, 100).map(days_and_time) else "-",
    ])
  }

  format_table(rows, [:left, :right, :right, :right, :right])
}

// Long replays are the likeliest to be cut off, so this says what leaving them out may hide.
fn unfinished(tasks: [Task], all: [Trial]) -> Text {
  require all.size <= calendar.max_dates

  stopped = all.filter(trial => not trial.is_finished())
  at_gap = stopped.count(trial => trial.replay.ending is :missing_data)
  at_end = stopped.count(trial => trial.replay.ending is :end_of_record)
  var text = "Unfinished replays, which no duration includes\n"
  text.add("  {at_gap} ran into missing data.\n")
  text.add("  {at_end} ran into the end of the record.\n")

  if trials.waits_by_group(stopped, tasks).first() is some(wait) and wait.minutes > 0 {
    text.add("  They waited longest for task {group_label(tasks, wait.group)}.\n")
  }

  if trials.duration_at(all, bad_year) is some(limit) {
    longer = stopped.count(trial => trial.replay.duration() >= limit)
    if longer > 0 {
      text.add("  {longer} had already overrun the bad year, so it may be too low.\n")
    }
  }

  text
}

// Tasks are numbered, since two may have the same name.
pub fn group_label(tasks: [Task], group: Group) -> Text {
  require group.end <= tasks.size

  members = tasks[group.first..group.end]
  numbers = if members.size == 1 { "{group.end}" } else { "{group.first + 1}-{group.end}" }
  "{numbers}: {members.map(task => printf.replace_control_chars(task.name)).join(" + ")}"
}

fn mean_time(total_minutes: Int, count: Int) -> Text {
  require count > 0 and 0 <= total_minutes <= Int.max_value() - count

  days_and_time(rounded(total_minutes, count))
}

// Divides to the nearest whole number. A half is rounded up.
fn rounded(amount: Int, divisor: Int) -> Int {
  require divisor > 0 and 0 <= amount <= Int.max_value() - divisor
  claim (2 * result - 1) * divisor <= 2 * amount < (2 * result + 1) * divisor

  (amount + divisor / 2) / divisor
}

fn days_and_time(minutes: Int) -> Text {
  hours = minutes % minutes_per_day / 60
  "{minutes / minutes_per_day}d {hours.zero_pad(2)}h {(minutes % 60).zero_pad(2)}m"
}
