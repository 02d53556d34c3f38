// The replays from all of the starting dates, and the figures that are drawn from them.
import time { Date }
import ./calendar
import ./replay { Plan, Replay }

pub data Trial { date: Date, replay: Replay }

pub type Percent = Int where 1 <= it <= 100

// The minutes that some replays waited for the task at this position in the job.
pub data TaskWait { position: Size, minutes: Int }

// Says whether there's one replay from each date's midnight, and each keeps the plan's rules.
pub spec fn are_replays_of(trials: [Trial], plan: Plan, dates: [Date]) -> Bool {
  trials.size == dates.size and every i, trial in trials {
    trial.date == dates[i]
      and trial.replay.start * 60_000_000 == dates[i].start_of_day().micros()
      and plan.is_followed_by(trial.replay)
  }
}

pub fn run(plan: Plan, dates: [Date]) -> List<Trial> {
  claim are_replays_of(result, plan, dates)

  dates.map(date => Trial { date, replay: plan.replay(calendar.midnight(date)) })
}

pub fn Trial.is_finished(self) -> Bool { @replay.ending is :finished }

// Returns the shortest duration that at least `percent` of the finished replays kept within.
pub fn duration_at(trials: [Trial], percent: Percent) -> Int? {
  claim (result is none) == (trials.count(trial => trial.is_finished()) == 0)
  claim if result is some(duration) {
    100 * finished_within(trials, duration) >= percent * trials.count(trial => trial.is_finished())
      and 100 * finished_within(trials, duration - 1)
        < percent * trials.count(trial => trial.is_finished())
  }

  durations = trials.filter(trial => trial.is_finished()).map(trial => trial.replay.duration())
  percentile(durations, percent)
}

pub spec fn finished_within(trials: [Trial], minutes: Int) -> Int {
  trials.count(
    trial => trial.replay.ending is :finished and trial.replay.end - trial.replay.start <= minutes
  )
}

fn percentile(values: [Size], percent: Percent) -> Int? {
  claim (result is none) == values.is_empty()
  claim if result is some(found) {
    100 * values.count(value => value <= found) >= percent * values.size
      and 100 * values.count(value => value <= found - 1) < percent * values.size
  }

  if values.is_empty() { return none }
  rank = (percent * values.size).ceil_div(100)
  values.sorted()[rank - 1]
}

// Lists the job's tasks, beginning with the one that was waited for most. Ties keep the job's
// order.
pub fn waits_by_task(trials: [Trial], task_count: Size) -> List<TaskWait> {
  waits = List.filled_by(task_count, position => {
    TaskWait { position, minutes: trials.sum(trial => trial.wait_for(position)) }
  })

  waits.sorted_by(wait => -wait.minutes)
}

// A replay that stopped before this task didn't wait for it.
fn Trial.wait_for(self, position: Size) -> Int { @replay.turns.get(position)?.waiting else 0 }
