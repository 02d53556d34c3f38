// The replays from all of the starting dates, and the figures that are drawn from them.
part proofs/trials

import time { Date }
import ./calendar
import ./job { Group, Task }
import ./replay { Plan, Replay }
import ./stage { Turn }

pub data Trial { date: Date, replay: Replay }

pub type Percent = Int where 1 <= it <= 100

// The minutes that some replays waited for the tasks of one group.
pub data GroupWait { group: Group, minutes: Int }

// Says whether there's one replay from each date's midnight, and each keeps the plan's rules.
pub spec fn are_replays_of(trials: [Trial], plan: Plan, dates: [Date]) -> Bool {
  trials.size == dates.size and every i, trial in trials {
    trial.date == dates[i]
      and trial.replay.start * 60_000_000 == dates[i].start_of_day().micros()
      and plan.is_followed_by(trial.replay)
  }
}

pub fn run(plan: Plan, dates: [Date]) -> List<Trial> {
  claim are_replays_of(result, plan, dates)

  dates.map(date => Trial { date, replay: plan.replay(calendar.midnight(date)) })
}

pub fn Trial.is_finished(self) -> Bool {
  // Other claims call this, so a slip here would change them too.
  claim result == (@replay.ending is not :missing_data | :end_of_record)

  @replay.ending is :finished
}

// Returns the shortest duration that at least `percent` of the finished replays kept within.
pub fn duration_at(trials: [Trial], percent: Percent) -> Int? {
  claim (result is none) == (trials.count(trial => trial.is_finished()) == 0)
  claim if result is some(duration) {
    100 * finished_within(trials, duration) >= percent * trials.count(trial => trial.is_finished())
      and 100 * finished_within(trials, duration - 1)
        < percent * trials.count(trial => trial.is_finished())
  }

  durations = trials.filter(trial => trial.is_finished()).map(trial => trial.replay.duration())
  percentile(durations, percent)
}

pub spec fn finished_within(trials: [Trial], minutes: Int) -> Int {
  trials.count(
    trial => trial.replay.ending is :finished and trial.replay.end - trial.replay.start <= minutes
  )
}

fn percentile(values: [Size], percent: Percent) -> Int? {
  claim (result is none) == values.is_empty()
  claim if result is some(found) {
    100 * values.count(value => value <= found) >= percent * values.size
      and 100 * values.count(value => value <= found - 1) < percent * values.size
  }

  if values.is_empty() { return none }
  rank = (percent * values.size).ceil_div(100)
  values.sorted()[rank - 1]
}

// Returns the position of the replay that lasted longest. If several tie, it's the first of them.
pub fn find_longest(trials: [Trial]) -> Size? {
  claim (result is none) == trials.is_empty()
  claim if result is some(at) {
    at < trials.size and every i, other in trials {
      longer_by = trials[at].replay.duration() - other.replay.duration()
      longer_by > 0 or (longer_by == 0 and at <= i)
    }
  }

  trials.find_max_by(trial => trial.replay.duration())
}

// Lists the job's groups, beginning with the one that was waited for most. Ties keep the job's
// order.
pub fn waits_by_group(trials: [Trial], tasks: [Task]) -> List<GroupWait> {
  require trials.size <= calendar.max_dates

  // Each group is listed once, with all of the minutes that these replays waited for its tasks.
  claim every position in 0..tasks.size {
    result.any(wait => wait.group.first <= position < wait.group.end)
  }

  claim every wait in result {
    wait.group.is_whole(tasks)
      and wait.minutes == trials.sum(trial => waited_for(trial.replay.turns, wait.group))
  }

  claim every j in 0..result.size {
    every i in 0..j {
      result[i].minutes > result[j].minutes
        or (result[i].minutes == result[j].minutes and result[i].group.end <= result[j].group.first)
    }
  }

  claim every wait in result {
    0 <= wait.minutes <= trials.sum(trial => trial.replay.waiting)
  }

  // No minute of waiting is lost or counted twice.
  claim if every trial in trials { trial.replay.turns.size <= tasks.size } {
    result.sum(wait => wait.minutes) == trials.sum(trial => trial.replay.waiting)
  }

  waits = job.groups_of(tasks).map(group => {
    GroupWait { group, minutes: trials.sum(trial => trial.wait_for(group)) }
  })

  proof waits_add_up(trials, waits, tasks.size)
  waits.sorted_by(wait => -wait.minutes)
}

pub spec fn waited_for(turns: [Turn], group: Group) -> Int {
  turns[min(group.first, turns.size)..min(group.end, turns.size)].sum(turn => turn.waiting)
}

// A replay didn't wait for the tasks that it never reached.
fn Trial.wait_for(self, group: Group) -> Int {
  claim result == waited_for(@replay.turns, group) and 0 <= result <= @replay.waiting

  first = min(group.first, @replay.turns.size)
  end = min(group.end, @replay.turns.size)
  var total = 0
  for i in first..end { total += @replay.turns[i].waiting }

  total
}
