// That the ranking neither loses a minute of waiting nor counts one twice.
part of trials

proof fn waits_add_up(trials: [Trial], waits: [GroupWait], task_count: Int) {
  require job.are_in_a_row(waits.map(wait => wait.group), task_count)
  require every wait in waits {
    wait.minutes == trials.sum(trial => waited_for(trial.replay.turns, wait.group))
  }

  claim if every trial in trials { trial.replay.turns.size <= task_count } {
    waits.sum(wait => wait.minutes) == trials.sum(trial => trial.replay.waiting)
  }

  if every trial in trials { trial.replay.turns.size <= task_count } {
    prove every trial in trials {
      trial.replay.waiting == waits.sum(wait => waited_for(trial.replay.turns, wait.group))
    } by {
      turns_add_up(trial.replay.turns, waits, task_count)
    }

    sum_by_rows_or_columns(
      trials,
      waits,
      (trial, wait) => waited_for(trial.replay.turns, wait.group),
      trial => trial.replay.waiting,
      wait => wait.minutes,
    )
  }
}

proof fn turns_add_up(turns: [Turn], waits: [GroupWait], end: Int) {
  require job.are_in_a_row(waits.map(wait => wait.group), end)
  claim waits.sum(wait => waited_for(turns, wait.group))
    == turns[..min(turns.size, end)].sum(turn => turn.waiting)

  if waits.last() is some(last) {
    turns_add_up(turns, waits[..waits.size - 1], last.group.first)
  }
}
