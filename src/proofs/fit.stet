// What fitting in the hours means for the replays, in any sea, and the lemmas that the check needs.
part of fit

import ../replay { Plan, Replay }
import ../sea { Sea }
import ../stage { Stage, Turn }

// If a replay finished, in any sea, then its job fits in its hours.
pub proof fn no_sea_helps_a_misfit(
  plan: Plan,
  tasks: [Task],
  sea: Sea,
  hours: Hours,
  replay: Replay,
) {
  require plan.is_for(tasks, sea, hours) and plan.is_followed_by(replay)
  require replay.ending is :finished
  claim all_fit(tasks, hours, tasks.size)

  prove every i in 0..tasks.size { can_ever_start(tasks, hours, i) } by {
    start = replay.turns[i].end - shortest_spell_of(tasks[i])
    planned_start_fits(plan, tasks, sea, hours, i, start)
    days_are_alike(tasks, hours, i, start, start.floor_mod(minutes_per_day))
  }
}

proof fn planned_start_fits(
  plan: Plan,
  tasks: [Task],
  sea: Sea,
  hours: Hours,
  position: Int,
  start: Int,
) {
  require plan.is_for(tasks, sea, hours)
  require 0 <= position < tasks.size and plan.stages[position].starts.has(start)
  claim can_start(tasks, hours, position, start)
  decreases tasks.size - position

  if position + 1 < tasks.size and tasks[position + 1].link is some(link) {
    end = start + tasks[position].window()
    prove any next in end..=end + link { plan.stages[position + 1].starts.has(next) }
    prove every next in end..=end + link {
      if plan.stages[position + 1].starts.has(next) { can_start(tasks, hours, position + 1, next) }
    } by {
      planned_start_fits(plan, tasks, sea, hours, position + 1, next)
    }
  }
}

// No record is endless, so this is a calm that's long enough for the tasks from `position` on. Each
// gets a day for each of its minutes, and a week to wait for its link.
spec fn long_enough(tasks: [Task], position: Int) -> Int {
  claim result >= 0
  decreases max(tasks.size - position, 0)

  if not 0 <= position < tasks.size { return 0 }
  task = tasks[position]
  10_080 + task.setup + task.minutes * minutes_per_day + long_enough(tasks, position + 1)
}

spec fn is_calm(sea: Sea, tasks: [Task], start: Int, end: Int) -> Bool {
  every task in tasks {
    every minute in start..end { sea.is_taken_within(task.limits, minute) }
  }
}

// If a job fits in its hours, then a replay finishes if the sea stays calm for long enough.
pub proof fn a_calm_lets_it_finish(
  plan: Plan,
  tasks: [Task],
  sea: Sea,
  hours: Hours,
  replay: Replay,
) {
  require plan.is_for(tasks, sea, hours) and plan.is_followed_by(replay)
  require all_fit(tasks, hours, tasks.size)
  require is_calm(sea, tasks, replay.start, replay.start + long_enough(tasks, 0))
  claim replay.ending is :finished

  if not replay.turns.is_empty() {
    keeps_time(plan, tasks, sea, hours, replay, replay.turns.size - 1)
  }

  if not tasks.is_empty() { prove sea.is_taken_within(tasks[0].limits, replay.end) }
}

// Each turn leaves enough of the calm for the tasks after it.
proof fn keeps_time(
  plan: Plan,
  tasks: [Task],
  sea: Sea,
  hours: Hours,
  replay: Replay,
  position: Int,
) {
  spec calm_end = replay.start + long_enough(tasks, 0)

  require plan.is_for(tasks, sea, hours) and plan.is_followed_by(replay)
  require all_fit(tasks, hours, tasks.size) and is_calm(sea, tasks, replay.start, calm_end)
  require 0 <= position < replay.turns.size

  claim replay.start <= replay.turns[position].end < calm_end - long_enough(tasks, position + 1)

  decreases position

  if position > 0 { keeps_time(plan, tasks, sea, hours, replay, position - 1) }

  // A linked task waits no longer than its link, and any other waits less than a day to start.
  turn = replay.turns[position]
  if position == 0 or tasks[position].link is none {
    prove every time in 0..minutes_per_day {
      if can_start(tasks, hours, position, time) {
        turn.end + long_enough(tasks, position + 1) < turn.ready + long_enough(tasks, position)
      }
    } by {
      turn_is_short(plan, tasks, sea, hours, position, turn, time)
    }
  }
}

proof fn turn_is_short(
  plan: Plan,
  tasks: [Task],
  sea: Sea,
  hours: Hours,
  position: Int,
  turn: Turn,
  time: Int,
) {
  require plan.is_for(tasks, sea, hours) and can_start(tasks, hours, position, time)
  require plan.stages[position].allows(turn)
  require is_calm(sea, tasks, turn.ready, turn.ready + long_enough(tasks, position))
  claim turn.end + long_enough(tasks, position + 1) < turn.ready + long_enough(tasks, position)

  task = tasks[position]
  start = turn.ready + (time - turn.ready).floor_mod(minutes_per_day)
  days = if task.can_pause { task.minutes } else { 1 }
  prove every day in 0..days {
    plan.stages[position].starts.has(start + day * minutes_per_day)
  } by {
    days_are_alike(tasks, hours, position, time, start + day * minutes_per_day)
    calm_start_is_planned(plan, tasks, sea, hours, position, start + day * minutes_per_day)
  }

  prove plan.stages[position].starts.has(start + 0 * minutes_per_day)
  if task.can_pause {
    advances_daily(plan.stages[position], turn.ready, start, days, turn.end - 1)
  }
}

proof fn calm_start_is_planned(
  plan: Plan,
  tasks: [Task],
  sea: Sea,
  hours: Hours,
  position: Int,
  start: Int,
) {
  require plan.is_for(tasks, sea, hours) and can_start(tasks, hours, position, start)

  spec task = tasks[position]
  spec end = start + shortest_spell_of(task)

  require is_calm(sea, tasks, start, end + long_enough(tasks, position + 1))

  claim plan.stages[position].starts.has(start)

  decreases tasks.size - position

  prove plan.stages[position].has_room(start)
  if position + 1 < tasks.size and tasks[position + 1].link is some(link) {
    prove every next in end..=end + link {
      if can_start(tasks, hours, position + 1, next) { plan.stages[position].starts.has(start) }
    } by {
      calm_start_is_planned(plan, tasks, sea, hours, position + 1, next)
      prove every minute in start..next { sea.is_recorded(minute) } by {
        prove sea.is_taken_within(task.limits, minute)
      }
    }
  }
}

// A task that can pause, and can start at the same time each day, advances on each of those days.
proof fn advances_daily(stage: Stage, ready: Int, start: Int, days: Int, end: Int) {
  require stage.task.can_pause and ready <= start
  require every day in 0..days { stage.starts.has(start + day * minutes_per_day) }
  claim if end > start + stage.task.setup + (days - 1) * minutes_per_day {
    stage.count_set_up(ready, end) >= days
  }

  decreases max(end - ready, 0)

  last = start + (days - 1) * minutes_per_day
  if days > 0 and end > last + stage.task.setup {
    advances_daily(
      stage,
      ready,
      start,
      if end - 1 == last + stage.task.setup { days - 1 } else { days },
      end - 1,
    )
  }
}

// ## For the proof of `starts_of`, and those above

// This is `Task.shortest_spell` for the proofs, in which no sum is too long.
spec fn shortest_spell_of(task: Task) -> Int {
  task.setup + if task.can_pause { 1 } else { task.minutes }
}

// No shift lasts for a whole day, so a task can't start if its shortest spell does.
proof fn spell_is_under_a_day(tasks: [Task], hours: Hours, position: Size) {
  require position < tasks.size
  claim every start: Int {
    if can_start(tasks, hours, position, start) {
      shortest_spell_of(tasks[position]) < minutes_per_day
    }
  } by {
    prove not hours.has(start + (hours.end - start).floor_mod(minutes_per_day))
  }
}

proof fn days_are_alike(tasks: [Task], hours: Hours, position: Int, start: Int, other: Int) {
  require can_start(tasks, hours, position, start)
  require (other - start).floor_mod(minutes_per_day) == 0
  claim can_start(tasks, hours, position, other)
  decreases max(tasks.size - position, 0)

  length = shortest_spell_of(tasks[position])
  prove every minute in other..other + length { hours.has(minute) } by {
    prove hours.has(minute - other + start)
  }

  if position + 1 < tasks.size and tasks[position + 1].link is some(link) {
    prove every next in start + length..=start + length + link {
      if can_start(tasks, hours, position + 1, next) {
        can_start(tasks, hours, position + 1, next - start + other)
      }
    } by {
      days_are_alike(tasks, hours, position + 1, next, next - start + other)
    }
  }
}

proof fn next_is_near(
  starts: MinuteSet,
  tasks: [Task],
  hours: Hours,
  position: Int,
  ready: Int,
  link: Int,
) {
  require are_starts(starts, tasks, hours, position) and ready >= 0

  spec time = ready % minutes_per_day
  claim (any next in ready..=ready + link { can_start(tasks, hours, position, next) })
    == any near in time..=time + link { starts.has(near) }

  prove every next in ready..=ready + link {
    if can_start(tasks, hours, position, next) {
      starts.has(time + (next - ready) % minutes_per_day)
    }
  } by {
    days_are_alike(tasks, hours, position, next, time + (next - ready) % minutes_per_day)
  }

  prove every near in time..=time + link {
    if starts.has(near) { can_start(tasks, hours, position, near - time + ready) }
  }
}
