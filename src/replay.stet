// Replays the whole job from one starting minute.
part proofs/replay

import ./job { Task }
import ./minutes { Minute, MinuteSet }
import ./sea { Sea }
import ./shift { Hours }
import ./stage { Stage, Turn }

// A job, its sea and its hours, with the work that all replays share. `sea` is kept for the claims
// to refer to.
pub type Plan {
  pub readonly stages: List<Stage>,
  recorded: MinuteSet,
  measured_waves: MinuteSet,
  sea: Sea,
  hours: Hours?,  // none if work goes on round the clock
}
  claim every minute: Int { @recorded.has(minute) == @sea.is_recorded(minute) }
  claim every minute: Int {
    @measured_waves.has(minute) == @sea.waves.is_measured(minute)
  }
  claim every each in @stages {
    every minute: Int {
      each.workable.has(minute)
        == (@sea.is_taken_within(each.task.limits, minute) and is_in_hours(@hours, minute))
    }
  }
  claim every i in 0..@stages.size { has_right_starts(@stages, i, @recorded) }

spec fn is_in_hours(hours: Hours?, minute: Int) -> Bool {
  if hours is some(daily) { daily.has(minute) } else { true }
}

spec fn count_outside_hours(hours: Hours?, start: Int, end: Int) -> Int {
  if hours is some(daily) { daily.count_outside(start, end) } else { 0 }
}

// Says whether a task can start just when it has room, and the start of any task that's linked to
// it is in reach.
spec fn has_right_starts(stages: [Stage], position: Int, recorded: MinuteSet) -> Bool {
  if not 0 <= position < stages.size { return false }
  own = stages[position]
  if position + 1 < stages.size and stages[position + 1].task.link is some(link) {
    next = stages[position + 1]
    not own.task.can_pause and not next.task.can_pause and every start: Int {
      own.starts.has(start)
        == (own.has_room(start)
          and next.starts.is_in_reach(start, own.task.window(), link, recorded))
    }
  } else {
    every start: Int { own.starts.has(start) == own.has_room(start) }
  }
}

pub type Ending = finished | missing_data | end_of_record

// `turns` has one turn for each task that the replay reached, in the job's order.
pub type Replay {
  pub readonly start: Minute,
  pub readonly end: Minute,
  pub readonly working: Size,
  pub readonly waiting: Size,
  pub readonly repeated_setup: Size,  // the part of `working` in set-ups after each task's first
  pub readonly outside_hours: Size,   // the part of `waiting` that was outside the hours
  pub readonly turns: List<Turn>,
  pub readonly ending: Ending,
  pub readonly crossed_bridged_gap: Bool,
}
  claim @working + @waiting == @end - @start
  claim @working == @turns.sum(turn => turn.working)
  claim @waiting == @turns.sum(turn => turn.waiting)
  claim @repeated_setup <= @working
  claim @outside_hours <= @waiting
  claim @end == (@turns.last()?.end else @start)

pub fn Replay.duration(self) -> Size {
  claim result == @working + @waiting

  @end - @start
}

pub spec fn Plan.is_for(self, tasks: [Task], sea: Sea, hours: Hours?) -> Bool {
  identical(@sea, sea)
    and @hours == hours
    and @stages.size == tasks.size
    and every i, task in tasks { identical(@stages[i].task, task) }
}

pub fn Plan.new(tasks: [Task], take sea: Sea, hours: Hours? = none) -> Plan {
  proved require job.has_valid_links(tasks)
  claim result.is_for(tasks, old sea, hours)

  recorded = sea.recorded_minutes()
  var stages = tasks.map(task => {
    calm = sea.workable_minutes(task.limits)
    Stage.new(task, if hours is some(daily) { daily.select(calm) } else { calm })
  })

  // Going backward leaves each task just the starts from which the rest of its group can be done.
  // So a replay can take the first start of each task in turn, and never has to go back.
  for i in reverse 1..stages.size {
    invariant every j in 0..i - 1 {
      every start: Int { stages[j].starts.has(start) == stages[j].has_room(start) }
    }

    invariant every j in max(i - 1, 0)..stages.size { has_right_starts(stages, j, recorded) }

    if tasks[i].link is some(link) { stages[i - 1].link_to(stages[i], link, recorded) }
  }

  Plan { stages, recorded, measured_waves: sea.waves.measured_minutes(), sea, hours }
}

// Says whether each turn keeps its task's rules, and begins when the task before it is done.
pub spec fn Plan.allows(self, start: Int, turns: [Turn]) -> Bool {
  turns.size <= @stages.size and every i, turn in turns {
    @stages[i].allows(turn)
      and turn.ready == (if i == 0 { start } else { turns[i - 1].end })
      and (i == 0 or turns[i - 1].progress == @stages[i - 1].task.minutes)
  }
}

pub spec fn Plan.is_done_by(self, turns: [Turn]) -> Bool {
  turns.size == @stages.size and every i, turn in turns { turn.progress == @stages[i].task.minutes }
}

// Once a task has been started, one that's linked to it is started in time, and is done. So a group
// is done whole or isn't started.
pub spec fn Plan.keeps_links(self, turns: [Turn]) -> Bool {
  every i in 1..@stages.size {
    task = @stages[i].task
    if task.link is some(link) and i <= turns.size and turns[i - 1].working > 0 {
      i < turns.size
        and turns[i].progress == task.minutes
        and 0 <= turns[i].end - task.window() - turns[i - 1].end <= link
    }
  }
}

// All of the rules for a replay.
pub spec fn Plan.is_followed_by(self, replay: Replay) -> Bool {
  @allows(replay.start, replay.turns)
    and (replay.ending is :finished) == @is_done_by(replay.turns)
    and @keeps_links(replay.turns)
    and @ends_rightly(replay)
    and replay.outside_hours == count_outside_hours(@hours, replay.start, replay.end)
    and replay.crossed_bridged_gap
      == any minute in replay.start..replay.end { @sea.is_bridged(minute) }
}

// A replay never crosses missing data, and nothing else stops it early.
pub spec fn Plan.ends_rightly(self, replay: Replay) -> Bool {
  (every minute in replay.start..replay.end { @sea.is_recorded(minute) })
    and (replay.ending is :finished or not @sea.is_recorded(replay.end))
    and (replay.ending is :finished
      or (replay.ending is :missing_data)
        == any minute: Int { minute >= replay.end and @sea.is_recorded(minute) })
}

pub fn Plan.replay(self, start: Minute) -> Replay {
  claim result.start == start and @is_followed_by(result)

  // Apart from repeated set-ups, one that finished worked for each task's minutes and one set-up.
  claim if result.ending is :finished {
    result.working - result.repeated_setup == @stages.sum(each => each.task.window())
  }

  // Nobody is caught by the sea, or by the end of the shift, partway through a task that can't
  // pause.
  claim every i, turn in result.turns {
    task = @stages[i].task
    if not task.can_pause and turn.working > 0 {
      began = turn.end - task.minutes - task.setup
      began >= turn.ready and every minute in began..turn.end {
        @sea.is_taken_within(task.limits, minute) and is_in_hours(@hours, minute)
      }
    }
  }

  // A task that can pause is neither advanced nor set up outside the hours.
  claim every i, turn in result.turns {
    every minute in turn.ready..turn.end {
      if @stages[i].is_set_up(turn.ready, minute) {
        every busy in minute - @stages[i].task.setup..=minute { is_in_hours(@hours, busy) }
      }
    }
  }

  // No task is charged less waiting than the time that its turn spent outside the hours.
  claim every turn in result.turns {
    count_outside_hours(@hours, turn.ready, turn.end) <= turn.waiting
  }

  deadline = @recorded.first_absent(start)
  var turns = List<Turn>(), now = start, ending = Ending.finished
  var working: Size = 0, waiting: Size = 0, repeated_setup: Size = 0
  for done, next in @stages {
    invariant turns.size == done and @allows(start, turns) and ending is :finished
    invariant every i, turn in turns { turn.progress == @stages[i].task.minutes }
    invariant start <= now <= deadline
      and now == if done == 0 { start } else { turns[done - 1].end }
    invariant working - repeated_setup == @stages[..done].sum(each => each.task.window())

    // Each link so far was kept, and the next one still can be.
    invariant every i in 1..done {
      if @stages[i].task.link is some(link) {
        0 <= turns[i].end - @stages[i].task.window() - turns[i - 1].end <= link
      }
    }

    invariant if 0 < done < @stages.size and @stages[done].task.link is some(link) {
      not @stages[done].task.can_pause and @stages[done].starts.is_in_reach(now, 0, link, @recorded)
    }

    invariant waiting == turns.sum(turn => turn.waiting) and working + waiting == now - start
    invariant count_outside_hours(@hours, start, now) <= waiting

    turn = next.work(now, deadline)
    proof link_is_kept(self, done, turn, deadline)
    proof outside_hours_are_waiting(self, done, start, turn)
    turns.push(turn)
    now = turn.end
    working += turn.working
    waiting += turn.waiting
    if turn.progress > 0 {
      repeated_setup += turn.working - turn.progress - next.task.setup
    }

    if turn.progress < next.task.minutes {
      ending = if @recorded.has_any_from(now) { :missing_data } else { :end_of_record }
      break
    }
  }

  // All of its minutes are recorded, so any whose waves weren't measured were bridged.
  crossed_bridged_gap = @measured_waves.first_absent(start) < now

  // Nobody works outside the hours, so all of those minutes were waiting.
  outside_hours = if @hours is some(daily) { daily.time_outside(start, now) } else { 0 }
  Replay {
    start,
    end: now,
    working,
    waiting,
    repeated_setup,
    outside_hours,
    turns,
    ending,
    crossed_bridged_gap,
  }
}
