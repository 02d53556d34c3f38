// How one task is done, once the vessel is ready for it.
part proofs/stage

import ./job { Task, UpToAWeek }
import ./minutes { Minute, MinuteSet }

// A task, the minutes that are within its limits and the working hours, and those in which a spell
// of work on it can start. All replays share the starts, so none has to search the record for a
// window.
pub type Stage {
  pub readonly task: Task,
  pub readonly workable: ProofOnly<MinuteSet>,
  pub readonly starts: MinuteSet,
}
  // A link can rule out more starts, but only for a task that can't pause.
  claim every start: Int {
    if @starts.has(start) { @has_room(start) } else { not (@task.can_pause and @has_room(start)) }
  }

// Says whether the task's shortest spell would all be workable, if it began at `start`.
pub spec fn Stage.has_room(self, start: Int) -> Bool {
  @workable.has_all(start, start + @task.setup + if @task.can_pause { 1 } else { @task.minutes })
}

pub fn Stage.new(task: Task, workable: MinuteSet) -> Stage {
  claim identical(result.task, task) and identical(result.workable, workable)
  claim every start: Int { result.starts.has(start) == result.has_room(start) }

  starts = task.shortest_spell().map(length => workable.run_starts(length)) else MinuteSet.new()
  Stage { task, workable: proof_only(workable), starts }
}

// Keeps only the starts that let `next` start within `link` minutes of this task's end, with no
// missing data on the way.
pub fn Stage.link_to(edit self, next: Stage, link: UpToAWeek, recorded: MinuteSet) {
  proved require not @task.can_pause
  proved require every minute: Int {
    if next.starts.has(minute) { recorded.has(minute) }
  }

  claim identical(@task, old @task) and identical(@workable, old @workable)
  claim every start: Int {
    @starts.has(start)
      == ((old @starts).has(start)
        and next.starts.is_in_reach(start, @task.window(), link, recorded))
  }

  length = @task.shortest_spell() else return
  @starts = @starts.intersection(next.starts.approaches(length, link, recorded))
}

// The time that one replay spends on one task, from when it's ready for it until `end`. `progress`
// is the part of `working` that advanced the task, and the rest went on set-ups.
pub data Turn { ready: Minute, end: Minute, working: Size, waiting: Size, progress: Size }

// The rules for a turn. It did the whole task if `progress` is the task's length.
pub spec fn Stage.allows(self, turn: Turn) -> Bool {
  turn.working + turn.waiting == turn.end - turn.ready
    and if @task.can_pause { @allows_with_pauses(turn) } else { @allows_unbroken(turn) }
}

// Says whether the minute is workable, and so was a whole set-up just before it, since `ready`.
pub spec fn Stage.is_set_up(self, ready: Int, minute: Int) -> Bool {
  minute - @task.setup >= ready and @workable.has_all(minute - @task.setup, minute + 1)
}

// Counts those minutes up to `end`.
pub spec fn Stage.count_set_up(self, ready: Int, end: Int) -> Int {
  claim result >= Int(@is_set_up(ready, end - 1))
  decreases max(end - ready, 0)

  if end <= ready {
    0
  } else {
    @count_set_up(ready, end - 1) + Int(@is_set_up(ready, end - 1))
  }
}

// Counts the unbroken runs that they make.
pub spec fn Stage.count_spells(self, ready: Int, end: Int) -> Int {
  claim result >= 0 and (result == 0) == (@count_set_up(ready, end) == 0)
  decreases max(end - ready, 0)

  if end <= ready { return 0 }
  @count_spells(ready, end - 1) + Int(@is_set_up(ready, end - 1) and not @is_set_up(ready, end - 2))
}

// It advances in every minute that it can be set up for, and no other. It sets up once in each
// spell, and ends as soon as the task is done.
pub spec fn Stage.allows_with_pauses(self, turn: Turn) -> Bool {
  turn.progress == @count_set_up(turn.ready, turn.end)
    and turn.working == turn.progress + @task.setup * @count_spells(turn.ready, turn.end)
    and turn.progress <= @task.minutes
    and (turn.progress < @task.minutes or @is_set_up(turn.ready, turn.end - 1))
}

// It sets up and does all of the task from the first minute that it can start in, or else never
// starts it.
pub spec fn Stage.allows_unbroken(self, turn: Turn) -> Bool {
  length = @task.window()
  first_window = turn.end - length
  (every start in turn.ready..first_window { not @starts.has(start) })
    and if first_window >= turn.ready and @starts.has(first_window) {
      turn.progress == @task.minutes and turn.working == length
    } else {
      turn.progress == 0 and turn.working == 0
    }
}

// Does the task, or as much of it as can be done before `deadline`.
pub fn Stage.work(self, ready: Minute, deadline: Minute) -> Turn {
  proved require ready <= deadline
  claim result.ready == ready and ready <= result.end <= deadline
  claim @allows(result)
  claim result.progress == @task.minutes or result.end == deadline

  // With no set-up, a task that can pause works in every workable minute and no other.
  claim if @task.can_pause and @task.setup == 0 {
    result.working == @workable.count(ready, result.end)
  }

  // A task never advances without a whole set-up, and is never set up for nothing.
  claim if result.progress > 0 {
    result.working >= result.progress + @task.setup
  } else {
    result.working == 0
  }

  (end, progress, spells) = if @task.can_pause {
    @work_with_pauses(ready, deadline)
  } else if @starts.first_present(ready) is some(start)
      and deadline - start - @task.setup >= @task.minutes {
    (start + @task.setup + @task.minutes, @task.minutes, 1)
  } else {
    (deadline, 0, 0)
  }

  working = progress + @task.setup * spells
  Turn { ready, end, working, waiting: end - ready - working, progress }
}

// Returns where it stopped, its progress and the number of spells. A minute advances the task just
// if a spell could have started one set-up earlier, so each run of starts is one spell.
fn Stage.work_with_pauses(self, ready: Minute, deadline: Minute) -> (Minute, Int, Int) {
  proved require @task.can_pause and ready <= deadline

  if deadline - ready <= @task.setup { return (deadline, 0, 0) }

  (stop, progress, spells) = @starts.collect(ready, deadline - @task.setup, @task.minutes)
  proof runs_are_spells(self, ready, stop)
  proof spells_fit(self, ready, stop + @task.setup)
  (stop + @task.setup, progress, spells)
}
