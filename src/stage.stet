// How one task is done, once the vessel is ready for it.
import ./job { Task }
import ./minutes { Minute, MinuteSet }

// A task, the minutes in which the sea is within its limits, and those in which a spell of work on
// it can start. All replays share the starts, so none has to search the record for a window.
pub type Stage {
  pub readonly task: Task,
  pub readonly workable: ProofOnly<MinuteSet>,
  pub readonly starts: MinuteSet,
}
  claim every start: Int { @starts.has(start) == @has_room(start) }

// Says whether the task's shortest spell would be within its limits, if it began at `start`.
pub spec fn Stage.has_room(self, start: Int) -> Bool {
  @workable.has_all(start, start + if @task.can_pause { 1 } else { @task.minutes })
}

pub fn Stage.new(task: Task, workable: MinuteSet) -> Stage {
  claim identical(result.task, task) and identical(result.workable, workable)

  starts = workable.run_starts(if task.can_pause { 1 } else { task.minutes })
  Stage { task, workable: proof_only(workable), starts }
}

// The time that one replay spends on one task, from when it's ready for it until `end`.
pub data Turn { ready: Minute, end: Minute, working: Size, waiting: Size }

// The rules for a turn. It did the whole task if `working` is the task's length.
pub spec fn Stage.allows(self, turn: Turn) -> Bool {
  turn.working + turn.waiting == turn.end - turn.ready
    and if @task.can_pause { @allows_with_pauses(turn) } else { @allows_unbroken(turn) }
}

// It works in every workable minute and no other, and ends as soon as the task is done.
pub spec fn Stage.allows_with_pauses(self, turn: Turn) -> Bool {
  turn.working == @workable.count(turn.ready, turn.end)
    and turn.working <= @task.minutes
    and (turn.working < @task.minutes or @workable.has(turn.end - 1))
}

// It does all of the task in the first window that's long enough, or else never starts it.
pub spec fn Stage.allows_unbroken(self, turn: Turn) -> Bool {
  length = @task.minutes
  first_window = turn.end - length
  (every start in turn.ready..first_window { not @workable.has_all(start, start + length) })
    and if first_window >= turn.ready and @workable.has_all(first_window, turn.end) {
      turn.working == length
    } else {
      turn.working == 0
    }
}

// Does the task, or as much of it as can be done before `deadline`.
pub fn Stage.work(self, ready: Minute, deadline: Minute) -> Turn {
  proved require ready <= deadline
  claim result.ready == ready and ready <= result.end <= deadline
  claim @allows(result)
  claim result.working == @task.minutes or result.end == deadline

  (end, working) = if @task.can_pause {
    @starts.collect(ready, deadline, @task.minutes)
  } else if @starts.first_present(ready) is some(start) and deadline - start >= @task.minutes {
    (start + @task.minutes, @task.minutes)
  } else {
    (deadline, 0)
  }

  Turn { ready, end, working, waiting: end - ready - working }
}
