// Replays the whole job from one starting minute.
import ./job { Task }
import ./minutes { Minute, MinuteSet }
import ./sea { Sea }
import ./stage { Stage, Turn }

// A job and its sea, with the work that all replays share. `sea` is kept for the claims to refer
// to.
pub type Plan { pub readonly stages: List<Stage>, recorded: MinuteSet, sea: Sea }
  claim every minute: Int { @recorded.has(minute) == @sea.is_recorded(minute) }
  claim every each in @stages {
    every minute: Int {
      each.workable.has(minute) == @sea.is_within(each.task.limits, minute)
    }
  }

pub type Ending = finished | missing_data | end_of_record

// `turns` has one turn for each task that the replay reached, in the job's order.
pub type Replay {
  pub readonly start: Minute,
  pub readonly end: Minute,
  pub readonly working: Size,
  pub readonly waiting: Size,
  pub readonly turns: List<Turn>,
  pub readonly ending: Ending,
}
  claim @working + @waiting == @end - @start
  claim @working == @turns.sum(turn => turn.working)
  claim @waiting == @turns.sum(turn => turn.waiting)

pub fn Replay.duration(self) -> Size {
  claim result == @working + @waiting

  @end - @start
}

pub fn Plan.new(tasks: [Task], take sea: Sea) -> Plan {
  claim result.stages.size == tasks.size and identical(result.sea, old sea)
  claim every i, task in tasks { identical(result.stages[i].task, task) }

  stages = tasks.map(task => Stage { task, workable: sea.workable_minutes(task.limits) })
  Plan { stages, recorded: sea.recorded_minutes(), sea }
}

// Says whether each turn keeps its task's rules, and begins when the task before it is done.
pub spec fn Plan.allows(self, start: Int, turns: [Turn]) -> Bool {
  turns.size <= @stages.size and every i, turn in turns {
    @stages[i].allows(turn)
      and turn.ready == (if i == 0 { start } else { turns[i - 1].end })
      and (i == 0 or turns[i - 1].working == @stages[i - 1].task.minutes)
  }
}

pub spec fn Plan.is_done_by(self, turns: [Turn]) -> Bool {
  turns.size == @stages.size and every i, turn in turns { turn.working == @stages[i].task.minutes }
}

pub fn Plan.replay(self, start: Minute) -> Replay {
  claim result.start == start and @allows(start, result.turns)
  claim (result.ending is :finished) == @is_done_by(result.turns)

  // A replay never crosses missing data, and nothing else stops it early.
  claim every minute in start..result.end { @sea.is_recorded(minute) }
  claim result.ending is :finished or not @sea.is_recorded(result.end)
  claim result.ending is :finished
    or (result.ending is :missing_data)
      == any minute: Int { minute >= result.end and @sea.is_recorded(minute) }

  // Nobody is caught by the sea partway through a task that can't pause.
  claim every i, turn in result.turns {
    task = @stages[i].task
    if not task.can_pause and turn.working > 0 {
      turn.end - task.minutes >= turn.ready and every minute in turn.end - task.minutes..turn.end {
        @sea.is_within(task.limits, minute)
      }
    }
  }

  deadline = @recorded.first_absent(start)
  var turns = List<Turn>(), now = start, ending = Ending.finished
  for done, next in @stages {
    invariant turns.size == done and @allows(start, turns) and ending is :finished
    invariant every i, turn in turns { turn.working == @stages[i].task.minutes }
    invariant start <= now <= deadline
      and now == if done == 0 { start } else { turns[done - 1].end }
    invariant turns.sum(turn => turn.working) + turns.sum(turn => turn.waiting) == now - start

    turn = next.work(now, deadline)
    turns.push(turn)
    now = turn.end
    if turn.working < next.task.minutes {
      ending = if @recorded.has_any_from(now) { :missing_data } else { :end_of_record }
      break
    }
  }

  working = turns.sum(turn => turn.working)
  waiting = turns.sum(turn => turn.waiting)
  Replay { start, end: now, working, waiting, turns, ending }
}
