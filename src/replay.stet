// Replays the whole job from one starting minute.
import ./job { Task }
import ./minutes { Minute, MinuteSet }
import ./sea { Sea }
import ./stage { Stage, Turn }

// A job and its sea, with the work that all replays share. `sea` is kept for the claims to refer
// to.
pub type Plan {
  pub readonly stages: List<Stage>,
  recorded: MinuteSet,
  measured_waves: MinuteSet,
  sea: Sea,
}
  claim every minute: Int { @recorded.has(minute) == @sea.is_recorded(minute) }
  claim every minute: Int { @measured_waves.has(minute) == @sea.waves.is_known(minute) }
  claim every each in @stages {
    every minute: Int {
      each.workable.has(minute) == @sea.is_within(each.task.limits, minute)
    }
  }

pub type Ending = finished | missing_data | end_of_record

// `turns` has one turn for each task that the replay reached, in the job's order.
pub type Replay {
  pub readonly start: Minute,
  pub readonly end: Minute,
  pub readonly working: Size,
  pub readonly waiting: Size,
  pub readonly repeated_setup: Size,  // the part of `working` in set-ups after each task's first
  pub readonly turns: List<Turn>,
  pub readonly ending: Ending,
  pub readonly crossed_bridged_gap: Bool,
}
  claim @working + @waiting == @end - @start
  claim @working == @turns.sum(turn => turn.working)
  claim @waiting == @turns.sum(turn => turn.waiting)

pub fn Replay.duration(self) -> Size {
  claim result == @working + @waiting

  @end - @start
}

pub spec fn Plan.is_for(self, tasks: [Task], sea: Sea) -> Bool {
  identical(@sea, sea)
    and @stages.size == tasks.size
    and every i, task in tasks { identical(@stages[i].task, task) }
}

pub fn Plan.new(tasks: [Task], take sea: Sea) -> Plan {
  proved require job.has_valid_links(tasks)
  claim result.is_for(tasks, old sea)

  recorded = sea.recorded_minutes()
  var stages = tasks.map(task => Stage.new(task, sea.workable_minutes(task.limits)))

  // Going backward leaves each task just the starts from which the rest of its group can be done.
  // So a replay can take the first start of each task in turn, and never has to go back.
  for i in reverse 1..stages.size {
    if tasks[i].link is some(link) { stages[i - 1].link_to(stages[i], link, recorded) }
  }

  Plan { stages, recorded, measured_waves: sea.waves.known_minutes(), sea }
}

// Says whether each turn keeps its task's rules, and begins when the task before it is done.
pub spec fn Plan.allows(self, start: Int, turns: [Turn]) -> Bool {
  turns.size <= @stages.size and every i, turn in turns {
    @stages[i].allows(turn)
      and turn.ready == (if i == 0 { start } else { turns[i - 1].end })
      and (i == 0 or turns[i - 1].progress == @stages[i - 1].task.minutes)
  }
}

pub spec fn Plan.is_done_by(self, turns: [Turn]) -> Bool {
  turns.size == @stages.size and every i, turn in turns { turn.progress == @stages[i].task.minutes }
}

// All of the rules for a replay.
pub spec fn Plan.is_followed_by(self, replay: Replay) -> Bool {
  @allows(replay.start, replay.turns)
    and (replay.ending is :finished) == @is_done_by(replay.turns)
    and @ends_rightly(replay)
    and replay.crossed_bridged_gap
      == any minute in replay.start..replay.end { @sea.is_bridged(minute) }
}

// A replay never crosses missing data, and nothing else stops it early.
pub spec fn Plan.ends_rightly(self, replay: Replay) -> Bool {
  (every minute in replay.start..replay.end { @sea.is_recorded(minute) })
    and (replay.ending is :finished or not @sea.is_recorded(replay.end))
    and (replay.ending is :finished
      or (replay.ending is :missing_data)
        == any minute: Int { minute >= replay.end and @sea.is_recorded(minute) })
}

pub fn Plan.replay(self, start: Minute) -> Replay {
  claim result.start == start and @is_followed_by(result)

  // It ends when its last turn does, and one that finished has done all of the job's minutes and
  // set up once for each task, apart from its repeated set-ups.
  claim result.end == (result.turns.last()?.end else start)
  claim if result.ending is :finished {
    result.working - result.repeated_setup
      == @stages.sum(each => each.task.setup + each.task.minutes)
  }

  // Nobody is caught by the sea partway through a task that can't pause.
  claim every i, turn in result.turns {
    task = @stages[i].task
    if not task.can_pause and turn.working > 0 {
      began = turn.end - task.minutes - task.setup
      began >= turn.ready
        and every minute in began..turn.end { @sea.is_within(task.limits, minute) }
    }
  }

  deadline = @recorded.first_absent(start)
  var turns = List<Turn>(), now = start, ending = Ending.finished
  var working: Size = 0, waiting: Size = 0, repeated_setup: Size = 0
  for done, next in @stages {
    invariant turns.size == done and @allows(start, turns) and ending is :finished
    invariant every i, turn in turns { turn.progress == @stages[i].task.minutes }
    invariant start <= now <= deadline
      and now == if done == 0 { start } else { turns[done - 1].end }
    invariant working == turns.sum(turn => turn.working)
    invariant waiting == turns.sum(turn => turn.waiting) and working + waiting == now - start

    turn = next.work(now, deadline)
    turns.push(turn)
    now = turn.end
    working += turn.working
    waiting += turn.waiting
    if turn.progress > 0 {
      repeated_setup += turn.working - turn.progress - next.task.setup
    }

    if turn.progress < next.task.minutes {
      ending = if @recorded.has_any_from(now) { :missing_data } else { :end_of_record }
      break
    }
  }

  // All of its minutes are recorded, so any whose waves weren't measured were bridged.
  crossed_bridged_gap = @measured_waves.first_absent(start) < now
  Replay { start, end: now, working, waiting, repeated_setup, turns, ending, crossed_bridged_gap }
}
