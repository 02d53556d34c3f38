// That no timetable beats a replay, and the lemmas that the replay's own claims need.
part of replay

import ../job { Group }

// ## Timetables

// Says whether a group of tasks that can't pause could be done after `ready`, with each task
// starting at the minute that `timetable` has at its position. This looks only at the job, the sea
// and the hours.
pub spec fn Plan.allows_timetable(self, group: Group, ready: Int, timetable: [Int]) -> Bool {
  group.end <= @stages.size and group.end <= timetable.size and every i in group.first..group.end {
    task = @stages[i].task
    start = timetable[i]
    free = if i == group.first { ready } else { timetable[i - 1] + @stages[i - 1].task.window() }
    not task.can_pause
      and start >= free
      and (i == group.first or (task.link is some(link) and start - free <= link))
      and (every minute in free..start { @sea.is_recorded(minute) })
      and every minute in start..start + task.window() {
        @sea.is_taken_within(task.limits, minute) and is_in_hours(@hours, minute)
      }
  }
}

// If any timetable is allowed for a group that a replay reached, the replay did the whole group,
// and started no task later than that timetable does. A task with no links is a group too.
pub proof fn no_timetable_is_earlier(plan: Plan, replay: Replay, group: Group, timetable: [Int]) {
  require plan.is_followed_by(replay)
  require group.first < replay.turns.size
  require plan.allows_timetable(group, replay.turns[group.first].ready, timetable)
  require group.end == plan.stages.size or plan.stages[group.end].task.link is none
  claim group.end <= replay.turns.size and every i in group.first..group.end {
    task = plan.stages[i].task
    replay.turns[i].progress == task.minutes and replay.turns[i].end - task.window() <= timetable[i]
  }

  ready = replay.turns[group.first].ready
  prove every i in group.first..group.end { plan.stages[i].starts.has(timetable[i]) } by {
    starts_are_kept(plan, group, ready, timetable, i)
  }

  prove every i in group.first..group.end {
    i < replay.turns.size
      and replay.turns[i].progress == plan.stages[i].task.minutes
      and replay.turns[i].end - plan.stages[i].task.window() <= timetable[i]
  } by {
    keeps_up(plan, replay, group, timetable, i)
  }
}

// The plan rules out no start that's part of a timetable.
proof fn starts_are_kept(plan: Plan, group: Group, ready: Int, timetable: [Int], position: Int) {
  require plan.allows_timetable(group, ready, timetable) and group.first <= position < group.end
  require group.end == plan.stages.size or plan.stages[group.end].task.link is none
  claim plan.stages[position].starts.has(timetable[position])
  decreases group.end - position

  prove has_right_starts(plan.stages, position, plan.recorded)
  prove plan.stages[position].has_room(timetable[position])

  if position + 1 < group.end {
    starts_are_kept(plan, group, ready, timetable, position + 1)
    prove plan.recorded.has_all(timetable[position], timetable[position + 1])
  }
}

proof fn keeps_up(plan: Plan, replay: Replay, group: Group, timetable: [Int], position: Int) {
  require plan.is_followed_by(replay)
  require group.first < replay.turns.size and group.first <= position < group.end
  require plan.allows_timetable(group, replay.turns[group.first].ready, timetable)
  require every i in group.first..group.end { plan.stages[i].starts.has(timetable[i]) }

  spec end = timetable[position] + plan.stages[position].task.window()
  claim plan.recorded.has_all(replay.turns[group.first].ready, end)
  claim position < replay.turns.size
    and replay.turns[position].progress == plan.stages[position].task.minutes
    and replay.turns[group.first].ready <= replay.turns[position].end <= end

  decreases position - group.first

  if position > group.first { keeps_up(plan, replay, group, timetable, position - 1) }
}

// ## For the proof of `Plan.replay`

// A task that starts where the plan lets it leaves a linked one in reach, which is then done in
// time.
proof fn link_is_kept(plan: Plan, position: Int, turn: Turn, deadline: Int) {
  require 0 <= position < plan.stages.size and plan.stages[position].allows(turn)
  require turn.ready <= turn.end <= deadline and not plan.recorded.has(deadline)

  spec own = plan.stages[position]

  require turn.progress == own.task.minutes or turn.end == deadline

  claim if not own.task.can_pause
      and own.task.link is some(link)
      and own.starts.is_in_reach(turn.ready, 0, link, plan.recorded) {
    turn.progress == own.task.minutes and 0 <= turn.end - own.task.window() - turn.ready <= link
  }

  claim if position + 1 < plan.stages.size
      and plan.stages[position + 1].task.link is some(link)
      and turn.working > 0 {
    next = plan.stages[position + 1]
    turn.progress == own.task.minutes
      and not next.task.can_pause
      and next.starts.is_in_reach(turn.end, 0, link, plan.recorded)
  }

  prove has_right_starts(plan.stages, position, plan.recorded)
}

// A turn waits through all of its minutes that are outside the hours.
proof fn outside_hours_are_waiting(plan: Plan, position: Int, start: Int, turn: Turn) {
  require 0 <= position < plan.stages.size and plan.stages[position].allows(turn)
  require start <= turn.ready

  spec outside = count_outside_hours(plan.hours, turn.ready, turn.end)
  claim outside <= turn.waiting
  claim count_outside_hours(plan.hours, start, turn.end)
    == count_outside_hours(plan.hours, start, turn.ready) + outside

  if plan.hours is some(daily) { stage.work_is_workable(plan.stages[position], turn) }
}
