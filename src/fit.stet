// Whether a job could be done within the working hours at all, if the sea never held it up.
part proofs/fit

import ./job { Group, Task }
import ./minutes { MinuteSet, Span, minutes_per_day }
import ./shift { Hours }

// Says whether, in an endless flat calm, a spell of work on the task at `position` could begin at
// `start`, and the rest of its group could follow with every link kept.
pub spec fn can_start(tasks: [Task], hours: Hours, position: Int, start: Int) -> Bool {
  decreases max(tasks.size - position, 0)

  if not 0 <= position < tasks.size { return false }
  task = tasks[position]
  end = start + task.setup + if task.can_pause { 1 } else { task.minutes }
  (every minute in start..end { hours.has(minute) })
    and if position + 1 < tasks.size and tasks[position + 1].link is some(link) {
      any next in end..=end + link { can_start(tasks, hours, position + 1, next) }
    } else {
      true
    }
}

spec fn can_ever_start(tasks: [Task], hours: Hours, position: Int) -> Bool {
  any start in 0..24 * 60 { can_start(tasks, hours, position, start) }
}

// Says whether each group that begins before the task at `end` could start at some time of day. A
// task that can pause then gets further in every shift, so its length doesn't matter.
pub spec fn all_fit(tasks: [Task], hours: Hours, end: Int) -> Bool {
  every i, task in tasks {
    if i < end and (i == 0 or task.link is none) { can_ever_start(tasks, hours, i) }
  }
}

// Returns the first group that couldn't be done in these hours, even in an endless flat calm.
pub fn first_misfit(tasks: [Task], hours: Hours) -> Group? {
  claim (result is none) == all_fit(tasks, hours, tasks.size)
  claim if result is some(group) {
    group.is_whole(tasks)
      and all_fit(tasks, hours, group.first)
      and not can_ever_start(tasks, hours, group.first)
  }

  groups = job.groups_of(tasks)
  for i, group in groups {
    invariant all_fit(tasks, hours, if i == 0 { 0 } else { groups[i - 1].end })

    if not group_fits(tasks, hours, group) { return group }
  }

  none
}

// Starting each task as early as it can won't do, since one may have to end late in the shift for
// its link to last the night. So this goes backward, and keeps every start that would work.
fn group_fits(tasks: [Task], hours: Hours, group: Group) -> Bool {
  proved require group.is_whole(tasks)
  claim result == can_ever_start(tasks, hours, group.first)

  var starts = MinuteSet.new()
  for position in reverse group.first..group.end {
    invariant position == group.end or are_starts(starts, tasks, hours, position)

    starts = starts_of(tasks, hours, position, later: starts)
  }

  starts.first_present(0) is some(first) and first < minutes_per_day
}

// Every day is alike, so two of them hold the next start after any time of day.
const two_days = 2 * minutes_per_day

spec fn are_starts(starts: MinuteSet, tasks: [Task], hours: Hours, position: Int) -> Bool {
  every start: Int {
    starts.has(start) == (0 <= start < two_days and can_start(tasks, hours, position, start))
  }
}

// Returns a task's starts, given those of any task that's linked to it.
fn starts_of(tasks: [Task], hours: Hours, position: Size, later: MinuteSet) -> MinuteSet {
  proved require position < tasks.size
  proved require if position + 1 < tasks.size and tasks[position + 1].link is not none {
    are_starts(later, tasks, hours, position + 1)
  }

  claim are_starts(result, tasks, hours, position)

  proof spell_is_under_a_day(tasks, hours, position)
  length = tasks[position].shortest_spell() else return MinuteSet.new()
  link = tasks.get(position + 1)?.link
  var starts = MinuteSet.new()
  for start in 0..two_days {
    // What's found so far is every start before this one.
    invariant every minute: Int {
      starts.has(minute) == (0 <= minute < start and can_start(tasks, hours, position, minute))
    }

    if length > hours.time_left(start) { continue }
    if link is some(longest) {
      end = start + length
      time = end % minutes_per_day
      proof next_is_near(later, tasks, hours, position + 1, end, longest)
      if not (later.first_present(time) is some(next) and next - time <= longest) { continue }
    }

    starts.append(Span { start, end: start + 1 })
  }

  starts
}
