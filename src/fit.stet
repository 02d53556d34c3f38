// Whether a job could be done within the working hours at all, if the sea never held it up.
import ./job { Task }
import ./shift { Hours }

// Says whether, in an endless flat calm, a spell of work on the task at `position` could begin at
// `start`, and the rest of its group could follow with every link kept.
pub spec fn can_start(tasks: [Task], hours: Hours, position: Int, start: Int) -> Bool {
  decreases max(tasks.size - position, 0)

  if not 0 <= position < tasks.size { return false }
  task = tasks[position]
  end = start + task.setup + if task.can_pause { 1 } else { task.minutes }
  (every minute in start..end { hours.has(minute) })
    and if position + 1 < tasks.size and tasks[position + 1].link is some(link) {
      any next in end..=end + link { can_start(tasks, hours, position + 1, next) }
    } else {
      true
    }
}

spec fn can_ever_start(tasks: [Task], hours: Hours, position: Int) -> Bool {
  any start in 0..24 * 60 { can_start(tasks, hours, position, start) }
}

// Says whether each group that begins before the task at `end` could start at some time of day. A
// task that can pause then gets further in every shift, so its length doesn't matter.
pub spec fn all_fit(tasks: [Task], hours: Hours, end: Int) -> Bool {
  every i, task in tasks {
    if i < end and (i == 0 or task.link is none) { can_ever_start(tasks, hours, i) }
  }
}
