// The job file: a CSV with a row for each task, in the order that they're done.
import csv
import ./sea { Limits }
import ./series { Level }

pub type Length = Int where it >= 1  // in minutes

pub type UpToAWeek = Int where 0 <= it <= 10_080, "must be from 0 to 10080"  // in minutes

pub data Task {
  name: Text,
  minutes: Length,
  limits: Limits,
  can_pause: Bool,
  setup: UpToAWeek = 0,     // Each spell of work begins with this, which doesn't advance the task.
  link: UpToAWeek? = none,  // It has to start at most this long after the task before it ends.
}

// Says whether each link joins two tasks that can't pause.
pub spec fn has_valid_links(tasks: [Task]) -> Bool {
  every i, task in tasks {
    task.link is none or (i > 0 and not task.can_pause and not tasks[i - 1].can_pause)
  }
}

pub data NoTasks {}

NoTasks is Shown {
  fn text(self) -> LogLine { "the job has no tasks" }
}

type Name = Text where not it.is_blank(), "can't be blank"
type Answer = yes | no

data Row is csv.Csv {
  task: Name,
  minutes: Length,
  max_wave_m: Level,
  max_current_m_s: Level,
  can_pause: Answer,
  setup_minutes: UpToAWeek?,
}

pub fn parse(text: Str) -> List<Task> {
  claim if succeeds { not result.is_empty() }

  options = csv.RecordOptions { allow_missing: ["setup_minutes"], trim_cells: true }
  rows = csv.decode<Row>(text, ',', options)
  if rows.is_empty() { fail NoTasks {} }

  rows.map(row => Task {
    name: row.task,
    minutes: row.minutes,
    limits: Limits { wave: row.max_wave_m, current: row.max_current_m_s },
    can_pause: row.can_pause is :yes,
    setup: row.setup_minutes else 0,
  })
}
