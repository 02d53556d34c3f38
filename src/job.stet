// The job file: a CSV with a row for each task, in the order that they're done.
import csv
import error
import ./sea { CurrentLimit, Limits, WaveLimit }

pub type Length = Int where it >= 1  // in minutes

pub type UpToAWeek = Int where 0 <= it <= 10_080, "must be from 0 to 10080"  // in minutes

pub data Task {
  name: Text,
  minutes: Length,
  limits: Limits,
  can_pause: Bool,
  setup: UpToAWeek = 0,     // Each spell of work begins with this, which doesn't advance the task.
  link: UpToAWeek? = none,  // It has to start at most this long after the task before it ends.
}

// The time that the task takes if it's done in one spell.
pub spec fn Task.window(self) -> Int { @setup + @minutes }

// Says whether each link joins two tasks that can't pause.
pub spec fn has_valid_links(tasks: [Task]) -> Bool {
  every i, task in tasks {
    task.link is none or (i > 0 and not task.can_pause and not tasks[i - 1].can_pause)
  }
}

// The positions of some tasks that links join, from `first` up to `end`. A task that isn't linked
// to any other is a group by itself.
pub data Group { first: Size, end: Size } where first < end

// Says whether links join all of the group's tasks, and none joins it to another.
pub spec fn Group.is_whole(self, tasks: [Task]) -> Bool {
  @end <= tasks.size
    and (@first == 0 or tasks[@first].link is none)
    and (@end == tasks.size or tasks[@end].link is none)
    and every i in @first + 1..@end { tasks[i].link is not none }
}

// Says whether the groups follow one another, from the first task up to `end`.
pub spec fn are_in_a_row(groups: [Group], end: Int) -> Bool {
  end == (groups.last()?.end else 0) and every i, group in groups {
    group.first == if i == 0 { 0 } else { groups[i - 1].end }
  }
}

pub fn groups_of(tasks: [Task]) -> List<Group> {
  claim are_in_a_row(result, tasks.size)
  claim every j, later in result {
    every i in 0..j { result[i].end <= later.first }
  }

  claim every group in result { group.is_whole(tasks) }

  var groups = List<Group>(), first: Size = 0
  for last in 0..tasks.size {
    end = last + 1
    if end == tasks.size or tasks[end].link is none {
      groups.push(Group { first, end })
      first = end
    }
  }

  groups
}

pub data NoTasks {}

NoTasks is Shown {
  fn text(self) -> LogLine { "the job has no tasks" }
}

pub data CellRunsOn { line: Int }

CellRunsOn is Shown {
  fn text(self) -> LogLine {
    "a cell runs over more than one line, beginning on line {@line} (a quotation mark may be the cause)"
  }
}

type Name = Text where not it.is_blank(), "can't be blank"
type Answer = yes | no

data Row is csv.Csv {
  task: Name,
  minutes: Length,
  max_wave_m: WaveLimit,
  max_current_m_s: CurrentLimit,
  can_pause: Answer,
  setup_minutes: UpToAWeek?,
  start_within_minutes: UpToAWeek?,
}

const padding = ascii_set(" \t")
const optional_columns: [Str] = ["setup_minutes", "start_within_minutes"]

pub fn parse(text: Str) -> List<Task> {
  claim if succeeds { not result.is_empty() and has_valid_links(result) }

  check_no_cell_runs_on(text)
  options = csv.RecordOptions { allow_missing: optional_columns, trim_cells: true }
  rows = csv.decode<Row>(text, ',', options)
  if rows.is_empty() { fail NoTasks {} }

  tasks = rows.map(row => Task {
    name: row.task,
    minutes: row.minutes,
    limits: Limits { wave: row.max_wave_m, current: row.max_current_m_s },
    can_pause: row.can_pause is :yes,
    setup: row.setup_minutes else 0,
    link: row.start_within_minutes,
  })

  for position in 0..tasks.size {
    if link_problem(tasks, position) is some(message) {
      fail csv.RecordError {
        column: "start_within_minutes",
        line: line_of(text, position),
        message,
      }
    }
  }

  tasks
}

// CSV lets a quoted cell have line breaks, so two ditto marks would take a task into a cell. Each
// line is read alone, since the rest of the file may make no sense after a stray quotation mark.
// Any other mistake is left for `csv.decode` to report.
fn check_no_cell_runs_on(text: Str) {
  lines = text.lines()
  for i, line in lines {
    _ = csv.rows(line, ',') catch e {
      if e.kind is :unclosed_quote and i + 1 < lines.size { fail CellRunsOn { line: i + 1 } }
      return
    }

    // A lone CR ends a line in some files, and this one must have been between quotation marks.
    if line.has('\r') { fail CellRunsOn { line: i + 1 } }
  }
}

// Returns the headings that `parse` has no use for, apart from blank ones. It trims them just as
// `parse` does, since trimming more would hide one that `parse` didn't recognize.
pub fn ignored_headings(text: Str) -> List<Text> {
  known = csv.column_names<Row>()
  headings: List<Text> = csv.named_reader(text, ',').names.map(name => name.trim_chars(padding))
  headings.filter(heading => not heading.is_blank() and not known.has(heading))
}

fn link_problem(tasks: [Task], position: Size) -> error.Sentence? {
  require position < tasks.size

  if tasks[position].link is none { return none }
  if position == 0 { return "must be blank for the first task" }
  if tasks[position].can_pause { return "must be blank for a task that can pause" }
  if tasks[position - 1].can_pause { return "must be blank after a task that can pause" }
  none
}

// Returns the line that a task is on. An empty row isn't a task.
fn line_of(text: Str, position: Size) -> Size {
  var reader = csv.named_reader(text, ','), lines = List<Size>()
  while reader.next() {
    if reader.row.any(cell => not cell.is_empty()) { lines.push(reader.line) }
  }

  lines.get(position) else panic("each task came from a row")
}
