// The job file: a CSV with a row for each task, in the order that they're done.
import csv
import error
import ./sea { CurrentLimit, Limits, WaveLimit }

pub type Length = Int where it >= 1  // in minutes

pub type UpToAWeek = Int where 0 <= it <= 10_080, "must be from 0 to 10080"  // in minutes

pub data Task {
  name: Text,
  minutes: Length,
  limits: Limits,
  can_pause: Bool,
  setup: UpToAWeek = 0,     // Each spell of work begins with this, which doesn't advance the task.
  link: UpToAWeek? = none,  // It has to start at most this long after the task before it ends.
}

// The time that the task takes if it's done in one spell.
pub spec fn Task.window(self) -> Int { @setup + @minutes }

// Returns the fewest minutes in a row that let the task advance, with its set-up. That's none if
// it's too long for an Int, and so for any record or shift.
pub fn Task.shortest_spell(self) -> Int? {
  least_progress = if @can_pause { 1 } else { @minutes }
  least_progress.checked_add(@setup)
}

// Says whether each link joins two tasks that can't pause.
pub spec fn has_valid_links(tasks: [Task]) -> Bool {
  every i, task in tasks {
    task.link is none or (i > 0 and not task.can_pause and not tasks[i - 1].can_pause)
  }
}

// The positions of some tasks that links join, from `first` up to `end`. A task that isn't linked
// to any other is a group by itself.
pub data Group { first: Size, end: Size } where first < end

// Says whether links join all of the group's tasks, and none joins it to another.
pub spec fn Group.is_whole(self, tasks: [Task]) -> Bool {
  @end <= tasks.size
    and (@first == 0 or tasks[@first].link is none)
    and (@end == tasks.size or tasks[@end].link is none)
    and every i in @first + 1..@end { tasks[i].link is not none }
}

// Says whether the groups follow one another, from the first task up to `end`.
pub spec fn are_in_a_row(groups: [Group], end: Int) -> Bool {
  end == (groups.last()?.end else 0) and every i, group in groups {
    group.first == if i == 0 { 0 } else { groups[i - 1].end }
  }
}

pub fn groups_of(tasks: [Task]) -> List<Group> {
  claim are_in_a_row(result, tasks.size)
  claim every j, later in result {
    every i in 0..j { result[i].end <= later.first }
  }

  claim every group in result { group.is_whole(tasks) }

  var groups = List<Group>(), first: Size = 0
  for last in 0..tasks.size {
    end = last + 1
    if end == tasks.size or tasks[end].link is none {
      groups.push(Group { first, end })
      first = end
    }
  }

  groups
}

// ## Reading the file

pub data NoTasks {}

NoTasks is Shown {
  fn text(self) -> LogLine { "the job has no tasks" }
}

pub data CellRunsOn { line: Int }

CellRunsOn is Shown {
  fn text(self) -> LogLine {
    "a cell runs over more than one line, beginning on line {@line} (a quotation mark may be the cause)"
  }
}

type Name = Text where not it.is_blank(), "can't be blank"
type Answer = yes | no

data Row is csv.Csv {
  task: Name,
  minutes: Length,
  max_wave_m: WaveLimit,
  max_current_m_s: CurrentLimit,
  can_pause: Answer,
  setup_minutes: UpToAWeek?,
  start_within_minutes: UpToAWeek?,
}

fn Row.as_task(self) -> Task {
  Task {
    name: @task,
    minutes: @minutes,
    limits: Limits { wave: @max_wave_m, current: @max_current_m_s },
    can_pause: @can_pause is :yes,
    setup: @setup_minutes else 0,
    link: @start_within_minutes,
  }
}

const row_options = csv.RecordOptions {
  allow_missing: ["setup_minutes", "start_within_minutes"],
  trim_cells: true,
}

// What `trim_cells` takes off a heading. Trimming more would hide one that wasn't recognized.
const padding = ascii_set(" \t")

// What a job file holds. Blank headings aren't among the ignored ones.
pub data Job { tasks: List<Task>, ignored_headings: List<Text> }

// Only the first mistake is reported, so the order of these steps matters. A cell that runs on
// comes first, wherever it is, since the other mistakes may be its doing.
pub fn parse(text: Str) -> Job {
  claim if succeeds {
    not result.tasks.is_empty() and has_valid_links(result.tasks)
  }

  check_no_cell_runs_on(text)

  var reader = csv.named_reader(text, ',')
  check_columns(text, headings_line: reader.line)

  var tasks = List<Task>(), line_numbers = List<Size>()
  while reader.next() {
    // A spreadsheet saves a blank row as commas.
    if reader.row.all(cell => cell.is_empty()) { continue }
    tasks.push(reader.decode<Row>(row_options).as_task())
    line_numbers.push(reader.line)
  }

  if tasks.is_empty() { fail NoTasks {} }

  for position, line in line_numbers {
    if link_problem(tasks, position) is some(message) {
      fail csv.RecordError { column: "start_within_minutes", line, message }
    }
  }

  Job { tasks, ignored_headings: unused_among(reader.names) }
}

// CSV lets a quoted cell have line breaks, so two ditto marks would take a task into a cell. Each
// line is read alone, since the rest of the file may make no sense after a stray quotation mark.
// Any other mistake is left for the reader to report.
fn check_no_cell_runs_on(text: Str) {
  lines = text.lines()
  for i, line in lines {
    _ = csv.rows(line, ',') catch e {
      if e.kind is :unclosed_quote and i + 1 < lines.size { fail CellRunsOn { line: i + 1 } }
      return
    }

    // A lone CR ends a line in some files, and this one must have been between quotation marks.
    if line.has('\r') { fail CellRunsOn { line: i + 1 } }
  }
}

// The reader would only miss a column once it had a row, and would blame that row. `csv.decode`
// checks the headings by themselves, so it's given the file just as far as those.
fn check_columns(text: Str, headings_line: Size) {
  top = text.split('\n').list().first_items(headings_line).join("\n")
  _ = csv.decode<Row>("{top}\n", ',', row_options)
}

fn unused_among(headings: [Text]) -> List<Text> {
  used = csv.column_names<Row>()
  trimmed: List<Text> = headings.map(heading => heading.trim_chars(padding))
  trimmed.filter(heading => not heading.is_blank() and not used.has(heading))
}

fn link_problem(tasks: [Task], position: Size) -> error.Sentence? {
  require position < tasks.size

  if tasks[position].link is none { return none }
  if position == 0 { return "must be blank for the first task" }
  if tasks[position].can_pause { return "must be blank for a task that can pause" }
  if tasks[position - 1].can_pause { return "must be blank after a task that can pause" }
  none
}
