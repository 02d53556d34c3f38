import ./helpers { header, header_with, with_link, with_notes, with_setup }
import ./sea { Quantity }

fn tasks_in(text: Str) -> List<Task> { parse(text).tasks }

fn problem(text: Str) -> Text {
  _ = parse(text) catch e { return "{e}" }
  "none"
}

test "tasks are read in order" {
  expect tasks_in(header + "\"Clean, then inspect\", 90, 2.5, 0.5, yes\r\nWeld,240,1.5,0.35,no\r\n")
    == [
      Task {
        name: "Clean, then inspect",
        minutes: 90,
        limits: Limits { wave: 2.5, current: 0.5 },
        can_pause: true,
      },
      Task {
        name: "Weld",
        minutes: 240,
        limits: Limits { wave: 1.5, current: 0.35 },
        can_pause: false,
      },
    ]
}

test "a mistake is reported with its line and column" {
  expect problem(header + "Weld,0,1.5,0.5,no") == "minutes: must be at least 1, on line 2"
  expect problem(header + "Weld,60,-1,0.5,no") == "max_wave_m: must be 0 or more, on line 2"
  expect problem(header + "Weld,60,1.5,NaN,no") == "max_current_m_s: must be 0 or more, on line 2"
  expect problem(header + "Weld,60,1.5,,no")
    == "max_current_m_s: is empty, but must be a number, on line 2"
  expect problem(header + "Weld,60,1.5,0.5,maybe")
    == "can_pause: must be one of the allowed values (yes, no), on line 2"
  expect problem(header + " ,60,1.5,0.5,no") == "task: can't be blank, on line 2"
}

test "a limit may be up to 30 m or 15 m/s, and no more" {
  expect tasks_in(header + "Weld,60,30,15,no")[0].limits == Limits { wave: 30.0, current: 15.0 }
  expect problem(header + "Weld,60,{each("30.000001", "1e3", "inf")},15,no")
    == "max_wave_m: must be at most 30 m, on line 2"
  expect problem(header + "Weld,60,30,{each("15.000001", "30", "inf")},no")
    == "max_current_m_s: must be at most 15 m/s, on line 2"
}

test "the message for a limit that's too high gives the highest reading" {
  (quantity, limits) = each((Quantity.waves, "999,0.5"), (Quantity.currents, "1.5,999"))
  expect problem(header + "Weld,60,{limits},no")
    .ends_with(": must be at most {quantity.max_level} {quantity.unit}, on line 2")
}

test "a job needs tasks, and every column" {
  expect problem(header) == "the job has no tasks"
  expect problem("task,minutes,max_wave_m,can_pause\nWeld,60,1.5,no")
    == "max_current_m_s: there's no column with this name, on line 1"
}

test "a missing column is reported on the headings' line, whatever comes after it" {
  rows = each("", "Weld,60,1.5,0.5,no\n", "Weld,60\n", "6\" pipe,60,1.5,0.5,no\n")
  expect problem("\r\n\ntask,mins,max_wave_m,max_current_m_s,can_pause\n{rows}")
    == "minutes: there's no column with this name (no field matches 'mins'), on line 3"
  expect problem(each("", "\n\n")) == "task: there's no column with this name, on line 1"
}

test "a second byte-order mark is part of the first heading" {
  expect problem("\u{feff}\u{feff}{header}")
    == "task: there's no column with this name (no field matches '\u{feff}task'), on line 1"
}

test "a row is skipped only if all of its cells are empty" {
  expect problem(with_notes + ",,,,,\n") == "the job has no tasks"
  expect problem(with_notes + each(", ,,,,\n", ",,,,,x\n")) == "task: can't be blank, on line 2"
}

test "the first bad row is reported, and the links are checked after all of the rows" {
  bad_link = "Weld,60,1.5,0.5,no,0\n"
  expect problem(with_link + bad_link + "Weld,0,1.5,0.5,no,\nWeld,60\n")
    == "minutes: must be at least 1, on line 3"
  expect problem(with_link + bad_link + "Weld,60\nWeld,0,1.5,0.5,no,\n")
    == "a row has a different number of cells than the header, on line 3"
}

test "a set-up is a whole number up to a week, and a blank is 0" {
  rows = ["", " ", "0", " 30 ", "10080"].map(cell => "Weld,60,1.5,0.5,no,{cell}\n")
  expect tasks_in(with_setup + rows.join("")).map(task => Int(task.setup)) == [0, 0, 0, 30, 10_080]
}

test "any other set-up is reported with its line and column" {
  expect problem(with_setup + "Clean,150,1.5,0.5,yes,{each("10081", "-1")}")
    == "setup_minutes: must be from 0 to 10080, on line 2"

  message = problem(with_setup + "Clean,150,1.5,0.5,yes,{each("1.5", "1h", "1e2", "9".repeat(20))}")
  expect message.starts_with("setup_minutes: ") and message.ends_with(", on line 2")
}

const seal = "Seal,60,2.5,0.5,no,\n"

test "a link is a whole number up to a week, and a blank isn't 0" {
  rows = ["", " ", "0", " 30 ", "10080"].map(cell => "Weld,60,1.5,0.5,no,{cell}\n")
  expect tasks_in(with_link + rows.join("")).map(task => task.link) == [none, none, 0, 30, 10_080]
}

test "any other link is reported with its line and column" {
  expect problem(with_link + seal + "Weld,60,1.5,0.5,no,{each("10081", "-1")}")
    == "start_within_minutes: must be from 0 to 10080, on line 3"

  message = problem(with_link + seal + "Weld,60,1.5,0.5,no,{each("1.5", "1h", "no")}")
  expect message.starts_with("start_within_minutes: ") and message.ends_with(", on line 3")
}

test "a link has to join two tasks that can't pause" {
  expect problem(with_link + "Weld,120,1.5,0.5,no,0")
    == "start_within_minutes: must be blank for the first task, on line 2"
  expect problem(with_link + "Cut,60,2.5,0.5,yes,\nWeld,120,1.5,0.5,no,60")
    == "start_within_minutes: must be blank after a task that can pause, on line 3"
  expect problem(with_link + seal + "Cut,60,2.5,0.5,yes,0")
    == "start_within_minutes: must be blank for a task that can pause, on line 3"
}

test "a bad link's line counts empty rows" {
  before = "\u{feff}{with_link}\r\n,,,,,\n\"\",,,,,\n\"Seal it\",60,2.5,0.5,no,\n"
  expect problem(before + "Cut,60,2.5,0.5,yes,0\n" + seal).ends_with(", on line 6")
}

test "links join tasks into groups" {
  rows = ["", "", "0", "5", "", "60", ""].map(cell => "Weld,60,1.5,0.5,no,{cell}\n")
  expect groups_of(tasks_in(with_link + rows.join(""))).map(group => "{group.first}..{group.end}")
    == ["0..1", "1..4", "4..6", "6..7"]
}

test "the ignored headings are those that aren't blank and name no column" {
  expect parse(header + "Weld,60,1.5,0.5,no").ignored_headings == []

  odd = "\u{feff}task, setup_mins ,,minutes, ,Notes,start_within_minutes"
  text = "{odd},max_wave_m,max_current_m_s,can_pause\nWeld,30,,60,,,,1.5,0.5,no"
  expect parse(text).ignored_headings == ["setup_mins", "Notes"]
}

test "headings that differ only in their padding are each ignored" {
  expect parse(header_with("notes, notes") + "Weld,60,1.5,0.5,no,a,b\n").ignored_headings
    == ["notes", "notes"]
}

test "a set-up's heading is either used or named as ignored" {
  pad = each("", " ", "\t", "\u{c}", "\u{a0}", "\u{feff}")
  heading = each("{pad}setup_minutes", "setup_minutes{pad}", "Setup_minutes{pad}")
  found = parse(header_with("\"{heading}\"") + "Weld,60,1.5,0.5,no,30\n")
  expect found.ignored_headings.size == if found.tasks[0].setup == 30 { 0 } else { 1 }
}

// ## Quotation marks

// Any of these may be typed as a note. One that's valid is a whole cell by itself.
table Note | written: Str      | is_valid: Bool {
  blank    | ""                | true
  plain    | "two divers"      | true
  quoted   | `"a 6"" pipe, 2"` | true
  ditto    | `"`               | false
  opening  | `"as ""above""`   | false
  closing  | `a pipe of 6"`    | false
}

table Ending | written: Str {
  lf         | "\n"
  crlf       | "\r\n"
  blank_line | "\n\n"
  cr         | "\r"
}

data Line { note: Note, ending: Ending }

// The first line has the headings, and each other has a task whose length is its position.
fn job_with_notes(lines: [Line], notes_first: Bool) -> Text {
  List
    .filled_by(lines.size, i => {
      cells: Text = if i == 0 { header.trim() } else { "Weld,{i},1.5,0.5,no" }
      note = lines[i].note.written
      (if notes_first { "{note},{cells}" } else { "{cells},{note}" }) + lines[i].ending.written
    })
    .join("")
}

test "each line's task is read, or the job is refused" (start: [Line; 2], more: List<Line>) {
  plain = Line { note: :plain, ending: :lf }
  lines = [each(start[0], plain), start[1]] + more
  tasks = tasks_in(job_with_notes(lines, notes_first: each(false, true))) catch _ {
    expect lines.any(line => not line.note.is_valid or line.ending is :cr)
    return
  }

  expect tasks.map(task => Int(task.minutes)) == List.filled_by(lines.size - 1, i => i + 1)
}

fn runs_on(line: Int) -> Text { "{CellRunsOn { line }}" }

test "a name or a heading that runs over more than one line is refused" {
  split = each("\n", "\r\n", "\r")
  expect problem(header + "\"Seal{split}it\",60,2.5,0.5,no\n") == runs_on(2)

  heading = each("{split}setup_minutes", "setup_minutes{split}", "Setup_minutes{split}")
  expect problem(header_with("\"{heading}\"") + "Weld,60,1.5,0.5,no,30\n") == runs_on(1)
}

test "the first cell that runs on is named, whatever comes after it" (
  later: List<Line>,
  last: Line,
) {
  before = "\u{feff}{with_notes}\r\n,,,,,\n\"Clean, then inspect\",60,2.5,0.5,no,\n"
  rows = (later + [last]).map(line => "Weld,60,1.5,0.5,no,{line.note.written}{line.ending.written}")
  note = each(Note.ditto, Note.opening).written
  expect problem("{before}Cut,60,2.5,0.5,no,{note}\n{rows.join("")}") == runs_on(5)
}

test "a stray quotation mark that takes in no other line is reported as what it is" {
  expect problem(with_notes + "Cut,60,2.5,0.5,no,\"" + each("", "\n"))
    == "a quote isn't closed, on line 2"
  expect problem(with_notes + "Cut,60,2.5,0.5,no,6\" pipe\n" + seal)
    .starts_with("an unquoted cell contains a quote, on line 2")
}
