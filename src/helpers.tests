import time { Date }
import ./job { Length, Task, UpToAWeek }
import ./minutes { Span }
import ./replay { Plan }
import ./sea { Limits, Sea }
import ./series { Level, Reading, Series }
import ./shift { Hours }
import ./trials { Trial }

pub type DayOfYear = Int where 0 <= it < 366

// The first line of a job file, with just the columns that every job needs.
pub const header = "task,minutes,max_wave_m,max_current_m_s,can_pause\n"

pub fn header_with(more_headings: Str) -> Text { "{header.trim()},{more_headings}\n" }

pub const with_setup = header_with("setup_minutes")
pub const with_link = header_with("start_within_minutes")
pub const with_notes = header_with("notes")

// Returns a server's page. Each entry is a time and a value, as they're written.
pub fn page_of(interval: Int, entries: [(Text, Text)], unit: Str = "m") -> Text {
  readings = entries.map(((at, value)) => "\{\"time\":\"{at}\",\"value\":{value}}").join(",")
  "\{\"unit\":\"{unit}\",\"interval_minutes\":{interval},\"readings\":[{readings}]}"
}

// Returns a record that begins at minute `start`, and has a reading every `interval` minutes.
pub fn series_of(interval: Int, levels: [Level?], start: Int = 0) -> Series {
  var record = Series.new()
  for i, level in levels {
    at = start + i * interval
    record.add(Reading { span: Span { start: at, end: at + interval }, level }) catch _ {
      panic("the readings are in order")
    }
  }

  record
}

pub fn spans(bounds: [(Int, Int)]) -> List<Span> {
  bounds.map(((start, end)) => Span { start, end })
}

pub fn task_of(name: Str, minutes: Length, wave: Level, current: Level, can_pause: Bool) -> Task {
  Task { name, minutes, limits: Limits { wave, current }, can_pause }
}

pub fn weld(minutes: Length, link: UpToAWeek? = none) -> Task {
  Task { ..task_of("Weld", minutes, 1.5, 0.5, can_pause: false), link }
}

pub fn hours_of(text: Str) -> Hours { Hours.read(text) else panic("bad hours") }

// A job and its replays from the first six days of 1970. The first two days are too rough to weld,
// the fourth has no wave data, and the record ends with the fifth.
pub fn six_days() -> (List<Task>, List<Trial>) {
  tasks: List<Task> = [
    task_of("Clean", 60, 3.0, 1.0, can_pause: true),
    task_of("Weld", 120, 1.0, 1.0, can_pause: false),
  ]
  sea = Sea {
    waves: series_of(1440, [2.0, 2.0, 0.5, none, 0.5]),
    currents: series_of(5 * 1440, [0.5]),
  }

  dates = Date { year: 1970, month: 1, day: 1 }.through(Date { year: 1970, month: 1, day: 6 })
  (tasks, trials.run(Plan.new(tasks, sea), dates))
}
