import ./job { Length, Task }
import ./minutes { Span }
import ./sea { Limits }
import ./series { Level, Reading, Series }

// Returns a record that begins at minute `start`, and has a reading every `interval` minutes.
pub fn series_of(interval: Int, levels: [Level?], start: Int = 0) -> Series {
  var record = Series.new()
  for i, level in levels {
    at = start + i * interval
    record.add(Reading { span: Span { start: at, end: at + interval }, level }) catch _ {
      panic("the readings are in order")
    }
  }

  record
}

pub fn spans(bounds: [(Int, Int)]) -> List<Span> {
  bounds.map(((start, end)) => Span { start, end })
}

pub fn task_of(name: Str, minutes: Length, wave: Level, current: Level, can_pause: Bool) -> Task {
  Task { name, minutes, limits: Limits { wave, current }, can_pause }
}
