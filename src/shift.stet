// The hours that the dive team works, which are the same every day.
import ./minutes { Minute, MinuteSet, Span, minutes_per_day }

pub type TimeOfDay = Int where 0 <= it < minutes_per_day  // in minutes after 00:00 UTC

// From `start` up to, but not including, `end`. If `end` is earlier, the shift runs over midnight.
pub data Hours { start: TimeOfDay, end: TimeOfDay } where start != end

pub Hours is Shown, FromText {
  misfit = "must be two different times from 00:00 to 23:59, as in 06:00..18:00"

  fn text(self) -> Text { "{time_text(@start)}..{time_text(@end)}" }

  fn read(text: Str) -> Hours? {
    (before, after) = text.cut_text("..")
    start = try read_time(before)
    end = try read_time(try after)
    if start != end { Hours { start, end } } else { none }
  }
}

fn time_text(time: TimeOfDay) -> Text { "{(time / 60).zero_pad(2)}:{(time % 60).zero_pad(2)}" }

fn read_time(text: Str) -> TimeOfDay? {
  (before, after) = text.cut(':')
  hour = try two_digits(before, below: 24)
  minute = try two_digits(try after, below: 60)
  hour * 60 + minute
}

fn two_digits(text: Str, below: Int) -> Size? {
  number = try Size.of(try text.parse_digits(10))
  if text.size == 2 and number < below { number } else { none }
}

pub spec fn Hours.has(self, minute: Int) -> Bool {
  time = minute.floor_mod(24 * 60)
  if @start < @end { @start <= time < @end } else { time >= @start or time < @end }
}

fn Hours.length(self) -> TimeOfDay { (@end - @start).floor_mod(minutes_per_day) }

// Returns how long the shift goes on from this minute, which is 0 if it's outside the hours.
pub fn Hours.time_left(self, start: Minute) -> TimeOfDay {
  claim every minute in start..start + result { @has(minute) }
  claim not @has(start + result)

  max(@length() - (start - @start).floor_mod(minutes_per_day), 0)
}

// Returns those of the set's minutes that are within the hours.
pub fn Hours.select(self, set: MinuteSet) -> MinuteSet {
  claim every minute: Int { result.has(minute) == (set.has(minute) and @has(minute)) }

  (some(first), some(last)) = (set.spans.first(), set.spans.last()) else return MinuteSet.new()
  set.intersection(@minutes_between(first.start, last.end))
}

fn Hours.minutes_between(self, from: Minute, until: Minute) -> MinuteSet {
  claim every minute: Int {
    result.has(minute) == (from <= minute < until and @has(minute))
  }

  // The first shift is the latest to have begun by `from`.
  var shifts = MinuteSet.new(), begins = from - (from - @start).floor_mod(minutes_per_day)
  while begins < until {
    // A shift starts at `begins`.
    invariant (begins - @start).floor_mod(minutes_per_day) == 0

    // What's found so far is all that comes before it.
    invariant every minute: Int {
      shifts.has(minute) == (from <= minute < min(begins, until) and @has(minute))
    }

    start = max(begins, from)
    end = min(begins + @length(), until)
    if start < end { shifts.append(Span { start, end }) }
    begins += minutes_per_day
  }

  shifts
}

// Counts the minutes from `start` up to `end` that are outside the hours.
pub spec fn Hours.count_outside(self, start: Int, end: Int) -> Int {
  claim 0 <= result <= max(end - start, 0)
  decreases max(end - start, 0)

  if end <= start { 0 } else { @count_outside(start, end - 1) + Int(not @has(end - 1)) }
}

// Returns that count. A replay may last for decades, so this doesn't go through its days.
pub fn Hours.time_outside(self, start: Minute, end: Minute) -> Size {
  proved require start <= end
  claim result == @count_outside(start, end)

  end - start - (@shift_time_until(end) - @shift_time_until(start))
}

// Returns a running total of the minutes within the hours, which is 0 when the shift starts on the
// first day of 1970.
fn Hours.shift_time_until(self, minute: Minute) -> Int {
  elapsed = minute - @start
  elapsed.floor_div(minutes_per_day) * @length()
    + min(elapsed.floor_mod(minutes_per_day), @length())
}
