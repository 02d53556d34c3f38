// One server's record: wave heights or current speeds, at whatever interval they were measured.
part proofs/series

import ./minutes { MinuteSet, Span }

// A wave height in metres, or a current speed in metres a second.
pub type Level = F64 where it >= 0.0, "must be 0 or more"

// The longest run of missing minutes to bridge.
pub type MaxGap = Int where 0 <= it <= 360, "must be from 0 to 360 minutes"

// A level and the minutes that it covers. The level is none if the instrument gave nothing.
pub data Reading { span: Span, level: Level? }

spec fn Reading.is_measured_within(self, limit: Level) -> Bool {
  @level is some(level) and level <= limit
}

pub type Series { readings: List<Reading> = [] }
  // The readings are in order, and no minute has two.
  claim every i in 0..@readings.size {
    every j in i + 1..@readings.size { @readings[i].span.end <= @readings[j].span.start }
  }

pub data OutOfOrder {}

pub fn Series.new() -> Series {
  claim every minute: Int {
    not result.is_measured(minute) and result.is_ready_for(minute)
  }

  claim every minute: Int { not result.has_reading_at(minute) }

  Series {}
}

// Says whether a reading at this minute would come after all of those so far.
pub spec fn Series.is_ready_for(self, minute: Int) -> Bool {
  every reading in @readings { reading.span.start < minute }
}

// Says whether a reading was taken at this minute, even a null one.
pub spec fn Series.has_reading_at(self, minute: Int) -> Bool {
  any reading in @readings { reading.span.start == minute }
}

// Says whether this minute has a measured level.
pub spec fn Series.is_measured(self, minute: Int) -> Bool {
  any reading in @readings { reading.span.has(minute) and reading.level is not none }
}

// Says whether this minute has a measured level, and it's at or below the limit.
pub spec fn Series.is_measured_within(self, limit: Level, minute: Int) -> Bool {
  any reading in @readings {
    reading.span.has(minute) and reading.level is some(level) and level <= limit
  }
}

// Says whether this is the minute's level, where none stands for missing data.
pub spec fn Series.has_level(self, minute: Int, level: Level?) -> Bool {
  @is_measured(minute) == (level is not none) and every limit: Level {
    @is_measured_within(limit, minute) == (level is some(value) and value <= limit)
  }
}

// Says whether this minute was measured, or is in a gap of at most `max_gap` minutes that has a
// measured one on each side.
pub spec fn Series.is_covered(self, max_gap: Int, minute: Int) -> Bool {
  @is_measured(minute) or any last: Int {
    any next: Int {
      last < minute < next
        and @is_measured(last)
        and @is_measured(next)
        and next - last - 1 <= max_gap
    }
  }
}

// Says whether these are two measured readings in a row, with at most `max_gap` minutes missing.
spec fn Series.are_joined(self, max_gap: Int, earlier: Reading, later: Reading) -> Bool {
  earlier.level is not none
    and later.level is not none
    and 0 <= later.span.start - earlier.span.end <= max_gap
    and every minute in earlier.span.end..later.span.start { not @is_measured(minute) }
}

// Says whether the replays take this minute to be within the limit. Its own level has to be, if it
// has one. From one reading until the next that it's joined to, both of theirs have to be.
pub spec fn Series.is_taken_within(self, limit: Level, max_gap: Int, minute: Int) -> Bool {
  (if @is_measured(minute) {
    @is_measured_within(limit, minute)
  } else {
    @is_covered(max_gap, minute)
  })
    and every earlier in @readings {
      every later in @readings {
        if @are_joined(max_gap, earlier, later)
            and earlier.span.start <= minute < later.span.start {
          earlier.is_measured_within(limit) and later.is_measured_within(limit)
        }
      }
    }
}

// Adds the next reading. If it comes early, the one before it is cut short.
pub fn Series.add(edit self, reading: Reading) {
  claim fails == any earlier in old @readings { earlier.span.start >= reading.span.start }
  claim if succeeds {
    every minute: Int { @is_ready_for(minute) == (reading.span.start < minute) }
  }

  claim if succeeds {
    every minute: Int {
      @has_reading_at(minute) == ((old self).has_reading_at(minute) or minute == reading.span.start)
    }
  }

  claim if succeeds {
    every minute: Int {
      @is_measured(minute)
        == if minute < reading.span.start {
          (old self).is_measured(minute)
        } else {
          reading.span.has(minute) and reading.level is not none
        }
    }
  }

  claim if succeeds {
    every limit: Level {
      every minute: Int {
        @is_measured_within(limit, minute)
          == if minute < reading.span.start {
            (old self).is_measured_within(limit, minute)
          } else {
            reading.span.has(minute) and reading.level is some(level) and level <= limit
          }
      }
    }
  }

  if edit @readings.last() is some(last) {
    if reading.span.start <= last.span.start { fail OutOfOrder {} }
    last.span.end = min(last.span.end, reading.span.start)
  }

  @readings.push(reading)
}

pub fn Series.measured_minutes(self) -> MinuteSet {
  claim every minute: Int { result.has(minute) == @is_measured(minute) }

  @covered_minutes(0)
}

pub fn Series.covered_minutes(self, max_gap: MaxGap) -> MinuteSet {
  claim every minute: Int { result.has(minute) == @is_covered(max_gap, minute) }

  @minutes_taken_within(F64.infinity(), max_gap)
}

pub fn Series.minutes_taken_within(self, limit: Level, max_gap: MaxGap = 0) -> MinuteSet {
  claim every minute: Int {
    result.has(minute) == @is_taken_within(limit, max_gap, minute)
  }

  var within = MinuteSet.new()
  for position, reading in @readings {
    // What's found so far is all that comes before the next measured reading.
    invariant every span in within.spans { @precedes(span.end - 1, @first_measured(position)) }
    invariant every minute: Int {
      within.has(minute)
        == (@is_taken_within(limit, max_gap, minute)
          and @precedes(minute, @first_measured(position)))
    }

    proof taken_until_next(self, limit, max_gap, position)
    if not (reading.level is some(level) and level <= limit) { continue }

    if @joined_to(position, max_gap) is some(next) {
      if next.level is some(next_level) and next_level <= limit {
        within.append(Span { start: reading.span.start, end: next.span.start })
      }
    } else {
      within.append(reading.span)
    }
  }

  within
}

// Returns the next measured reading, if it comes within `max_gap` minutes of this one's end.
fn Series.joined_to(self, position: Size, max_gap: MaxGap) -> Reading? {
  proved require position < @readings.size
  claim (result is not none) == @is_joined_at(position, max_gap)
  claim if result is some(next) { identical(next, @readings[@first_measured(position + 1)]) }

  next = try @readings[position + 1..].first_where(later => later.level is not none)
  if next.span.start - @readings[position].span.end <= max_gap { next } else { none }
}
