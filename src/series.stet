// One server's record: wave heights or current speeds, at whatever interval they were measured.
import ./minutes { Minute, MinuteSet, Span }

// A wave height in metres, or a current speed in metres a second.
pub type Level = F64 where it >= 0.0, "must be 0 or more"

// A level and the minutes that it holds for. The level is none if the instrument gave nothing.
pub data Reading { span: Span, level: Level? }

spec fn Reading.is_within(self, limit: Level) -> Bool { @level is some(level) and level <= limit }

pub type Series { readings: List<Reading> = [] }
  // The readings are in order, and no minute has two.
  claim every i in 0..@readings.size {
    every j in i + 1..@readings.size { @readings[i].span.end <= @readings[j].span.start }
  }

pub data OutOfOrder {}

pub fn Series.new() -> Series {
  claim every minute: Int { not result.is_known(minute) and result.is_ready_for(minute) }

  Series {}
}

// Says whether a reading at this minute would come after all of those so far.
pub spec fn Series.is_ready_for(self, minute: Int) -> Bool {
  every reading in @readings { reading.span.start < minute }
}

// Says whether this minute has a measured level.
pub spec fn Series.is_known(self, minute: Int) -> Bool {
  any reading in @readings { reading.span.has(minute) and reading.level is not none }
}

// Says whether this minute has a measured level, and it's at or below the limit.
pub spec fn Series.is_within(self, limit: Level, minute: Int) -> Bool {
  any reading in @readings {
    reading.span.has(minute) and reading.level is some(level) and level <= limit
  }
}

// Says whether this is the minute's level, where none stands for missing data.
pub spec fn Series.has_level(self, minute: Int, level: Level?) -> Bool {
  @is_known(minute) == (level is not none) and every limit: Level {
    @is_within(limit, minute) == (level is some(value) and value <= limit)
  }
}

// Says whether both readings were measured, and the second comes as soon as the first is over.
spec fn are_joined(earlier: Reading, later: Reading) -> Bool {
  earlier.level is not none and later.level is not none and earlier.span.end == later.span.start
}

// Says whether the replays take this minute to be within the limit. From one reading until the next
// that it's joined to, both of them have to be.
pub spec fn Series.is_taken_within(self, limit: Level, minute: Int) -> Bool {
  @is_within(limit, minute) and every earlier in @readings {
    every later in @readings {
      if are_joined(earlier, later) and earlier.span.start <= minute < later.span.start {
        earlier.is_within(limit) and later.is_within(limit)
      }
    }
  }
}

// Adds the next reading. If it comes early, the one before it is cut short.
pub fn Series.add(edit self, reading: Reading) {
  claim fails == any earlier in old @readings { earlier.span.start >= reading.span.start }
  claim if succeeds {
    every minute: Int { @is_ready_for(minute) == (reading.span.start < minute) }
  }

  claim if succeeds {
    every minute: Int {
      @is_known(minute)
        == if minute < reading.span.start {
          (old self).is_known(minute)
        } else {
          reading.span.has(minute) and reading.level is not none
        }
    }
  }

  claim if succeeds {
    every limit: Level {
      every minute: Int {
        @is_within(limit, minute)
          == if minute < reading.span.start {
            (old self).is_within(limit, minute)
          } else {
            reading.span.has(minute) and reading.level is some(level) and level <= limit
          }
      }
    }
  }

  if edit @readings.last() is some(last) {
    if reading.span.start <= last.span.start { fail OutOfOrder {} }
    last.span.end = min(last.span.end, reading.span.start)
  }

  @readings.push(reading)
}

pub fn Series.known_minutes(self) -> MinuteSet {
  claim every minute: Int { result.has(minute) == @is_known(minute) }

  @minutes_within(F64.infinity())
}

pub fn Series.minutes_within(self, limit: Level) -> MinuteSet {
  claim every minute: Int { result.has(minute) == @is_taken_within(limit, minute) }

  var within = MinuteSet.new()
  for position, reading in @readings {
    if not (reading.level is some(level) and level <= limit) { continue }

    if @joined_to(position) is some(next) {
      if next.level is some(next_level) and next_level <= limit { within.append(reading.span) }
    } else {
      within.append(reading.span)
    }
  }

  within
}

// Returns the next reading, if it was measured and comes as soon as this one is over.
fn Series.joined_to(self, position: Size) -> Reading? {
  proved require position < @readings.size

  next = try @readings.get(position + 1)
  if next.level is not none and next.span.start == @readings[position].span.end {
    next
  } else {
    none
  }
}
