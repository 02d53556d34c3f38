// That the sea is never taken as calmer than it was measured, and what the loop over readings
// needs.
part of series

import ../minutes { Minute }

// No minute between two measured readings, adjoining or bridged, is taken as calmer than either.
pub proof fn never_calmer(
  record: Series,
  limit: Level,
  max_gap: MaxGap,
  first: Minute,
  second: Minute,
) {
  require record.has_reading_at(first) and record.is_measured(first)
  require record.has_reading_at(second) and record.is_measured(second)
  require every minute in first + 1..second {
    not (record.has_reading_at(minute) and record.is_measured(minute))
  }

  require every minute in first..second { record.is_covered(max_gap, minute) }
  claim every minute in first..second {
    if record.is_taken_within(limit, max_gap, minute) {
      record.is_measured_within(limit, first) and record.is_measured_within(limit, second)
    }
  }

  // Nothing is measured from the end of the first reading until the second, so they're joined.
  earlier = record.readings.first_where(reading => reading.span.start == first) else return
  if first < second {
    prove every minute in earlier.span.end..second { not record.is_measured(minute) }
  }
}

// ## For the proof of `minutes_taken_within`

// Returns the position of the first measured reading from this one on, or the size if there's none.
spec fn Series.first_measured(self, from: Int) -> Int {
  claim if 0 <= from <= @readings.size {
    from <= result <= @readings.size
      and (result == @readings.size or @readings[result].level is not none)
      and every i in from..result { @readings[i].level is none }
  }

  decreases max(@readings.size - from, 0)

  if 0 <= from < @readings.size and @readings[from].level is none {
    @first_measured(from + 1)
  } else {
    from
  }
}

// Says whether the minute is before the reading at `position`, or there's no such reading.
spec fn Series.precedes(self, minute: Int, position: Int) -> Bool {
  not 0 <= position < @readings.size or minute < @readings[position].span.start
}

spec fn Series.is_joined_at(self, position: Int, max_gap: Int) -> Bool {
  next = @first_measured(position + 1)
  0 <= position < next < @readings.size
    and @readings[next].span.start - @readings[position].span.end <= max_gap
}

proof fn taken_until_next(record: Series, limit: Level, max_gap: MaxGap, position: Size) {
  require position < record.readings.size

  spec reading = record.readings[position]
  spec next = record.first_measured(position + 1)
  claim every minute: Int {
    if reading.level is not none
        and reading.span.start <= minute
        and record.precedes(minute, next) {
      record.is_taken_within(limit, max_gap, minute)
        == (reading.is_measured_within(limit)
          and if record.is_joined_at(position, max_gap) {
            record.readings[next].is_measured_within(limit)
          } else {
            reading.span.has(minute)
          })
    }
  }

  // These two minutes show that the gap between them is short enough.
  if reading.level is not none and record.is_joined_at(position, max_gap) {
    last = reading.span.end - 1
    first = record.readings[next].span.start
    prove record.is_measured(last) and record.is_measured(first)
  }
}
