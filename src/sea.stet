// The wave and current records together, aligned to the minute.
import ./minutes { MinuteSet }
import ./series { Level, MaxGap, Series }

// Only the waves' gaps are bridged, since a whole tide can run between two slack readings.
pub data Sea { waves: Series, currents: Series, max_wave_gap: MaxGap = 0 }

// Checking the unit also catches two addresses that were swapped. `max_level` is half as much again
// as any sea has been measured at, which is about 19 m and 10 m/s.
pub table Quantity | unit: Str | max_level: Level {
  waves            | "m"       | 30.0
  currents         | "m/s"     | 15.0
}

// No server may send a reading above `max_level`, so a higher limit must be in the wrong unit. A
// message can't name a constant, so a test in job.tests keeps these two in step with the table.
pub type WaveLimit = Level where it <= Quantity.waves.max_level, "must be at most 30 m"
pub type CurrentLimit = Level where it <= Quantity.currents.max_level, "must be at most 15 m/s"

// The worst conditions that work can go on in.
pub data Limits { wave: WaveLimit, current: CurrentLimit }

pub spec fn Sea.is_recorded(self, minute: Int) -> Bool {
  @waves.is_covered(@max_wave_gap, minute) and @currents.is_measured(minute)
}

pub spec fn Sea.is_bridged(self, minute: Int) -> Bool {
  @waves.is_covered(@max_wave_gap, minute) and not @waves.is_measured(minute)
}

pub spec fn Sea.is_taken_within(self, limits: Limits, minute: Int) -> Bool {
  @waves.is_taken_within(limits.wave, @max_wave_gap, minute)
    and @currents.is_taken_within(limits.current, 0, minute)
}

pub fn Sea.recorded_minutes(self) -> MinuteSet {
  claim every minute: Int { result.has(minute) == @is_recorded(minute) }

  // No part of a longer gap in the waves is bridged, and nor is any gap in the currents.
  claim every start: Int {
    if every minute in start..=start + @max_wave_gap { not @waves.is_measured(minute) } {
      every minute in start..=start + @max_wave_gap { not result.has(minute) }
    }
  }

  claim every minute: Int {
    if result.has(minute) { @currents.is_measured(minute) }
  }

  @waves.covered_minutes(@max_wave_gap).intersection(@currents.measured_minutes())
}

pub fn Sea.workable_minutes(self, limits: Limits) -> MinuteSet {
  claim every minute: Int { result.has(minute) == @is_taken_within(limits, minute) }

  // Missing data is never taken for calm water.
  claim every minute: Int {
    if result.has(minute) { @is_recorded(minute) }
  }

  // Nobody works in a sea that was measured to be over the limits.
  claim every minute: Int {
    if result.has(minute) {
      @currents.is_measured_within(limits.current, minute)
        and (@waves.is_measured_within(limits.wave, minute) or @is_bridged(minute))
    }
  }

  @waves.minutes_taken_within(limits.wave, @max_wave_gap)
    .intersection(@currents.minutes_taken_within(limits.current))
}
