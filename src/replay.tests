import ./helpers { series_of, task_of }
import ./series { Level }

// ## Examples

// Waves come hourly, and the tide is taken as slack for the first 40 minutes of each hour.
fn plan_for(waves: [Level?]) -> Plan {
  currents = List<Level?>.filled_by(60, i => if i % 6 == 5 { 0.9 } else { 0.2 })
  tasks = [
    task_of("Clean", 50, 2.0, 0.5, can_pause: true),
    task_of("Weld", 35, 1.0, 0.5, can_pause: false),
  ]
  Plan.new(tasks, Sea { waves: series_of(60, waves), currents: series_of(10, currents) })
}

fn totals(replay: Replay) -> (Ending, Int, Int) { (replay.ending, replay.working, replay.waiting) }

test "each task waits for its own limits" {
  replay = plan_for([1.5, 1.5, 1.5, 0.5]).replay(0)
  expect replay.turns == [
    Turn { ready: 0, end: 70, working: 50, waiting: 20, progress: 50 },
    Turn { ready: 70, end: 215, working: 35, waiting: 110, progress: 35 },
  ]
  expect totals(replay) == (:finished, 85, 130) and replay.duration() == 215
}

test "missing data stops a replay, even if the job could be done after it" {
  expect totals(plan_for([1.5, 1.5, none, 0.5]).replay(0)) == (:missing_data, 50, 70)
}

test "the end of the record stops a replay" {
  expect totals(plan_for([1.5, 1.5, 1.5, none]).replay(0)) == (:end_of_record, 50, 130)
}

test "a start outside the record lasts no time" {
  expect totals(plan_for([0.5]).replay(-1)) == (:missing_data, 0, 0)
  expect totals(plan_for([0.5]).replay(60)) == (:end_of_record, 0, 0)
}

test "a job that's done in the record's last minute has finished" {
  sea = Sea { waves: series_of(60, [0.5]), currents: series_of(60, [0.5]) }
  plan = Plan.new([task_of("Weld", 60, 1.0, 1.0, can_pause: each(true, false))], sea)
  expect totals(plan.replay(0)) == (:finished, 60, 0)
}

test "a replay crosses a bridged gap only if it spends a minute in the gap itself" {
  sea = Sea {
    waves: series_of(60, [0.5, none, 0.5, 0.5]),
    currents: series_of(240, [0.5]),
    max_wave_gap: 60,
  }

  plan = Plan.new([task_of("Weld", 30, 2.0, 1.0, can_pause: false)], sea)
  expect [30, 31, 119, 120].map(start => plan.replay(start).crossed_bridged_gap)
    == [false, true, true, false]
}

// ## A model that goes a minute at a time

// The last step is missing data. Many are calm, so that replays often finish.
type Step = Int where 0 <= it <= 11
type Small = Int where 1 <= it <= 6
type SmallGap = Int where 0 <= it <= 12
data Record { interval: Small, start: Small, steps: [Step; 24] }
type Brief = Int where 0 <= it <= 4
data Work { minutes: Small, wave: Small, current: Small, can_pause: Bool, setup: Brief }

fn level_of(step: Step) -> Level? {
  if step == 11 { none } else { F64(max(step - 4, 0)) }
}

fn Record.level_at(self, minute: Int, max_gap: Int = 0) -> Level? {
  if minute < @start { return none }
  position = (minute - @start) / @interval
  own = level_of(try @steps.get(position))
  last = try @steps[..position + 1].find_last_where(step => step != 11)
  nulls = @steps[last + 1..].find_where(step => step != 11) else return own
  if nulls * @interval > max_gap { return own }
  max(try level_of(@steps[last]), try level_of(@steps[last + 1 + nulls]))
}

data Records { waves: Record, currents: Record, max_gap: SmallGap }

fn Records.suits(self, work: Work, start: Int, length: Int) -> Bool {
  List.filled_by(length, i => start + i).all(minute => {
    @waves.level_at(minute, @max_gap) is some(wave)
      and @currents.level_at(minute) is some(current)
      and wave <= F64(work.wave)
      and current <= F64(work.current)
  })
}

data Outcome { ending: Ending = :finished, working: Int = 0, again: Int = 0, waits: List<Int> = [] }

fn model(records: Records, works: [Work], start: Int) -> Outcome {
  var now = start, outcome = Outcome {}
  for position, work in works {
    outcome.waits.push(0)
    var left: Int = work.minutes, spell = 0  // `spell` is how long it has worked without a break.
    while left > 0 {
      if not records.has(now) {
        has_more = List.filled_by(200, i => now + i).any(later => records.has(later))
        outcome.ending = if has_more { :missing_data } else { :end_of_record }
        return outcome
      }

      needed = if spell > 0 {
        1
      } else {
        work.setup + if work.can_pause { 1 } else { left }
      }

      if records.suits(work, now, needed) {
        outcome.working += 1
        if spell >= work.setup { left -= 1 } else if left < work.minutes { outcome.again += 1 }
        spell += 1
      } else {
        outcome.waits[position] += 1
        spell = 0
      }

      now += 1
    }
  }

  outcome
}

fn Records.has(self, minute: Int) -> Bool {
  @waves.level_at(minute, @max_gap) is not none and @currents.level_at(minute) is not none
}

test "replays match the model" (waves: Record, currents: Record, works: List<Work>, gap: SmallGap) {
  records = Records { waves, currents, max_gap: each(0, gap) }
  sea = Sea {
    waves: series_of(waves.interval, waves.steps.map(level_of), waves.start),
    currents: series_of(currents.interval, currents.steps.map(level_of), currents.start),
    max_wave_gap: records.max_gap,
  }

  tasks = works.map(work => {
    plain = task_of("Task", work.minutes, F64(work.wave), F64(work.current), work.can_pause)
    Task { ..plain, setup: work.setup }
  })

  plan = Plan.new(tasks, sea)
  for start in 0..60 by 3 {
    replay = plan.replay(start)
    expected = model(records, works, start)
    expect totals(replay) == (expected.ending, expected.working, expected.waits.sum())
    expect replay.turns.map(turn => Int(turn.waiting)) == expected.waits
    expect replay.repeated_setup == expected.again
    spent = List.filled_by(replay.duration(), i => start + i)
    expect replay.crossed_bridged_gap == spent.any(minute => waves.level_at(minute) is none)
  }
}
