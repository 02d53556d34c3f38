import ./helpers { hours_of, series_of, task_of, weld }
import ./series { Level }

// ## Examples

// Waves come hourly, and the tide is taken as slack for the first 40 minutes of each hour.
fn plan_for(waves: [Level?]) -> Plan {
  currents = List<Level?>.filled_by(60, i => if i % 6 == 5 { 0.9 } else { 0.2 })
  tasks = [
    task_of("Clean", 50, 2.0, 0.5, can_pause: true),
    task_of("Weld", 35, 1.0, 0.5, can_pause: false),
  ]
  Plan.new(tasks, Sea { waves: series_of(60, waves), currents: series_of(10, currents) })
}

fn totals(replay: Replay) -> (Ending, Int, Int) { (replay.ending, replay.working, replay.waiting) }

test "each task waits for its own limits" {
  replay = plan_for([1.5, 1.5, 1.5, 0.5]).replay(0)
  expect replay.turns == [
    Turn { ready: 0, end: 70, working: 50, waiting: 20, progress: 50 },
    Turn { ready: 70, end: 215, working: 35, waiting: 110, progress: 35 },
  ]
  expect totals(replay) == (:finished, 85, 130) and replay.duration() == 215
}

test "missing data stops a replay, even if the job could be done after it" {
  expect totals(plan_for([1.5, 1.5, none, 0.5]).replay(0)) == (:missing_data, 50, 70)
}

test "the end of the record stops a replay" {
  expect totals(plan_for([1.5, 1.5, 1.5, none]).replay(0)) == (:end_of_record, 50, 130)
}

test "a start outside the record lasts no time" {
  expect totals(plan_for([0.5]).replay(-1)) == (:missing_data, 0, 0)
  expect totals(plan_for([0.5]).replay(60)) == (:end_of_record, 0, 0)
}

test "a job that's done in the record's last minute has finished" {
  sea = Sea { waves: series_of(60, [0.5]), currents: series_of(60, [0.5]) }
  plan = Plan.new([task_of("Weld", 60, 1.0, 1.0, can_pause: each(true, false))], sea)
  expect totals(plan.replay(0)) == (:finished, 60, 0)
}

test "a replay crosses a bridged gap only if it spends a minute in the gap itself" {
  sea = Sea {
    waves: series_of(60, [0.5, none, 0.5, 0.5]),
    currents: series_of(240, [0.5]),
    max_wave_gap: 60,
  }

  plan = Plan.new([task_of("Weld", 30, 2.0, 1.0, can_pause: false)], sea)
  expect [30, 31, 119, 120].map(start => plan.replay(start).crossed_bridged_gap)
    == [false, true, true, false]
}

// Seal can be done in any of these waves, and Weld only in the calm ones.
fn seal_and_weld(waves: [Level?], link: job.UpToAWeek, seal: job.Length = 60) -> Plan {
  tasks = [task_of("Seal", seal, 2.5, 0.5, can_pause: false), weld(60, link)]
  Plan.new(tasks, Sea { waves: series_of(60, waves), currents: series_of(6000, [0.1]) })
}

test "a link can't be kept across missing data" {
  plan = seal_and_weld([2.0, none, 1.0, 1.0], link: 10_080)
  expect totals(plan.replay(0)) == (:missing_data, 0, 60) and plan.replay(0).turns.size == 1
  expect totals(plan.replay(120)) == (:finished, 120, 0)
}

test "a group isn't started if the record ends a minute too soon for it" {
  plan = seal_and_weld([1.0, 1.0], link: each(0, 10_080))
  expect totals(plan.replay(0)) == (:finished, 120, 0)
  expect totals(plan.replay(1)) == (:end_of_record, 0, 119)
}

test "a group that has the longest task that a job can hold isn't started" {
  plan = seal_and_weld([1.0, 1.0], link: 10_080, seal: Int.max_value())
  expect totals(plan.replay(0)) == (:end_of_record, 0, 120)
}

// The sea is calm for three days, unless the test gives other waves for each hour.
fn in_shifts(hours: Str, tasks: [Task], waves: [Level?] = List<Level?>.filled(72, 1.0)) -> Plan {
  sea = Sea { waves: series_of(60, waves), currents: series_of(72 * 60, [0.1]) }
  Plan.new(tasks, sea, hours_of(hours))
}

test "a task that can't pause has to fit in one shift, with its set-up" {
  expect totals(in_shifts("06:00..18:00", [Task { ..weld(700), setup: 20 }]).replay(0))
    == (:finished, 720, 360)
  expect totals(in_shifts("06:00..18:00", [Task { ..weld(700), setup: 21 }]).replay(0))
    == (:end_of_record, 0, 72 * 60)
}

test "a task that can't pause may run over midnight, if the shift does" {
  expect totals(in_shifts("20:00..04:00", [weld(480)]).replay(0)) == (:finished, 480, 1200)
}

test "a link's minutes run on through the night" {
  // The second weld can't be done in the same shift as the first.
  (link, waits) = each((840, [360, 840]), (720, [480, 720]))
  plan = in_shifts("06:00..18:00", [weld(600), weld(600, link)])
  expect plan.replay(0).turns.map(turn => Int(turn.waiting)) == waits
}

test "a group isn't started if the night would break its link" {
  plan = in_shifts("06:00..18:00", [weld(600), weld(600, link: 719)])
  expect totals(plan.replay(0)) == (:end_of_record, 0, 72 * 60)
}

test "missing data stops a replay, even outside the hours" {
  waves: List<Level?> = [1.0, 1.0, none] + List<Level?>.filled(69, 1.0)
  expect totals(in_shifts("06:00..18:00", [weld(60)], waves).replay(0)) == (:missing_data, 0, 120)
}

// ## A model that goes a minute at a time

// The last step is missing data. Many are calm, so that replays often finish.
type Step = Int where 0 <= it <= 11
type Small = Int where 1 <= it <= 6
type SmallGap = Int where 0 <= it <= 12
data Record { interval: Small, start: Small, steps: [Step; 24] }
type Brief = Int where 0 <= it <= 4

data Work {
  minutes: Small,
  wave: Small,
  current: Small,
  can_pause: Bool,
  setup: Brief,
  link: SmallGap?,
}

fn level_of(step: Step) -> Level? {
  if step == 11 { none } else { F64(max(step - 4, 0)) }
}

fn Record.level_at(self, minute: Int, max_gap: Int = 0) -> Level? {
  if minute < @start { return none }
  position = (minute - @start) / @interval
  own = level_of(try @steps.get(position))
  last = try @steps[..position + 1].find_last_where(step => step != 11)
  nulls = @steps[last + 1..].find_where(step => step != 11) else return own
  if nulls * @interval > max_gap { return own }
  max(try level_of(@steps[last]), try level_of(@steps[last + 1 + nulls]))
}

data Records { waves: Record, currents: Record, max_gap: SmallGap, hours: Hours? = none }

// Going forward round the clock, a minute of the shift comes to its end before its next start.
fn Records.is_outside_hours(self, minute: Int) -> Bool {
  hours = @hours else return false
  (hours.start - minute - 1).floor_mod(1440) < (hours.end - minute - 1).floor_mod(1440)
}

fn Records.suits(self, work: Work, start: Int, length: Int) -> Bool {
  List.filled_by(length, i => start + i).all(minute => {
    @waves.level_at(minute, @max_gap) is some(wave)
      and @currents.level_at(minute) is some(current)
      and wave <= F64(work.wave)
      and current <= F64(work.current)
      and not @is_outside_hours(minute)
  })
}

data Outcome {
  ending: Ending = :finished,
  working: Int = 0,
  again: Int = 0,
  outside_hours: Int = 0,
  waits: List<Int> = [],
}

// Returns the link from the task at this position to the one before, if a job may have one there.
fn link_at(works: [Work], position: Int) -> SmallGap? {
  work = try works.get(position)
  if work.can_pause or (try works.get(position - 1)).can_pause { none } else { work.link }
}

// Says whether a task that can't pause, and the rest of its group, can be done from this start. It
// tries every timetable that keeps the links, apart from the dead ends that it has already found.
fn Records.can_start(
  self,
  works: [Work],
  position: Int,
  start: Int,
  edit dead_ends: Set<(Int, Int)>,
) -> Bool {
  length = works[position].setup + works[position].minutes
  if dead_ends.has((position, start)) or not @suits(works[position], start, length) { return false }

  link = link_at(works, position + 1) else return true
  for next in start + length..=start + length + link {
    if not @has(next) { break }
    if @can_start(works, position + 1, next, edit dead_ends) { return true }
  }

  dead_ends.add((position, start))
  false
}

fn model(records: Records, works: [Work], start: Int) -> Outcome {
  var now = start, outcome = Outcome {}, dead_ends = Set<(Int, Int)>()
  for position, work in works {
    outcome.waits.push(0)
    var left: Int = work.minutes, spell = 0  // `spell` is how long it has worked without a break.
    while left > 0 {
      if not records.has(now) {
        has_more = List.filled_by(200, i => now + i).any(later => records.has(later))
        outcome.ending = if has_more { :missing_data } else { :end_of_record }
        return outcome
      }

      can_work = if spell > 0 {
        records.suits(work, now, 1)
      } else if work.can_pause {
        records.suits(work, now, work.setup + 1)
      } else {
        records.can_start(works, position, now, edit dead_ends)
      }

      if can_work {
        outcome.working += 1
        if spell >= work.setup { left -= 1 } else if left < work.minutes { outcome.again += 1 }
        spell += 1
      } else {
        outcome.waits[position] += 1
        if records.is_outside_hours(now) { outcome.outside_hours += 1 }
        spell = 0
      }

      now += 1
    }
  }

  outcome
}

fn Records.has(self, minute: Int) -> Bool {
  @waves.level_at(minute, @max_gap) is not none and @currents.level_at(minute) is not none
}

fn check_against_model(records: Records, works: [Work]) {
  Records { waves, currents, .. } = records
  sea = Sea {
    waves: series_of(waves.interval, waves.steps.map(level_of), waves.start),
    currents: series_of(currents.interval, currents.steps.map(level_of), currents.start),
    max_wave_gap: records.max_gap,
  }

  tasks = List.filled_by(works.size, i => {
    work = works[i]
    plain = task_of("Task", work.minutes, F64(work.wave), F64(work.current), work.can_pause)
    Task { ..plain, setup: work.setup, link: link_at(works, i) }
  })

  plan = Plan.new(tasks, sea, records.hours)
  for start in 0..60 by 3 {
    replay = plan.replay(start)
    expected = model(records, works, start)
    expect totals(replay) == (expected.ending, expected.working, expected.waits.sum())
    expect replay.turns.map(turn => Int(turn.waiting)) == expected.waits
    expect replay.repeated_setup == expected.again
    expect replay.outside_hours == expected.outside_hours
    for i, turn in replay.turns {
      if link_at(works, i) is some(link) { expect turn.progress > 0 and turn.waiting <= link }
    }

    spent = List.filled_by(replay.duration(), i => start + i)
    expect replay.crossed_bridged_gap == spent.any(minute => waves.level_at(minute) is none)
  }
}

test "replays match the model" (waves: Record, currents: Record, works: List<Work>, gap: SmallGap) {
  check_against_model(Records { waves, currents, max_gap: each(0, gap) }, works)
}

// Few of those jobs get as far as a link that holds a task back, and many of these do.
test "groups match the model" (waves: Record, works: [(Work, Brief); 3], gap: SmallGap) {
  slack = Record { interval: 6, start: 1, steps: [0; 24] }
  group = works.map(((work, link)) => Work { ..work, can_pause: false, link })
  check_against_model(Records { waves, currents: slack, max_gap: each(gap, 12) }, group)
}

// The records last for a couple of hours at most, so these are short shifts, or short breaks.
type EarlyTime = Int where 0 <= it <= 60

test "replays in shifts match the model" (
  waves: Record,
  works: [Work; 3],
  from: EarlyTime,
  length: SmallGap,
  gap: SmallGap,
) {
  slack = Record { interval: 6, start: 1, steps: [0; 24] }
  until = from + length + 1
  hours = each(Hours { start: until, end: from }, Hours { start: from, end: until + 20 })
  group = works.map(work => Work { ..work, can_pause: false })
  check_against_model(Records { waves, currents: slack, max_gap: gap, hours }, works)
  check_against_model(Records { waves, currents: slack, max_gap: 12, hours }, group)
}
