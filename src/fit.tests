import ./helpers { hours_of, series_of, weld }
import ./replay { Plan }
import ./sea { Sea }

fn misfit(tasks: [Task], hours: Str = "06:00..18:00") -> Text {
  first_misfit(tasks, hours_of(hours)).map(group => "{group.first}..{group.end}") else "none"
}

test "a task that can't pause needs one shift for its set-up and all of its minutes" {
  hours = each("06:00..18:00", "18:00..06:00", "12:00..00:00")
  expect misfit([Task { ..weld(700), setup: 20 }], hours) == "none"
  expect misfit([Task { ..weld(700), setup: 21 }], hours) == "0..1"
}

test "a task that can pause needs its set-up and one more minute, however long it is" {
  clean = Task { ..weld(Int.max_value()), can_pause: true }
  expect misfit([Task { ..clean, setup: 719 }]) == "none"
  expect misfit([Task { ..clean, setup: 720 }]) == "0..1"
  expect misfit([clean], "23:59..00:00") == "none"
}

test "the longest task that a job can hold doesn't fit" {
  expect misfit([weld(1), Task { ..weld(Int.max_value()), setup: each(0, 10_080) }]) == "1..2"
}

test "a task may have to be held back so that its link lasts the night" {
  expect misfit([weld(60), weld(720, link: 720)]) == "none"
  expect misfit([weld(60), weld(720, link: 719)]) == "0..2"
}

test "a group doesn't fit just because each of its links would" {
  // The middle task has to begin one shift, and end it too.
  expect misfit([weld(720), weld(60, link: 720), weld(720, link: 1379)]) == "0..3"
  expect misfit([weld(720), weld(60, link: 720), weld(720, link: 1380)]) == "none"
  expect misfit([weld(720), weld(60, link: 1000), weld(720, link: 1100)]) == "none"
}

test "a group may take longer than any record" {
  expect misfit([weld(720)] + List.filled(1000, weld(720, link: each(720, 10_080)))) == "none"
}

// These count in steps of an hour, give or take a minute, so that they often only just fit.
type Hour = Int where 0 <= it <= 25
type Nudge = Int where -1 <= it <= 1
data Amount { hours: Hour, nudge: Nudge }

fn Amount.minutes(self, divisor: Int = 1) -> Int { max(@hours / divisor * 60 + @nudge, 0) }

data Work { length: Amount, setup: Amount, link: Amount, kind: Kind }
type Kind = pausing | unbroken | linked

fn tasks_of(works: [Work]) -> List<Task> {
  List.filled_by(works.size, i => {
    work = works[i]
    is_linked = work.kind is :linked and i > 0 and works[i - 1].kind is not :pausing
    Task {
      ..weld(max(work.length.minutes(3), 1), if is_linked { work.link.minutes() } else { none }),
      can_pause: work.kind is :pausing,
      setup: work.setup.minutes(8),
    }
  })
}

test "the first misfit is where a replay in a long flat calm gets stuck" (
  works: [Work; 4],
  start: shift.TimeOfDay,
  length: Amount,
) {
  hours = Hours { start, end: (start + length.minutes().clamp(1, 1439)) % 1440 }
  tasks = tasks_of(each(works, works.map(work => Work { ..work, kind: :linked })))

  // No task needs more days than it has minutes, which is at most 481.
  calm = series_of(2000 * 1440, [0.0])
  replay = Plan.new(tasks, Sea { waves: calm, currents: calm }, hours).replay(0)
  stuck_at = if replay.ending is :finished { none } else { replay.turns.size - 1 }
  expect first_misfit(tasks, hours).map(group => Int(group.first)) == stuck_at
}
