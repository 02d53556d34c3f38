import ./helpers { spans, task_of }

// The sea is workable for half an hour, and then for an hour from minute 100.
fn stage_of(minutes: job.Length, can_pause: Bool) -> Stage {
  var workable = MinuteSet.new()
  for span in spans([(0, 30), (100, 160)]) { workable.append(span) }
  Stage.new(task_of("Weld", minutes, 1.0, 1.0, can_pause), workable)
}

test "a task that can pause uses every workable minute" {
  expect stage_of(60, can_pause: true).work(0, 500)
    == Turn { ready: 0, end: 130, working: 60, waiting: 70 }
}

test "a task that can't pause waits for a window that holds all of it" {
  expect stage_of(60, can_pause: false).work(0, 500)
    == Turn { ready: 0, end: 160, working: 60, waiting: 100 }
}

test "a window that's a minute short isn't used" {
  expect stage_of(61, can_pause: false).work(0, 500)
    == Turn { ready: 0, end: 500, working: 0, waiting: 500 }
}

test "at the deadline, only a task that can pause is partly done" {
  expect stage_of(60, can_pause: true).work(0, 120)
    == Turn { ready: 0, end: 120, working: 50, waiting: 70 }
  expect stage_of(60, can_pause: false).work(0, 120)
    == Turn { ready: 0, end: 120, working: 0, waiting: 120 }
}

test "a window has to end by the deadline" {
  expect stage_of(60, can_pause: false).work(0, 160).working == 60
  expect stage_of(60, can_pause: false).work(0, 159).working == 0
}
