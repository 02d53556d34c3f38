import ./helpers { spans, task_of }

// The sea is workable for half an hour, and then for an hour from minute 100.
fn stage_of(minutes: job.Length, can_pause: Bool, setup: job.UpToAWeek = 0) -> Stage {
  var workable = MinuteSet.new()
  for span in spans([(0, 30), (100, 160)]) { workable.append(span) }
  Stage.new(Task { ..task_of("Weld", minutes, 1.0, 1.0, can_pause), setup }, workable)
}

test "a task that can pause uses every workable minute" {
  expect stage_of(60, can_pause: true).work(0, 500)
    == Turn { ready: 0, end: 130, working: 60, waiting: 70, progress: 60 }
}

test "a task that can't pause waits for a window that holds all of it" {
  expect stage_of(60, can_pause: false).work(0, 500)
    == Turn { ready: 0, end: 160, working: 60, waiting: 100, progress: 60 }
}

test "a window that's a minute short isn't used" {
  expect stage_of(61, can_pause: false).work(0, 500)
    == Turn { ready: 0, end: 500, working: 0, waiting: 500, progress: 0 }
}

test "at the deadline, only a task that can pause is partly done" {
  expect stage_of(60, can_pause: true).work(0, 120)
    == Turn { ready: 0, end: 120, working: 50, waiting: 70, progress: 50 }
  expect stage_of(60, can_pause: false).work(0, 120)
    == Turn { ready: 0, end: 120, working: 0, waiting: 120, progress: 0 }
}

test "a window has to end by the deadline" {
  expect stage_of(60, can_pause: false).work(0, 160).working == 60
  expect stage_of(60, can_pause: false).work(0, 159).working == 0
}

test "a spell begins only if its set-up and one more minute will fit" {
  expect stage_of(20, can_pause: true, setup: 29).work(0, 500)
    == Turn { ready: 0, end: 148, working: 78, waiting: 70, progress: 20 }
  expect stage_of(20, can_pause: true, setup: 30).work(0, 500)
    == Turn { ready: 0, end: 150, working: 50, waiting: 100, progress: 20 }
  expect stage_of(20, can_pause: true, setup: 30).work(0, 130)
    == Turn { ready: 0, end: 130, working: 0, waiting: 130, progress: 0 }
}

test "calm water before the task is ready doesn't count toward its set-up" {
  expect stage_of(5, can_pause: each(true, false), setup: 10).work(20, 500)
    == Turn { ready: 20, end: 115, working: 15, waiting: 80, progress: 5 }
}

test "the longest task that a job can hold isn't finished, even with a set-up" {
  expect stage_of(Int.max_value(), can_pause: false, setup: 10).work(0, 500).working == 0
  expect stage_of(Int.max_value(), can_pause: true, setup: 10).work(0, 500).progress == 70
}
