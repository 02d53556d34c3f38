// Returns the set of the positions at which `flags` is true.
fn set_of(flags: [Bool]) -> MinuteSet {
  var set = MinuteSet.new()
  for minute, is_in in flags {
    if is_in { set.append(Span { start: minute, end: minute + 1 }) }
  }

  set
}

test "spans that touch are joined" {
  expect set_of([true, true, false, true]).spans
    == [Span { start: 0, end: 2 }, Span { start: 3, end: 4 }]
}

test "an intersection has the minutes that are in both sets" (flags: List<(Bool, Bool)>) {
  first = set_of(flags.map(pair => pair.0))
  second = set_of(flags.map(pair => pair.1))
  expect first.intersection(second).spans == set_of(flags.map(pair => pair.0 and pair.1)).spans
}

test "the first absent minute is the end of the run, or the start if it's outside one" {
  set = set_of([false, true, true, false, true])
  expect [-1, 0, 1, 2, 3, 4, 5].map(start => set.first_absent(start)) == [-1, 0, 3, 3, 3, 5, 5]
}

test "a run has to fit whole, from the start on" {
  set = set_of([true, true, false, true, true, true])
  expect set.run_starts(2).spans == set_of([true, false, false, true, true]).spans
  expect set.run_starts(2).first_present(0) == 0
  expect set.run_starts(2).first_present(1) == 3
  expect set.run_starts(2).first_present(4) == 4
  expect set.run_starts(3).first_present(0) == 3
  expect set.run_starts(3).first_present(4) is none
  expect set.run_starts(each(4, Int.max_value())).first_present(0) is none
}

test "collecting skips the gaps, and stops when it has enough or reaches the end" {
  set = set_of([true, true, false, true, true, true])
  expect set.collect(0, 9, 2) == (2, 2, 1)
  expect set.collect(1, 9, 3) == (5, 3, 2)
  expect set.collect(0, 4, 4) == (4, 3, 2)
  expect set.collect(0, 9, Int.max_value()) == (9, 5, 2)
}

test "the approaches to a set are the minutes from which it's in reach" (
  flags: List<(Bool, Bool)>,
) {
  (delay, slack) = (each(1, 2, 5), each(0, 1, 4))
  targets = flags.map(pair => pair.0 and pair.1)
  path = flags.map(pair => pair.0 or pair.1)
  expected = List.filled_by(flags.size, start => {
    List.filled_by(slack + 1, i => start + delay + i).any(minute => {
      targets.get(minute) == true and path[start..minute].all(is_in => is_in)
    })
  })

  expect set_of(targets).approaches(delay, slack, set_of(path)).spans == set_of(expected).spans
}
