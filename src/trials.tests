import ./helpers { six_days }

fn sample() -> List<Trial> { six_days().1 }

test "only finished replays count toward a duration" {
  expect sample().map(trial => trial.replay.ending)
    == [:finished, :finished, :finished, :missing_data, :finished, :end_of_record]
  expect duration_at(sample(), 50) == 180
  expect duration_at(sample(), 51) == 1440 + 120
  expect duration_at(sample(), 100) == 2 * 1440 + 120
  expect duration_at(sample()[5..], 50) is none
}

test "a percentile is one of the values, and rounds its rank up" {
  expect percentile([7], each(1, 50, 100)) == 7
  expect percentile([30, 10, 20], 50) == 20
  expect percentile([5, 5, 5, 9], 75) == 5
  expect percentile([10, 9, 8, 7, 6, 5, 4, 3, 2, 1], 90) == 9
  expect percentile([11, 10, 9, 8, 7, 6, 5, 4, 3, 2, 1], 90) == 10
}

fn wait_of(first: Size, end: Size, minutes: Int) -> GroupWait {
  GroupWait { group: Group { first, end }, minutes }
}

test "tasks are ranked by how long they were waited for" {
  (tasks, all) = six_days()
  expect waits_by_group(all[..3], tasks) == [wait_of(1, 2, 3 * 1440 - 120), wait_of(0, 1, 0)]
  expect waits_by_group([], tasks) == [wait_of(0, 1, 0), wait_of(1, 2, 0)]
}
