import ./helpers { series_of, spans }

test "records with different intervals and starts are aligned to the minute" {
  sea = Sea {
    waves: series_of(45, [1.0, 3.0, 1.0, none, 1.0]),
    currents: series_of(20, [0.2, 0.9, 0.2, 0.2, 0.2, 0.2, 0.9, 0.2, 0.2, 0.2], start: 7),
  }

  expect sea.recorded_minutes().spans == spans([(7, 135), (180, 207)])
  expect sea.workable_minutes(Limits { wave: 2.0, current: 0.5 }).spans
    == spans([(90, 107), (180, 207)])
}
