import ./helpers { series_of, spans }

test "a level that equals the limit is within it" {
  expect series_of(10, [1.5, 1.51, 1.49]).minutes_within(1.5).spans == spans([(0, 10), (20, 30)])
}

test "a null and an absent reading are both missing" {
  var record = series_of(10, [9.0, none, 0.0])
  record.add(Reading { span: Span { start: 50, end: 60 }, level: 1.0 })
  expect record.known_minutes().spans == spans([(0, 10), (20, 30), (50, 60)])
}

test "a reading that comes early cuts the one before it short" {
  var record = series_of(180, [1.0])
  record.add(Reading { span: Span { start: 30, end: 60 }, level: 3.0 })
  expect record.minutes_within(2.0).spans == spans([(0, 30)])
  expect record.known_minutes().spans == spans([(0, 60)])
}

test "a repeated or earlier time is refused" {
  var record = series_of(10, [1.0, 1.0])
  expect record.add(Reading {
    span: Span { start: each(10, 5), end: 30 },
    level: 1.0,
  }) fails OutOfOrder {}
}
