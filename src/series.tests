import ./helpers { series_of, spans }

test "a level that equals the limit is within it" {
  expect series_of(10, [1.5, 1.5, 1.51, 1.49]).minutes_within(1.5).spans
    == spans([(0, 10), (30, 40)])
}

test "a reading has the higher of its own value and the next one's, and no later one's" {
  expect series_of(10, [1.0, 1.0, 1.0, 3.0, 1.0]).minutes_within(2.0).spans
    == spans([(0, 20), (40, 50)])
}

test "a reading holds its own value if the next is null, late or absent" {
  var record = series_of(10, [1.0, none, 3.0, 1.0])
  record.add(Reading { span: Span { start: 41, end: 50 }, level: 3.0 })
  record.add(Reading { span: Span { start: 50, end: 60 }, level: 1.0 })
  expect record.minutes_within(2.0).spans == spans([(0, 10), (30, 40), (50, 60)])
}

test "a null and an absent reading are both missing" {
  var record = series_of(10, [9.0, none, 0.0])
  record.add(Reading { span: Span { start: 50, end: 60 }, level: 1.0 })
  expect record.known_minutes().spans == spans([(0, 10), (20, 30), (50, 60)])
}

test "a reading that comes early cuts the one before it short" {
  var record = series_of(180, [1.0])
  record.add(Reading { span: Span { start: 30, end: 60 }, level: 3.0 })
  expect record.minutes_within(2.0).spans.is_empty()
  expect record.known_minutes().spans == spans([(0, 60)])
}

test "a repeated or earlier time is refused" {
  var record = series_of(10, [1.0, 1.0])
  expect record.add(Reading {
    span: Span { start: each(10, 5), end: 30 },
    level: 1.0,
  }) fails OutOfOrder {}
}
