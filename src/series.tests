import ./helpers { series_of, spans }

test "a level that equals the limit is within it" {
  expect series_of(10, [1.5, 1.5, 1.51, 1.49]).minutes_taken_within(1.5).spans
    == spans([(0, 10), (30, 40)])
}

test "a reading has the higher of its own value and the next one's, and no later one's" {
  expect series_of(10, [1.0, 1.0, 1.0, 3.0, 1.0]).minutes_taken_within(2.0).spans
    == spans([(0, 20), (40, 50)])
}

test "a reading holds its own value if the next is null, late or absent" {
  var record = series_of(10, [1.0, none, 3.0, 1.0])
  record.add(Reading { span: Span { start: 41, end: 50 }, level: 3.0 })
  record.add(Reading { span: Span { start: 50, end: 60 }, level: 1.0 })
  expect record.minutes_taken_within(2.0).spans == spans([(0, 10), (30, 40), (50, 60)])
}

test "a null and an absent reading are both missing" {
  var record = series_of(10, [9.0, none, 0.0])
  record.add(Reading { span: Span { start: 50, end: 60 }, level: 1.0 })
  expect record.measured_minutes().spans == spans([(0, 10), (20, 30), (50, 60)])
}

test "a reading that comes early cuts the one before it short" {
  var record = series_of(180, [1.0])
  record.add(Reading { span: Span { start: 30, end: 60 }, level: 3.0 })
  expect record.minutes_taken_within(2.0).spans.is_empty()
  expect record.measured_minutes().spans == spans([(0, 60)])
}

test "a repeated or earlier time is refused" {
  var record = series_of(10, [1.0, 1.0])
  expect record.add(Reading {
    span: Span { start: each(10, 5), end: 30 },
    level: 1.0,
  }) fails OutOfOrder {}
}

test "a gap is bridged whole if it's short enough, and otherwise not at all" {
  record = series_of(10, [1.0, none, none, 1.0])
  expect record.covered_minutes(each(20, 360)).spans == spans([(0, 40)])
  expect record.covered_minutes(each(0, 10, 19)).spans == spans([(0, 10), (30, 40)])
}

test "a bridged gap and the reading before it have the higher of the two values" {
  rising = series_of(10, [1.0, 1.0, none, 3.0])
  expect rising.minutes_taken_within(2.0, max_gap: 10).spans == spans([(0, 10)])
  expect rising.minutes_taken_within(2.0, max_gap: 9).spans == spans([(0, 20)])
  expect series_of(10, [3.0, none, 1.0]).minutes_taken_within(2.0, max_gap: 10).spans
    == spans([(20, 30)])
}

test "nothing is bridged before the first measured reading or after the last" {
  expect series_of(10, [none, 1.0, none]).covered_minutes(360).spans == spans([(10, 20)])
  expect series_of(10, [none, none]).covered_minutes(360).spans.is_empty()
}

// ## A model that goes a minute at a time

// Readings come early, on time or late, and a quarter of them are null.
type Small = Int where 1 <= it <= 4
type SmallGap = Int where 0 <= it <= 9
data Entry { delay: Small, interval: Small, step: Small }

// What was measured in a minute, and by which reading.
data Cell { position: Int, level: Level }

fn model(cells: [Cell?], max_gap: Int, minute: Int) -> Level? {
  last = try cells[..minute + 1].find_last_where(cell => cell is not none)
  earlier = try cells[last]
  own: Level? = if last == minute { earlier.level } else { none }
  next = cells.find_where(cell => cell is some(other) and other.position > earlier.position)
    else return own
  later = try cells[next]
  gap = cells[last..next].count(cell => cell is none)
  if gap <= max_gap { max(earlier.level, later.level) } else { own }
}

test "uneven readings match the model" (entries: List<Entry>, max_gap: SmallGap, most: Small) {
  var record = Series.new(), cells = List<Cell?>.filled(4 * entries.size + 8, none), start = 0
  for position, entry in entries {
    start += entry.delay
    level: Level? = if entry.step == 4 { none } else { F64(entry.step) }
    record.add(Reading { span: Span { start, end: start + entry.interval }, level })
    for i in 0..4 {
      cells[start + i] = none
      if i < entry.interval and level is some(value) {
        cells[start + i] = Cell { position, level: value }
      }
    }
  }

  var expected = MinuteSet.new()
  for minute in 0..cells.size {
    if model(cells, max_gap, minute) is some(level) and level <= F64(most) {
      expected.append(Span { start: minute, end: minute + 1 })
    }
  }

  expect record.minutes_taken_within(F64(most), max_gap).spans == expected.spans
}
