import ./helpers { hours_of, spans }

test "hours are read as they're written" (hours: Hours) { expect Hours.read("{hours}") == hours }

expect Hours.read("06:05..18:30") == Hours { start: 365, end: 1110 }
expect Hours.read("23:59..00:00") == Hours { start: 1439, end: 0 }

test "a time that isn't HH:MM, from 00:00 to 23:59, is refused" {
  time = each(
    "",
    "6",
    "0600",
    "6:00",
    "06:0",
    "006:00",
    "06:000",
    "06:00:00",
    "06.00",
    "24:00",
    "06:60",
    "+6:00",
    "-0:00",
    "06:+0",
    " 6:00",
    " 06:00",
    "06:00 ",
    "06:00Z",
    "0a:00",
    "é:00",
    ":",
    "06:",
  )
  expect Hours.read("{time}..18:00") is none and Hours.read("18:00..{time}") is none
}

test "hours need exactly two times, which differ" {
  text = each(
    "",
    "06:00",
    "06:00-18:00",
    "06:00...18:00",
    "06:00..12:00..18:00",
    "06:00..06:00",
    "00:00..00:00",
  )
  expect Hours.read(text) is none
}

fn selected(hours: Str, bounds: [(Int, Int)]) -> List<Span> {
  var set = MinuteSet.new()
  for span in spans(bounds) { set.append(span) }
  hours_of(hours).select(set).spans
}

test "a shift includes its first time and not its second, every day" {
  expect selected("06:00..18:00", [(0, 2880)]) == spans([(360, 1080), (1800, 2520)])
  expect selected("00:00..23:59", [(0, 2880)]) == spans([(0, 1439), (1440, 2879)])
}

test "a shift may end at midnight, or run over it unbroken" {
  expect selected("12:00..00:00", [(0, 2880)]) == spans([(720, 1440), (2160, 2880)])
  expect selected("20:00..04:00", [(0, 2880)]) == spans([(0, 240), (1200, 1680), (2640, 2880)])
}

test "the hours are the same before 1970" {
  expect selected("20:00..04:00", [(-1440, 60)]) == spans([(-1440, -1200), (-240, 60)])
}

test "only the set's own minutes are selected" {
  expect selected("06:00..18:00", [(400, 500), (1000, 1801)])
    == spans([(400, 500), (1000, 1080), (1800, 1801)])
  expect selected("06:00..18:00", [(1080, 1800)]) == []
  expect selected("06:00..18:00", []) == []
}

type Nearby = Int where -3000 <= it <= 3000

test "the time outside the hours is all that isn't selected" (hours: Hours, a: Nearby, b: Nearby) {
  (start, end) = (min(a, b), max(a, b) + 1)
  within = selected("{hours}", [(start, end)]).sum(span => span.end - span.start)
  expect hours.time_outside(start, end) == end - start - within
  expect hours.time_outside(start, start) == 0
}
