import ./helpers { page_of, spans }

const buoy = web.site("https://sea.example/buoy")

// Fetches the waves from a server that has these pages, the first of which is for 1969.
fn fetch_pages(pages: [Text]) -> Series {
  var http = web.FakeHttp { replies: pages.map(page => web.reply(200, page)) }
  with Http = edit http {
    fetch(:waves, buoy, Years { first: 1969, last: 1968 + pages.size })
  }
}

fn problem(page: Text) -> Text {
  _ = fetch_pages([page]) catch e { return "{e.reason}" }
  "none"
}

test "years are joined, though their intervals differ" {
  record = fetch_pages([
    page_of(180, [("1969-12-31T20:00:00Z", "null"), ("1969-12-31T23:00:00Z", "1.0")]),
    page_of(30, [("1970-01-01T01:30:00+01:00", "3"), ("1970-01-01T02:00:00Z", "0.5")]),
    page_of(30, []),
  ])
  expect record.measured_minutes().spans == spans([(-60, 60), (120, 150)])
  expect record.minutes_taken_within(1.0).spans == spans([(120, 150)])
}

test "a call is tried four times" {
  page = web.reply(200, page_of(60, []))
  years = Years { first: 2020, last: 2020 }
  with Http = web.FakeHttp { replies: [web.reply(500), web.reply(503), web.reply(429), page] } {
    expect fetch(:waves, buoy, years).measured_minutes().spans.is_empty()
  }

  with Http = web.FakeHttp { replies: List.filled(4, web.reply(503)) + [page] } {
    expect fetch(:waves, buoy, years) fails FetchFailed { year: 2020, .. }
  }
}

test "a busy server is tried again, but one that refuses isn't" {
  page = web.reply(200, page_of(60, []))
  years = Years { first: 2020, last: 2020 }
  with Http = web.FakeHttp { replies: [web.reply(each(429, 500, 502, 503, 504)), page] } {
    expect fetch(:waves, buoy, years) succeeds
  }

  with Http = web.FakeHttp { replies: [web.reply(each(401, 403, 404)), page] } {
    expect fetch(:waves, buoy, years) fails FetchFailed { year: 2020, .. }
  }
}

test "a page that makes no sense is refused" {
  noon = "1969-06-01T12:00:00Z"
  expect problem(page_of(60, [(noon, "1")], unit: "cm")) == "the unit is cm, but must be m"
  expect problem(page_of(60, [(noon, "1"), (noon, "2")]))
    == "the reading at 1969-06-01T12:00:00.000Z isn't later than the one before it"
  expect problem(page_of(60, [("1970-01-01T00:00:00Z", "1")]))
    == "the reading at 1970-01-01T00:00:00.000Z is in another year"
  expect problem(page_of(60, [("1969-06-01T12:00:30Z", "1")]))
    == "the reading at 1969-06-01T12:00:30.000Z isn't on a whole minute"
  expect problem(page_of(60, [(noon, "1")]).replace("value", "height"))
    == "the reading at 1969-06-01T12:00:00.000Z has no value, not even null"
  expect problem(page_of(60, [(noon, "99")]))
    == "the reading at 1969-06-01T12:00:00.000Z is over 30 m; use null if it's missing"
}

test "a marker such as -999 isn't taken for a calm sea" {
  expect problem(page_of(60, [("1969-06-01T12:00:00Z", "-999")])).contains("must be 0 or more")
}

test "a marker such as 99 or 9999 isn't taken for a storm" {
  quantity = each(Quantity.all)
  marker = each("99.0", "99.99", "999", "9999", "32767", "9.969209968386869e36")
  page = page_of(60, [("2020-06-01T12:00:00Z", marker)], quantity.unit)
  years = Years { first: 2020, last: 2020 }
  with Http = web.FakeHttp { replies: [web.reply(200, page)] } {
    expect fetch(quantity, buoy, years) fails FetchFailed { year: 2020, .. }
  }
}

test "the roughest seas on record are accepted, up to 30 m and 15 m/s" {
  (quantity, value, is_accepted) = each(
    (Quantity.waves, "19.0", true),
    (Quantity.waves, "30", true),
    (Quantity.waves, "30.01", false),
    (Quantity.currents, "10.3", true),
    (Quantity.currents, "15", true),
    (Quantity.currents, "15.01", false),
  )
  page = page_of(60, [("2020-06-01T12:00:00Z", value)], quantity.unit)
  years = Years { first: 2020, last: 2020 }
  with Http = web.FakeHttp { replies: [web.reply(200, page)] } {
    expect (fetch(quantity, buoy, years) succeeds) == is_accepted
  }
}

test "a page that's cut off, or has no interval, is refused" {
  whole = page_of(60, [("1969-06-01T12:00:00Z", "1")])
  expect fetch_pages([whole[..each(0..whole.size)]]) fails FetchFailed { year: 1969, .. }
  expect fetch_pages([page_of(0, [])]) fails FetchFailed { year: 1969, .. }
}

test "a value that isn't one finite number is refused" {
  value = each(`"1.5"`, `"NaN"`, "NaN", "1e999", "true", "[]", `9,"value":1`, `null,"value":1`)
  expect fetch_pages([page_of(60, [("1969-06-01T12:00:00Z", value)])]) fails FetchFailed { .. }
}

test "a time that has no zone, or doesn't exist, is refused" {
  at = each("1969-06-01T12:00:00", "1969-06-01", "1969-02-29T12:00:00Z", "1969-06-01T24:30:00Z")
  expect fetch_pages([page_of(60, [(at, "1")])]) fails FetchFailed { .. }
}

test "a page that has no list of readings isn't taken for a year with no data" {
  rest = each("", `,"readings":null`, `,"data":[]`)
  expect fetch_pages([`{"unit":"m","interval_minutes":60` + rest + "}"]) fails FetchFailed { .. }
}

test "a reading is in its page's year by UTC, even at the ends of the calendar" {
  (year, at) = each(
    (1969, "1969-12-31T23:30:00-01:00"),
    (1969, "1969-01-01T00:30:00+01:00"),
    (9999, "9999-12-31T23:30:00-01:00"),
    (0, "0000-01-01T00:30:00+01:00"),
  )
  years = Years { first: year, last: year }
  with Http = web.FakeHttp { replies: [web.reply(200, page_of(60, [(at, "1")]))] } {
    expect fetch(:waves, buoy, years) fails FetchFailed { .. }
  }
}
