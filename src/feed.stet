// Fetches a record from its server, which has a page of JSON for each year. README.md describes it.
import json { Json }
import time { Date, Year }
import web { Site }
import ./calendar { Years }
import ./minutes { Span, minutes_per_day }
import ./sea { Quantity }
import ./series { Level, Reading, Series }

pub data FetchFailed { quantity: Quantity, year: Year, reason: LogLine }

FetchFailed is Shown {
  fn text(self) -> LogLine { "can't get the {@quantity} for {@year}: {@reason}" }
}

const minutes_in_leap_year = 366 * minutes_per_day

// The client's default would refuse a year of readings that are a minute apart.
const max_page_bytes = minutes_in_leap_year * 256

type Interval = Int where 1 <= it <= minutes_in_leap_year

data Page is Json { unit: Text, interval_minutes: Interval, readings: List<Entry> }

// A null value is missing data. No value at all is a mistake, such as a field with another name.
data Entry is Json { time: Moment, value: Level?? }

pub fn fetch(quantity: Quantity, site: Site, years: Years) -> Series fails FetchFailed {
  // Each year is asked for once, in order.
  claim before fetch_page(from, year) {
    identical(from, site) and year == years.first + fetch_page.calls.size
  }

  claim if succeeds { fetched().size == years.last - years.first + 1 }

  // A page that doesn't come, or makes no sense, stops it, and nothing else does.
  claim succeeds == (fetch_page never failed and all_make_sense(fetched(), quantity, years.first))

  // Each reading holds for just its interval, and every other minute is missing.
  claim if succeeds { holds_just(result, fetched()) }

  // None is added or merged with another, which would change what its neighbours are taken as.
  claim if succeeds { has_times_of(result, fetched()) }

  // No vessel waits for a sea that can't exist.
  claim if succeeds { is_possible(result, quantity) }

  var record = Series.new()
  for year in years.first..years.last + 1 {
    invariant fetch_page.calls.size == year - years.first == fetched().size

    page = fetch_page(site, year) catch e { fail FetchFailed { quantity, year, reason: "{e}" } }
    add_page(edit record, quantity, year, page) catch e {
      fail FetchFailed { quantity, year, reason: e.reason }
    }
  }

  record
}

// Any status but a 2xx fails, even a 404, so that a mistyped address can't pass for missing data.
fn fetch_page(site: Site, year: Year) -> Page {
  retry = web.Retry { max_attempts: 4, first_delay: 1s, statuses: [429, 500, 502, 503, 504] }
  server = web.Client { site, timeout: 2m, retry }
  call = web.Request { max_body: max_page_bytes, decompress: true, allow_close_delimited: true }
  server.request("/{year}.json", call).parse_json<Page>()
}

data BadPage { reason: LogLine }

fn add_page(edit record: Series, quantity: Quantity, year: Year, page: Page) {
  proved require is_ready_for(record, year)
  claim succeeds == page.makes_sense(quantity, year)
  claim if succeeds { is_ready_for(record, year + 1) }
  claim if succeeds and is_possible(old record, quantity) { is_possible(record, quantity) }
  claim every pages: List<Page> {
    if succeeds and holds_just(old record, pages) { holds_just(record, pages + [page]) }
  }

  claim every pages: List<Page> {
    if succeeds and has_times_of(old record, pages) { has_times_of(record, pages + [page]) }
  }

  if page.unit != quantity.unit {
    fail BadPage { reason: "the unit is {page.unit}, but must be {quantity.unit}" }
  }

  // time.date won't do here, since it moves a moment from outside the years 0 to 9999 into them.
  year_start = Date { year, month: 1, day: 1 }.start_of_day()
  year_end = Date { year, month: 12, day: 31 }.start_of_day() + 24h
  for done, entry in page.readings {
    invariant every minute: Int {
      record.is_ready_for(minute)
        == if done == 0 {
          (old record).is_ready_for(minute)
        } else {
          page.readings[done - 1].minute() < minute
        }
    }

    invariant every i in 1..done { page.readings[i - 1].minute() < page.readings[i].minute() }
    invariant every minute: Int {
      every earlier: Level? {
        if (old record).has_level(minute, earlier) {
          record.has_level(
            minute,
            level_among(page.readings[..done], page.interval_minutes, minute, earlier),
          )
        }
      }
    }

    invariant every minute: Int {
      record.has_reading_at(minute)
        == ((old record).has_reading_at(minute) or has_entry_at(page.readings[..done], minute))
    }

    level = entry.value else fail bad_entry(entry, "has no value, not even null")
    if level is some(value) and value > quantity.max_level {
      fail bad_entry(
        entry,
        "is over {quantity.max_level} {quantity.unit}; use null if it's missing",
      )
    }

    if not year_start <= entry.time < year_end { fail bad_entry(entry, "is in another year") }
    start = minutes.at(entry.time) else fail bad_entry(entry, "isn't on a whole minute")
    record.add(Reading {
      span: Span { start, end: start + page.interval_minutes },
      level,
    }) catch _ {
      fail bad_entry(entry, "isn't later than the one before it")
    }
  }
}

fn bad_entry(entry: Entry, problem: LogLine) -> BadPage {
  BadPage { reason: "the reading at {entry.time} {problem}" }
}

// ## What the pages mean, for the claims above

spec fn fetched() -> [Page] { fetch_page.calls.filter_map(call => call.result) }

spec fn Entry.minute(self) -> Int { @time.micros() / 60_000_000 }

spec fn Page.makes_sense(self, quantity: Quantity, year: Int) -> Bool {
  @unit == quantity.unit and every i, entry in @readings {
    entry.value is some(level)
      and (level else 0.0) <= quantity.max_level
      and time.date(entry.time).year == year
      and time.date(entry.time).day_number() == entry.minute().floor_div(24 * 60)
      and entry.time.micros() == entry.minute() * 60_000_000
      and (i == 0 or @readings[i - 1].minute() < entry.minute())
  }
}

spec fn all_make_sense(pages: [Page], quantity: Quantity, first: Year) -> Bool {
  every i, page in pages { page.makes_sense(quantity, first + i) }
}

// A minute has the value of the latest reading, unless that's null or its interval is over. If it
// comes before all of these entries, it keeps the level that the earlier pages gave it.
spec fn level_among(entries: [Entry], interval: Int, minute: Int, earlier: Level?) -> Level? {
  latest = entries.last_where(entry => entry.minute() <= minute) else return earlier
  if minute < latest.minute() + interval { try latest.value } else { none }
}

spec fn level_in(pages: [Page], minute: Int) -> Level? {
  page = try pages.last()
  earlier = level_in(pages[..pages.size - 1], minute)
  level_among(page.readings, page.interval_minutes, minute, earlier)
}

spec fn holds_just(record: Series, pages: [Page]) -> Bool {
  every minute: Int { record.has_level(minute, level_in(pages, minute)) }
}

spec fn has_entry_at(entries: [Entry], minute: Int) -> Bool {
  any entry in entries { entry.minute() == minute }
}

spec fn has_times_of(record: Series, pages: [Page]) -> Bool {
  every minute: Int {
    record.has_reading_at(minute) == any page in pages { has_entry_at(page.readings, minute) }
  }
}

spec fn is_possible(record: Series, quantity: Quantity) -> Bool {
  every minute: Int {
    record.is_measured(minute) == record.is_measured_within(quantity.max_level, minute)
  }
}

// Says whether a reading from this year on would come after all of those in the record.
spec fn is_ready_for(record: Series, year: Int) -> Bool {
  every moment: Moment {
    if time.date(moment).year >= year and moment.micros() % 60_000_000 == 0 {
      record.is_ready_for(moment.micros() / 60_000_000)
    }
  }
}
