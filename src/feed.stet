// Fetches a record from its server, which has a page of JSON for each year. README.md describes it.
import json { Json }
import time { Year }
import web
import ./calendar { Years }
import ./minutes { Span }
import ./series { Level, Reading, Series }

// Checking the unit also catches two addresses that were swapped.
pub table Quantity | unit: Str {
  waves            | "m"
  currents         | "m/s"
}

pub data FetchFailed { quantity: Quantity, year: Year, reason: LogLine }

FetchFailed is Shown {
  fn text(self) -> LogLine { "can't get the {@quantity} for {@year}: {@reason}" }
}

const minutes_in_leap_year = 366 * 24 * 60

// The client's default would refuse a year of readings that are a minute apart.
const max_page_bytes = minutes_in_leap_year * 256

type Interval = Int where 1 <= it <= minutes_in_leap_year

data Page is Json { unit: Text, interval_minutes: Interval, readings: List<Entry> }

// A null value is missing data. No value at all is a mistake, such as a field with another name.
data Entry is Json { time: Moment, value: Level?? }

pub fn fetch(quantity: Quantity, url: Url, years: Years) -> Series fails FetchFailed {
  var record = Series.new()
  for year in years.first..=years.last {
    page = fetch_page(url, year) catch e { fail FetchFailed { quantity, year, reason: "{e}" } }
    add_page(edit record, quantity, year, page) catch e {
      fail FetchFailed { quantity, year, reason: e.reason }
    }
  }

  record
}

// Any status but a 2xx fails, even a 404, so that a mistyped address can't pass for missing data.
fn fetch_page(url: Url, year: Year) -> Page {
  retry = web.Retry { max_attempts: 4, first_delay: 1s, statuses: [429, 500, 502, 503, 504] }
  server = web.Client { site: web.site(url), timeout: 2m, retry }
  call = web.Request { max_body: max_page_bytes, decompress: true, allow_close_delimited: true }
  server.request("/{year}.json", call).parse_json<Page>()
}

data BadPage { reason: LogLine }

fn add_page(edit record: Series, quantity: Quantity, year: Year, page: Page) {
  if page.unit != quantity.unit {
    fail BadPage { reason: "the unit is {page.unit}, but must be {quantity.unit}" }
  }

  for entry in page.readings {
    level = entry.value else fail bad_entry(entry, "has no value, not even null")
    if time.date(entry.time).year != year { fail bad_entry(entry, "is in another year") }
    start = minutes.at(entry.time) else fail bad_entry(entry, "isn't on a whole minute")
    record.add(Reading {
      span: Span { start, end: start + page.interval_minutes },
      level,
    }) catch _ {
      fail bad_entry(entry, "isn't later than the one before it")
    }
  }
}

fn bad_entry(entry: Entry, problem: LogLine) -> BadPage {
  BadPage { reason: "the reading at {entry.time} {problem}" }
}
