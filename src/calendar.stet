// The years that are fetched, and the dates in them that the job is replayed from.
import time { Date, Day, Month, Year }
import ./minutes { Minute, minutes_per_day }

pub data Years { first: Year, last: Year } where first <= last

pub data MonthDay { month: Month, day: Day }

// Both days are included. If `last` is before `first`, the season runs over the new year.
pub data Season { first: MonthDay, last: MonthDay }

pub const all_year = Season {
  first: MonthDay { month: 1, day: 1 },
  last: MonthDay { month: 12, day: 31 },
}

const leap_year = 2000

// The years 0 to 9999 have no more dates than this.
pub const max_dates = 10_000 * 366

pub Years is Shown, FromText {
  misfit = "must be the first and last year, as in 2015..2024"

  fn text(self) -> Text { "{@first}..{@last}" }

  fn read(text: Str) -> Years? {
    (before, after) = text.cut_text("..")
    first = try Year.of(try before.parse_digits(10))
    last = try Year.of(try (try after).parse_digits(10))
    if first <= last { Years { first, last } } else { none }
  }
}

pub Season is Shown, FromText {
  misfit = "must be the first and last day, as in 04-01..09-30"

  fn text(self) -> Text { "{@first.text()}..{@last.text()}" }

  fn read(text: Str) -> Season? {
    (first, last) = text.cut_text("..")
    Season { first: try MonthDay.read(first), last: try MonthDay.read(try last) }
  }
}

fn MonthDay.text(self) -> Text { "{@month.zero_pad(2)}-{@day.zero_pad(2)}" }

pub fn MonthDay.in_words(self) -> Text { "{@day} {time.month_names[@month - 1]}" }

fn MonthDay.read(text: Str) -> MonthDay? {
  date = try Date.parse("{leap_year}-{text}")
  MonthDay { month: date.month, day: date.day }
}

fn MonthDay.pair(self) -> (Int, Int) { (@month, @day) }

fn Season.spans_new_year(self) -> Bool { @last.pair() < @first.pair() }

// Counts the days forward from this one to another, around a calendar whose months all have 31.
pub spec fn MonthDay.days_until(self, month: Int, day: Int) -> Int {
  ((month - @month) * 31 + day - @day).floor_mod(12 * 31)
}

pub fn Season.has(self, date: Date) -> Bool {
  // Going forward from the season's first day, the date comes no later than its last day does.
  claim result
    == (@first.days_until(date.month, date.day) <= @first.days_until(@last.month, @last.day))

  has_begun = (date.month, date.day) >= @first.pair()
  is_not_over = (date.month, date.day) <= @last.pair()
  if @spans_new_year() { has_begun or is_not_over } else { has_begun and is_not_over }
}

// Names the season that a date belongs to, such as 2019, or 2019/20 for a winter.
pub fn Season.name_at(self, date: Date) -> Text {
  if not @spans_new_year() { return "{date.year}" }
  began = @year_begun(date)
  "{began}/{((began + 1) % 100).zero_pad(2)}"
}

fn Season.year_begun(self, date: Date) -> Int {
  // It's the last time that the season's first day came round, up to and including the date.
  claim (result, @first.month, @first.day) <= (date.year, date.month, date.day)
  claim (result + 1, @first.month, @first.day) > (date.year, date.month, date.day)

  if (date.month, date.day) >= @first.pair() { date.year } else { date.year - 1 }
}

pub fn starting_dates(years: Years, season: Season) -> List<Date> {
  claim every date: Date {
    result.has(date) == (years.first <= date.year <= years.last and season.has(date))
  }

  claim result.size <= max_dates
  claim every i in 1..result.size { result[i - 1].day_number() < result[i].day_number() }

  first = Date { year: years.first, month: 1, day: 1 }
  last = Date { year: years.last, month: 12, day: 31 }
  first.through(last).filter(date => season.has(date))
}

// Returns the minute at which a date begins, in UTC.
pub fn midnight(date: Date) -> Minute { date.day_number() * minutes_per_day }
