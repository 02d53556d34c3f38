import ./helpers { DayOfYear }

fn dates(years: Str, season: Str) -> List<Text> {
  starting_dates(
    Years.read(years) else panic("bad years"),
    Season.read(season) else panic("bad season"),
  ).map(date => "{date}")
}

test "a season includes its first and last day, in every year" {
  expect dates("2019..2020", "06-30..07-01")
    == ["2019-06-30", "2019-07-01", "2020-06-30", "2020-07-01"]
  expect dates("2019..2020", "{all_year}").size == 365 + 366
}

test "a season can run over the new year" {
  expect dates("2019..2020", "12-31..01-01")
    == ["2019-01-01", "2019-12-31", "2020-01-01", "2020-12-31"]
}

test "a leap day counts only in a leap year" {
  expect dates("2019..2020", "02-29..02-29") == ["2020-02-29"]
  expect dates("2019..2019", "02-28..02-29") == ["2019-02-28"]
}

test "a season has the days that are met on the way from its first to its last" (
  first: DayOfYear,
  later: DayOfYear,
) {
  days = dates("2020..2020", "{all_year}")
  met = List.filled_by(later + 1, step => days[(first + step) % days.size])
  season = "{met[0]}..{met[later]}".replace("2020-", "")
  expect dates("2020..2020", season) == met.sorted()
}

test "a season that ends the day before it begins is the whole year" {
  expect dates("2019..2020", each("07-01..06-30", "03-01..02-29", "02-29..02-28")).size == 365 + 366
}

test "a winter is named for both of its years" {
  winter = Season.read("11-01..02-29") else panic("bad season")
  expect winter.name_at(Date { year: 1999, month: 11, day: 1 }) == "1999/00"
  expect winter.name_at(Date { year: 2000, month: 2, day: 1 }) == "1999/00"
  expect all_year.name_at(Date { year: 2000, month: 2, day: 1 }) == "2000"
}

test "years are read as they're written" (years: Years) { expect Years.read("{years}") == years }

test "malformed years and seasons are refused" {
  expect Years.read(each("", "2020", "2021..2020", "2020..10000", "-1..5", "2020..")) is none
  expect Season.read(each("", "04-01", "04-31..05-01", "13-01..01-01", "4-1..9-30")) is none
}

test "midnight counts minutes from 1970" {
  expect midnight(Date { year: 1970, month: 1, day: 2 }) == 1440
  expect midnight(Date { year: 1969, month: 12, day: 31 }) == -1440
}
