// The span's months, and the day of the month on which each route is read.
pub module

import time
import ./streets { Count }

// These are the northern hemisphere's seasons, in whole months.
pub table Season | first_month: time.Month {
  spring         | 3
  summer         | 6
  autumn         | 9
  winter         | 12
}

pub const months_per_year = 12
const months_per_season = 3

// Routes are spread over the days that every month has.
const reading_days = 28

pub type Calendar { start: time.YearMonth, pub readonly month_count: Count }

// Returns none if the span, rounded up to whole years, would end after the year 9999.
pub fn Calendar.of(first: Season, year: time.Year, seasons: Count) -> Calendar? {
  month_count = try seasons.checked_mul(months_per_season)
  calendar = Calendar { start: time.YearMonth { year, month: first.first_month }, month_count }
  if calendar.years() > 9999 - year { none } else { calendar }
}

// The length of the span, rounded up to whole years.
pub fn Calendar.years(self) -> Int { @month_count.ceil_div(months_per_year) }

// A route's day in each month, from its opening visit. They go on past the span to the end of its
// last whole year, so that yearly usage doesn't depend on which seasons the books cover.
pub fn Calendar.dates(self, route: Count, route_count: Count) -> List<time.Date> {
  require route <= route_count
  claim result.size > @month_count and is_monthly(result)

  day = 1 + (route - 1) * reading_days / route_count
  List.filled_by(@years() * months_per_year + 1, months => {
    month = @start.plus_months(months) else panic("Calendar.of checked the last year")
    month.first_day().with_day(day)
  })
}

pub spec fn is_monthly(dates: [time.Date]) -> Bool {
  every at in 1..dates.size {
    28 <= time.epoch_day(dates[at]) - time.epoch_day(dates[at - 1]) <= 31
  }
}

test "dates are monthly, from the start of the first season" {
  calendar = Calendar.of(:winter, 2023, 5) else panic("that's in range")
  expect calendar.month_count == 15 and calendar.years() == 2

  dates = calendar.dates(1, 4).map(date => "{date}")
  expect dates.size == 25
  expect dates[..3] == ["2023-12-01", "2024-01-01", "2024-02-01"] and dates[24] == "2025-12-01"
  expect "{calendar.dates(4, 4)[0]}" == "2023-12-22"
  expect "{calendar.dates(1000, 1000)[2]}" == "2024-02-28"
}

expect Season.all.map(season => Int(season.first_month)) == [3, 6, 9, 12]
expect Calendar.of(:winter, 9998, 4)?.dates(1, 1).size == 13
expect Calendar.of(:spring, 9998, 5) is none
expect Calendar.of(:spring, 2025, Int.max_value()) is none
expect Calendar.of(:spring, 2025, Int.max_value() / 3) is none
