// Which months the meters are read in. The calendar and the usage model know nothing of this.
pub module

import time

// The months from one visit to the next.
pub type Interval = Int where 1 <= it <= 12, "must be from 1 to 12"

// Given a date in each month, returns those of the opening visit and of `count` more.
pub fn visit_dates(monthly: [time.Date], interval: Interval, count: Size) -> List<time.Date> {
  require count * interval < monthly.size
  claim result.size == count + 1
  claim every visit, date in result { date == monthly[visit * interval] }

  List.filled_by(count + 1, visit => monthly[visit * interval])
}

// Given what was used in each month, returns what was used up to each visit since the one before.
pub fn visit_consumption(monthly: [Int], interval: Interval, count: Size) -> List<Int> {
  require count * interval <= monthly.size
  claim result.size == count
  claim every at, amount in result { amount == monthly[at * interval..(at + 1) * interval].sum() }

  List.filled_by(count, at => monthly[at * interval..(at + 1) * interval].sum())
}

expect visit_consumption([1, 2, 4, 8, 16, 32, 64], 1, 3) == [1, 2, 4]
expect visit_consumption([1, 2, 4, 8, 16, 32, 64], 3, 2) == [7, 56]
