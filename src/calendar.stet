// Days and months, which begin and end in UTC.
import time { Date, YearMonth }
import ./formula { Stock }

pub fn is_over(month: YearMonth, now: Moment) -> Bool { time.date(now) > month.last_day() }

// A report may be dated tomorrow in UTC, since that's already today for an office east of it.
pub fn is_after_tomorrow(date: Date, now: Moment) -> Bool { date.start_of_day() > now + 24h }

pub fn full_stock(month: YearMonth) -> Stock {
  claim result.days == calendar_days(month) and result.days_out == 0

  Stock { days: month.last_day().day, days_out: 0 }
}

// The calendar is written out here, so that claims don't take the code's word for a month's length.
pub spec fn calendar_days(month: YearMonth) -> Int {
  is_leap_year = month.year % 4 == 0 and (month.year % 100 != 0 or month.year % 400 == 0)
  match month.month {
    2 => if is_leap_year { 29 } else { 28 }
    4 | 6 | 9 | 11 => 30
    else => 31
  }
}
