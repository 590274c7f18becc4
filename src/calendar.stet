// Which days a ride or a threshold may be dated.
import error
import time { Date }

// No bike had a power meter before this. A mistyped year would make a ledger centuries long.
const first_year = 1980

// A day is the rider's local date, which may be one ahead of UTC's.
fn is_possible(day: Date, now: Moment) -> Bool {
  day.year >= first_year and time.days_between(time.date(now), day) <= 1
}

pub fn check_day(day: Date, now: Moment) {
  if not is_possible(day, now) {
    fail error.bad_request("day can't be before 1980, or after tomorrow in UTC")
  }
}
