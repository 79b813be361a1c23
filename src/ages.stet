// How old an animal is on a day.
import time { Date }

pub type Unit = day | week | month | year

// The days and the months that an animal has completed, and the unit that its age is printed in.
pub data Age { days: i128, months: i128, unit: Unit }

pub fn Age.completed(self, unit: Unit) -> i128 {
  match unit {
    :day => @days
    :week => @days / 7
    :month => @months
    :year => @months / 12
  }
}

// A month is complete on the same day of the month, or on the last day of one that's too short for
// that. `Date.months_until` would wait for the day after.
fn whole_months(born: Date, day: Date) -> Int {
  months = (day.year - born.year) * 12 + day.month - born.month
  if day.day >= min(born.day, time.days_in_month(day.year, day.month)) {
    months
  } else {
    months - 1
  }
}

// Returns none if `born` is after `day`.
pub fn since(born: Date, day: Date) -> Age? {
  days = time.days_between(born, day)
  if days < 0 { return none }

  months = whole_months(born, day)
  unit: Unit = if days < 7 {
    :day
  } else if months < 4 {
    :week
  } else if months < 12 {
    :month
  } else {
    :year
  }

  Age { days, months, unit }
}
