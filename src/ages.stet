// How old an animal is on a day, from its birth date or from an age that was typed.
import time { Date }
import unicode

pub type Unit = day | week | month | year

// The days and the months that an animal has completed, and the unit that its age is printed in.
pub data Age { days: i128, months: i128, unit: Unit }

pub fn Age.completed(self, unit: Unit) -> i128 {
  claim if unit == :day { result == @days }
  claim if unit == :week and @days >= 0 { result * 7 <= @days < (result + 1) * 7 }
  claim if unit == :month { result == @months }
  claim if unit == :year and @months >= 0 { result * 12 <= @months < (result + 1) * 12 }

  match unit {
    :day => @days
    :week => @days / 7
    :month => @months
    :year => @months / 12
  }
}

// Returns "3 years old", or "3-year-old" for a noun mark.
pub fn Age.phrase(self, is_in_noun: Bool) -> Text {
  claim result.starts_with(
    if is_in_noun { "{@completed(@unit)}-{@unit.name}" } else { "{@completed(@unit)} {@unit.name}" }
  )

  count = @completed(@unit)
  if is_in_noun { return "{count}-{@unit.name}-old" }

  if count == 1 { "1 {@unit.name} old" } else { "{count} {@unit.name}s old" }
}

// Returns true if the date that's `months` after `born` has come by `day`.
spec fn has_lived(months: Int, born: Date, day: Date) -> Bool {
  0 <= months <= 120_000 and born.plus_months(months) is some(due) and due <= day
}

// A month is complete on the same day of the month, or on the last day of one that's too short for
// that. `Date.months_until` would wait for the day after.
fn whole_months(born: Date, day: Date) -> Int {
  months = (day.year - born.year) * 12 + day.month - born.month
  if day.day >= min(born.day, time.days_in_month(day.year, day.month)) {
    months
  } else {
    months - 1
  }
}

// Returns none if `born` is after `day`.
pub fn since(born: Date, day: Date) -> Age? {
  claim (result is none) == (born > day)

  // It's the true age, rounded down.
  claim if result is some(age) { age.days == time.days_between(born, day) }
  claim if result is some(age) {
    has_lived(age.months, born, day) and not has_lived(age.months + 1, born, day)
  }

  claim if result is some(age) {
    match age.unit {
      :day => age.days < 7
      :week => age.days >= 7 and age.months < 4
      :month => 4 <= age.months < 12
      :year => age.months >= 12
    }
  }

  // Nobody is "0 weeks old" or "0 years old".
  claim if result is some(age) and born < day { age.completed(age.unit) > 0 }

  days = time.days_between(born, day)
  if days < 0 { return none }

  months = whole_months(born, day)
  unit: Unit = if days < 7 {
    :day
  } else if months < 4 {
    :week
  } else if months < 12 {
    :month
  } else {
    :year
  }

  Age { days, months, unit }
}

type Count = Int where it >= 0

// An age as it's typed, such as "18 months" or "8 weeks old".
pub data Span { count: Count, unit: Unit }

pub fn parse(written: Str) -> Span? {
  (digits, rest) = unicode.split_prefix_where(written, c => c.is_digit())
  word = rest.trim().lower_ascii().trim_suffix(" old")
  unit: Unit = if word.is_empty() { :year } else { try Unit.from_name(word.trim_suffix("s")) }
  Span { count: try digits.parse_digits(10), unit }
}

// Returns the message for an animal's age that `parse` can't read.
pub fn misfit(name: Str, typed: Str) -> Text {
  "{name}'s \"age\" has to be like 3 or 18 months, not \"{typed}\""
}

// The calendar repeats every 400 years.
const cycle_days = 146_097
const cycle_months = 4800

// Returns the age of an animal that reaches `span` on `day`.
pub fn reached(span: Span, day: Date) -> Age {
  claim result.unit == span.unit and result.completed(span.unit) == span.count

  // Whole cycles are counted apart, so that no span goes back past the first year that has dates.
  end = Date { ..day, year: 400 + day.year % 400 }
  count = i128(span.count)
  if span.unit is :day | :week {
    days = if span.unit == :week { count * 7 } else { count }
    born = end.plus_days(-Int(days % cycle_days)) else panic("that's less than a cycle")
    Age {
      days,
      months: days / cycle_days * cycle_months + whole_months(born, end),
      unit: span.unit,
    }
  } else {
    months = if span.unit == :year { count * 12 } else { count }
    born = end.plus_months(-Int(months % cycle_months)) else panic("that's less than a cycle")
    Age {
      days: months / cycle_months * cycle_days + time.days_between(born, end),
      months,
      unit: span.unit,
    }
  }
}
