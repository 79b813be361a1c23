import ./shelter { listing, profile }

// A calendar that only knows how to turn its page.
fn next_day(date: Date) -> Date {
  Date.of(date.year, date.month, date.day + 1)
    else Date.of(date.year, date.month + 1, 1)
    else Date.of(date.year + 1, 1, 1)
    else panic("no test goes that far")
}

test "an age is what crossing off each day on a calendar gives" {
  born = Date.of(each(2023, 2024, 2099), each(1..13), each(1, 15, 28, 29, 30, 31)) else return
  var day = born, months = 0
  for days in 0..1500 {
    age = since(born, day) else panic("it's been born")
    expect Unit.all.map(unit => Int(age.completed(unit))) == [days, days / 7, months, months / 12]
    day = next_day(day)
    if day.day == born.day or (day.day < born.day and next_day(day).day == 1) { months += 1 }
    expect since(day, born) is none
  }
}

// Returns the profile of Luna and Mia, who have these details.
fn profile_of_pair(luna: Str, mia: Str, note: Str) -> Text {
  profile("Luna, Mia", [note], listing("Luna", :she, [luna]) + listing("Mia", :she, [mia]))
}

test "the age of an animal with a birth date is its whole years" {
  luna = "born: 2023-01-08" + each("", "\nage:", "\nage: Unknown")
  expect profile_of_pair(luna, "age: 3", `each: {They} {verb are} {$age}.`) == "Luna and Mia are 3."
  expect profile_of_pair(luna, "born: 2023-01-07", `each (if age = 3): {name}`) == "Luna"
  expect profile_of_pair("born: 2027-01-07", "born: unknown", `each (if has age): {name}`) == "Luna"
}

// Returns what `$aged` prints for an animal with this detail, alone and in a noun mark.
fn aged(detail: Str) -> Text {
  profile_of_pair(detail, "", `Luna: {name}: {$aged}, {a $Aged cat}`).trim_prefix("Luna: ")
}

test aged {
  "born: 2027-01-07" => "0 days old, a 0-day-old cat"
  "born: 2027-01-06" => "1 day old, a 1-day-old cat"
  "born: 2027-01-01" => "6 days old, a 6-day-old cat"
  "born: 2026-12-31" => "1 week old, a 1-week-old cat"
  "born: 2026-09-08" => "17 weeks old, a 17-week-old cat"
  "born: 2026-09-07" => "4 months old, a 4-month-old cat"
  "born: 2026-01-08" => "11 months old, an 11-month-old cat"
  "born: 2026-01-07" => "1 year old, a 1-year-old cat"
  "age: 1 years"     => "1 year old, a 1-year-old cat"
  "age: 08"          => "8 years old, an 8-year-old cat"
  "age: 18 MONTH"    => "18 months old, an 18-month-old cat"
  "age: 60weeks"     => "60 weeks old, a 60-week-old cat"
  "age: 3 years Old" => "3 years old, a 3-year-old cat"
  "age: 1000 days"   => "1000 days old, a 1000-day-old cat"
  "born: unknown"    => `notes:1: Luna has no "age" or "born", which $aged needs`
}

test "an age that isn't a whole number and a unit can only be printed as it's written" {
  typed = each(
    "adult",
    "1.5",
    "-1",
    "+1",
    "3 yrs",
    "3 s",
    "3 dayss",
    "years",
    "3 old",
    "3 yearsold",
    "3 years old old",
    "2-3",
  )
  expect aged("age: {typed}")
    == "notes:1: Luna's \"age\" has to be like 3 or 18 months, not \"{typed}\""
  expect profile_of_pair("age: {typed}", "", `Luna: {name}: {$age}`) == "Luna: {typed}"
}

expect profile_of_pair("age: 3 years old", "", `Luna: {name}: {$age}`) == "Luna: 3 years old"

test "a group's ages have to print the same" {
  note = `all: {They} {verb are} {a $aged}.`
  expect profile_of_pair("born: 2026-11-12", each("born: 2026-11-06", "age: 8 weeks"), note)
    == "Luna and Mia are 8-week-olds."
  expect profile_of_pair("born: 2026-11-12", each("born: 2026-11-05", "age: 56 days"), note)
    == `notes:1: Luna and Mia differ in "aged", so this can't be said of both`
}

test "no mark prints a birth date's years as 0" {
  note = `Mia: {name} ` + each(`{$age@Luna}`, `{a $age-year-old@Luna}`, `{noun $AGE cat@Luna, Mia}`)
  expect profile_of_pair("born: 2026-01-08", "age: 0", note)
    == "notes:1: Luna is under a year old, so write $aged in place of $age"
  expect profile_of_pair("born:\nage: 0", "age: 0", note).starts_with("Mia ")
}

test "a typed age is that of an animal born so long before the day" (
  offset: u16,
  count: u8,
  unit: Unit,
) {
  day = Date { year: 1999, month: 12, day: 31 }.plus_days(offset) else panic("that's a date")
  born = match unit {
    :day => day.plus_days(-Int(count))
    :week => day.plus_days(-7 * Int(count))
    :month => day.plus_months(-Int(count))
    :year => day.plus_months(-12 * Int(count))
  }

  age = since(born else panic("that's a date"), day) else panic("it's been born")
  expect reached(Span { count, unit }, day) == Age { ..age, unit }
}

test "a typed age may go back further than any date" {
  day = Date { year: each(0, 2027, 9999), month: 1, day: 7 }
  expect reached(Span { count: 4000, unit: :year }, day).days == 1_460_970
  expect reached(Span { count: 1_460_969, unit: :day }, day).completed(:year) == 3999
  unit = each(Unit.all)
  expect reached(Span { count: Int.max_value(), unit }, day).completed(unit) == Int.max_value()
}
