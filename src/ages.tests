import ./shelter { profile }

// A calendar that only knows how to turn its page.
fn next_day(date: Date) -> Date {
  Date.of(date.year, date.month, date.day + 1)
    else Date.of(date.year, date.month + 1, 1)
    else Date.of(date.year + 1, 1, 1)
    else panic("no test goes that far")
}

test "an age is what crossing off each day on a calendar gives" {
  born = Date.of(each(2023, 2024, 2099), each(1..13), each(1, 15, 28, 29, 30, 31)) else return
  var day = born, months = 0
  for days in 0..1500 {
    age = since(born, day) else panic("it's been born")
    expect Unit.all.map(unit => Int(age.completed(unit))) == [days, days / 7, months, months / 12]
    day = next_day(day)
    if day.day == born.day or (day.day < born.day and next_day(day).day == 1) { months += 1 }
    expect since(day, born) is none
  }
}

// Returns the profile of Luna and Mia, who have these details.
fn said(luna: Str, mia: Str, note: Str) -> Text {
  profile("Luna, Mia", [note], "[Luna]\npronoun: she\n{luna}\n[Mia]\npronoun: she\n{mia}")
}

test "the age of an animal with a birth date is its whole years" {
  luna = "born: 2023-01-08" + each("", "\nage:", "\nage: Unknown")
  expect said(luna, "age: 3", `each: {They} {verb are} {$age}.`) == "Luna and Mia are 3."
  expect said(luna, "born: 2023-01-07", `each (if age = 3): {name}`) == "Luna"
  expect said("born: 2027-01-07", "born: unknown", `each (if has age): {name}`) == "Luna"
}
