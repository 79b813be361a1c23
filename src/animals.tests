import ./shelter { test_day }
import ./source { Mistake }

const file = """
  [Luna]
  pronoun: She
  Age: 3 years
  groups: sisters, cats, sisters

  [Mr. Zoë]
  pronoun: they
  age:
  groups: cats
  """

fn names(list: Str) -> List<Text> {
  parse("f", file, test_day).find(list).map(animal => animal.name)
}

fn complaint(contents: Str) -> Text {
  _ = parse("f", contents, test_day) catch Mistake(m) { return "{m.place.line}: {m.message}" }
  "none"
}

test "an animal has its pronoun and its own details" {
  roster = parse("f", file, test_day)
  expect roster.animals.map(animal => animal.pronoun) == [:she, :they]
  expect roster.detail(roster.animals[0], "age") == "3 years"
  expect roster.detail(roster.animals[1], "age") is none
}

test "animals and groups are found in any case, once each, in the file's order" {
  expect names("mr. ZOË, Luna") == ["Luna", "Mr. Zoë"]
  expect names("Sisters") == ["Luna"]
  expect names("cats,luna") == ["Luna", "Mr. Zoë"]
  expect names("Luna, Lnua") fails UnknownName { name: "Lnua" }
  expect names("") fails UnknownName { .. }
}

test "each mistake is reported with its line" {
  expect complaint("# empty") == "1: there are no animals here"
  expect complaint("age: 2") == "1: a detail has to come after its animal's [Name]"
  expect complaint("[A]\nshy") == "2: expected [Name], or a detail such as \"age: 2 years\""
  expect complaint("[A]") == "1: A needs \"pronoun:\" with she, he, they or it"
  expect complaint("[A]\npronoun: her") == "2: A needs \"pronoun:\" with she, he, they or it"
  expect complaint("[A]\nage: 1\nAGE: 2") == "3: A already has \"age\""
  expect complaint("[A]\nlikes dogs: no")
    == "2: a detail's name is one word, such as good_with_dogs, not \"likes dogs\""
  expect complaint("[A]\npronoun: he\n[a]") == "3: two animals are called a"
  expect complaint("[A]\npronoun: he\ngroups: a") == "3: a is an animal, not a group"
  expect complaint("[]") == "1: a name needs a letter or a digit"
  expect complaint("[A, B]").starts_with("1: a name can't have")
  expect complaint("[All]") == "1: \"All\" has a meaning in notes, so it can't be a name"
}

test "a blank \"groups\" is no mistake, and a wrong one is pointed out by its own line" {
  expect complaint("[A]\npronoun: he\ngroups:") == "none"
  expect complaint("[A]\npronoun: he\ngroups: cats,") == "3: a name needs a letter or a digit"
}

test "a faulty detail is pointed out by its own line, wherever it stands" {
  fault =
    each("pronoun: her", "pronoun:", "groups: b", "groups: all", "groups: (x)", "a b: c", "shy")
  var lines: List<Text> = ["[B]", "pronoun: he", "[A]", "age: 1", "", "# aside"]
  if not fault.starts_with("pronoun") { lines.push("pronoun: he") }
  at = each(3..7)
  lines.insert(at, fault)
  expect complaint(lines.join("\n")).starts_with("{at + 1}: ")
}

test "a birth date has to be a real one, written in full" {
  date = each(
    "2026-02-29",
    "2026-13-01",
    "2026-1-5",
    "20261112",
    "12/11/2026",
    "2026",
    "none",
    "2026-11-12 or so",
  )
  expect complaint("[A]\nborn: {date}\npronoun: he")
    == "2: \"born\" has to be a real date such as 2026-11-12, not \"{date}\""
}

test complaint {
  "[A]\npronoun: he\nborn: 2027-01-07"         => "none"
  "[A]\npronoun: he\nborn: 2027-01-08"         => `3: A's "born" is after 2027-01-07, when ages are counted`
  "[A]\npronoun: he\nborn: Unknown\nage: 3"    => "none"
  "[A]\npronoun: he\nborn: 2024-01-01\nage: 3" => `3: A has both "born" and "age", so leave out the age`
  "[A]\npronoun: he\nAged:"                    => `3: "aged" is worked out for you, so give "born" or "age"`
}
