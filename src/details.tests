import ./shelter { listing, profile }

test "a detail can stand alone or be part of a noun" {
  expect profile("Gus", [`Gus: {They} {verb are} {a $Age-year-old $species}, and {$age}.`])
    == "Gus is an 8-year-old puppy, and 8."
  expect profile("sisters", [`all: {$species} lovers, meet {a $age-year-old $species}.`])
    == "Cat lovers, meet 3-year-old cats."
}

test "a detail can be another animal's" {
  expect profile("Gus", [`Gus: {They} {verb know} {a $species@Mia}.`]) == "Gus knows a cat."
}

expect profile("Gus", [`all: There's {a $50 fee}, or $age.`]) == "There's a $50 fee, or $age."

test "a name in a detail counts as a mention" {
  expect profile("Luna", [`all: {They} {verb adore} {$friend}.`, `all: {They} {verb purr}.`])
    == "Luna adores Mia. Luna purrs."
}

test "a detail that's missing, or isn't true of everyone, is never guessed" {
  expect profile("Pip", [`all: {They} {verb are} {$age}.`]) == `notes:1: Pip has no "age"`
  expect profile("litter", [`all: {They} {verb are} {$age}.`])
    == `notes:1: Luna and Gus differ in "age", so this can't be said of both`
}

fn pair_with(line: Str) -> Text { listing("Luna", :she, [line]) + listing("Gus", :he, [line]) }

test "no mark prints a detail that isn't known, of any animal" {
  file = pair_with(each("", "age:", "age: unknown", "age: UNKNOWN", "Age:  Unknown "))
  mark = each(`{$age}`, `{noun $age cat}`, `{a $age-year-old}`, `{a cat of $age}`, `{$age@Luna}`)
  who = each("all", "each", "Luna")
  expect profile("Luna, Gus", ["all: Hi.", "{who}: \{name} {mark}"], file)
    == `notes:2: Luna has no "age"`
  expect profile("Luna, Gus", ["all: Hi.", "{who} (if has age): \{name} {mark}"], file) == "Hi."
}

test "a detail that only has \"unknown\" in it is printed" {
  expect profile("Luna", [`all: Age: {$age}.`], pair_with("age: unknown, but young"))
    == "Age: unknown, but young."
}

test "a detail in a choice is refused, but a price isn't" {
  expect profile("Gus", [`all: Aged {$age|$age each}.`]).starts_with("notes:1: a choice can't")
  expect profile("Gus", [`all: Just {$50|$80}.`]) == "Just $50."
}

test "no mark prints a detail's name in place of its value" {
  mark = each(`{D}`, `{a D cat}`, `{noun D cat}`, `{verb D}`, `{D|x}`, `{x|aged D}`, `{$5 or D}`)
  text = profile(each("Luna", "sisters"), ["all: So {mark.replace("D", each("$age", "$ age"))}"])
  expect text.starts_with("notes:1: ") or not (text.contains("$age") or text.contains("$ age"))
}
