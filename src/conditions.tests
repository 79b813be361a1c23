import ./shelter { listing, profile }

fn chosen(conditions: Str) -> Text { profile("litter, Pip", ["each ({conditions}): \{name}"]) }

test "a condition picks out the animals that it's known to be true of" {
  expect chosen("if vaccinated") == "Luna and Gus"
  expect chosen("if not vaccinated") == "Mia"
  expect chosen("if Species = Cat") == "Luna and Mia"
  expect chosen("if species!=cat") == "Gus"
  expect chosen("if has friend") == "Luna"
  expect chosen("if vaccinated, if age = 3") == "Luna"
  expect chosen(each("if shy", "if not shy", "if has shy", "if shy != yes")) == ""
}

// Returns the conditions that are met by an animal whose "meds" are written as `value`.
fn met_with(value: Str) -> List<Text> {
  file = listing("Luna", :she, ["meds: {value}"])
  written: List<Text> = ["has meds", "meds = fish oil", "meds != FISH OIL", "meds=no"]
  written.filter(condition => profile("Luna", ["all (if {condition}): Yes."], file) == "Yes.")
}

test met_with {
  "fish oil"   => ["has meds", "meds = fish oil"]
  "Fish  Oil " => ["has meds", "meds = fish oil"]
  "fish"       => ["has meds", "meds != FISH OIL"]
  "fish oils"  => ["has meds", "meds != FISH OIL"]
  "nose drops" => ["has meds", "meds != FISH OIL"]
  "No"         => ["meds != FISH OIL", "meds=no"]
  "NONE"       => ["meds != FISH OIL"]
  "Unknown"    => []
  ""           => []
}

test "a note about a group needs its condition to hold for every one of them" {
  expect profile("Luna, Gus", [`all (if vaccinated): Shots are done.`]) == "Shots are done."
  expect profile("litter", [each(`all (if vaccinated): Done.`, `all (if not vaccinated): Due.`)])
    == ""
}

test "a note that's left out doesn't need its details" {
  expect profile("litter, Pip", [`each (if species = puppy): {They} {verb are} {$age}.`])
    == "Gus is 8."
}

test "a condition that can't be settled is a mistake" {
  expect chosen("if age") == `notes:1: Luna's "age" has to be yes, no or unknown, not "3"`
  expect chosen("if age =") == "notes:1: there's nothing after the ="
  expect chosen("if very shy").starts_with("notes:1: a detail's name is one word")
  expect chosen(each("shy", "")).starts_with("notes:1: expected a condition")
  expect profile("Gus", [`each (if shy: {name}`]) == "notes:1: expected a ) just before the colon"
}

test "a mistyped comparison isn't taken for a value that nobody has" {
  expect chosen(each("if species !== cat", "if species == cat", "if species != cat) (apart"))
    .starts_with("notes:1: a condition compares")
}

test "however a comparison is typed, it means what it seems to or is refused" {
  (sign, meant) = each(
    ("=", "Luna and Mia"),
    ("==", "Luna and Mia"),
    ("= =", "Luna and Mia"),
    ("=>", "Luna and Mia"),
    ("=<", "Luna and Mia"),
    ("!=", "Gus"),
    ("!==", "Gus"),
    ("=!", "Gus"),
    ("<>", "Gus"),
  )
  value = each("cat", `"cat"`, "'cat'", "“cat”", "‘cat’")
  more = each("", ") (if has age", " if has age", " and if has age", " and age != 9", ")", " apart")
  text = chosen("if species {sign} {value}{more}")
  expect text == meant or text.starts_with("notes:1: ")
}

test "a note for animals that aren't cats or puppies isn't said of a cat" {
  expect chosen("if species != cat or puppy").starts_with("notes:1: a condition compares")
}

test "a choice of values means what it seems to or is refused" {
  (sign, meant) = each(("=", "Luna, Mia and Gus"), ("!=", ""))
  link = each(" or ", " OR ", " nor ", "|", " | ", " || ", "; ", ", ", " and/or ")
  text = chosen("if species {sign} cat{link}puppy")
  expect text == meant or text.starts_with("notes:1: ")
}

test "a kitten doesn't get adult food for want of a comma" {
  file = listing("Luna", :she, ["species: cat", "born: 2026-11-12", "fussy: no"])
  lines = [
    "each (if species = cat and {each("age < 1", "not fussy")}): \{They} \{verb eat} kitten food.",
    `each (otherwise): {They} {verb eat} adult food.`,
  ]
  expect profile("Luna", lines, file)
    == "notes:1: a condition compares with one unquoted value, and commas go between conditions, "
      + "as in (if species = cat, if age < 1)"
}

test "any two conditions that are joined by \"and\" mean both, or are refused" {
  first = each("species = cat", "species != cat", "age = 3", "age != 8 years", "age < 9", "has age")
  second = each(
    "vaccinated",
    "not vaccinated",
    "has Friend",
    "has aged",
    "species = cat",
    "age != 8",
    "age<4",
    "age > 2",
    "age <= 3",
  )
  text = chosen("if {first}{each(" and ", " AND ", " & ", "&", " && ")}{second}")
  expect text == chosen("if {first}, if {second}") or text.starts_with("notes:1: ")
}

test "a value can still have brackets, signs and several words" {
  value = each("lab (mix)", "black and white", "FIV+", "Pallas's cat", "indoor Labrador mix")
  expect profile("A", ["all (if kind = {value}): Yes."], listing("A", :he, ["kind: {value}"]))
    == "Yes."
}

test "a value with < or > is refused in any profile, even if an animal has it" {
  (sign, value) = (each("=", "!="), each("<5 kg", "a > b", "cats<"))
  file = listing("A", :he, ["kind: {value}"]) + listing("B", :he)
  expect profile(each("A", "B"), ["A (if kind {sign} {value}): \{name}"], file)
    .starts_with("notes:1: a condition compares")
}

// Returns true if a note about B with this condition is refused in A's profile.
fn is_refused(condition: Str) -> Bool {
  file = listing("A", :he)
    + listing("B", :he, ["mood: Sweet and Fussy", "fussy:", "likes_dogs: no", "born:"])
  profile("A", ["B (if {condition}): \{name}"], file).starts_with("notes:1: ")
}

test is_refused {
  "mood = sweet AND fussy"      => false
  "mood != sweet and fussy"     => false
  "mood = sweet and calm"       => false
  "mood = bland fussy"          => false
  "mood = not fussy"            => false
  "mood = calm and fussy eater" => false
  "mood = sweet & fussy"        => true
  "mood != calm and fussy"      => true
  "mood = and fussy"            => true
  "kind = sweet and fussy"      => true
  "kind = cat and likes_dogs"   => true
  "kind = cat and has age"      => true
}

test "a note for animals whose age is unknown isn't lost without a word" {
  lines = [`all: Meet {name}!`, `each (if age = Unknown): We can only guess {their} age.`]
  expect profile(
    "Luna",
    lines,
    listing("Luna", :she, ["age: unknown"]) + listing("Gus", :he, ["age: 2"]),
  ) == "notes:2: \"= unknown\" is never true, since a detail that isn't known meets no condition"
}

test "a value that's copied from an animal's details picks that animal, or is always refused" {
  value = each("unknown", "UNKNOWN", " Unknown ", "", "none", "no", "?", "unknown mix", "3")
  (sign, file) = (each("=", " = "), listing("Luna", :she, ["age: {value}"]) + listing("Gus", :he))
  lines = ["Luna (if age{sign}{value}): \{name}"]
  expect profile("Luna", lines, file) == "Luna"
    or profile("Gus", lines, file).starts_with("notes:1: ")
}

expect chosen("if species != cat otherwise").starts_with("notes:1: a condition compares")
expect chosen("if species != cat optional").starts_with("notes:1: a condition compares")
expect answer("leash: optional", "if leash = optional, optional") == "Yes."
expect chosen("if vaccinated != Unknown") == "Luna, Mia and Gus"
expect chosen("if species = unknown mix") == ""

const of_all_ages = """
  [Luna]
  pronoun: she
  born: 2026-07-07
  [Mia]
  pronoun: she
  born: 2026-07-08
  [Gus]
  pronoun: he
  born: 2025-01-08
  [Otis]
  pronoun: he
  born: 2025-01-07
  [Pip]
  pronoun: they
  age: 24 months
  """

test "ages are compared in completed units" {
  lines = [
    `each (if age < 6 months): {They} {verb need} a playmate.`,
    `each (if age > 1): {They} {verb are} fully grown.`,
    `each (if aged = 26 Weeks): {They} {verb are} due for a visit.`,
    `each (if age = 1): {They} {verb are} {$age}.`,
    `each (if age <= 1 year, if age != 5 months): {They} {verb like} toys.`,
  ]
  expect profile("Luna, Mia, Gus, Otis, Pip", [lines.join("\n\n")], of_all_ages)
      .split_text("\n\n")
      .list()
    == [
      "Mia needs a playmate.",
      "Otis and Pip are fully grown.",
      "Luna and Mia are due for a visit.",
      "Gus is 1.",
      "Luna and Gus like toys.",
    ]
}

// Returns "Yes." if an animal with this detail meets the conditions, and otherwise "" or a
// mistake.
fn answer(detail: Str, conditions: Str) -> Text {
  profile("A", ["all ({conditions}): Yes."], listing("A", :he, [detail]))
}

test "a kitten that's 8 weeks old doesn't lose the note about her shots" {
  expect answer("born: 2026-11-12", "if aged = 8 weeks old") == "Yes."
  expect answer("born: 2026-11-12", "if age = 8 wks")
    == "notes:1: expected an age such as 3 or 6 months after the ="
}

test "no condition disagrees with the age that's printed" (days: u16, typed: (u8, ages.Unit)?) {
  born = shelter.test_day.plus_days(-Int(days % 1200)) else panic("that's a date")
  detail = if typed is some((count, unit)) { "age: {count} {unit}" } else { "born: {born}" }
  printed = profile("A", [`all: {$aged}`], listing("A", :he, [detail]))
  expect answer(detail, "if aged = {printed}") == "Yes."
  expect profile("A", [`all: {$aged}`], listing("A", :he, ["age: {printed}"])) == printed
  [digits, word, "old"] = printed.words().list() else panic("that's how an age is printed")
  number = digits.to_int() else panic("it begins with a number")
  for unit in [word, "{word} OLD", if word.starts_with("year") { "" } else { word }] {
    for (wanted, signs) in [(number - 1, ">= > !="), (number, "<= >= ="), (number + 1, "<= < !=")] {
      if wanted < 0 { continue }

      met = Sign.all
        .map(sign => sign.written)
        .filter(sign => answer(detail, "if age {sign} {wanted} {unit}") == "Yes.")
      expect met.join(" ") == signs
    }
  }
}

test "an age that begins with a digit means what it seems to, or is refused in any profile" {
  (sign, meant) = each(("=", "A"), ("!=", ""))
  number = each("8", "08", "8.0") + each("", " ", "-")
  unit = each("week", "Weeks", "wks", "w") + each("", " old", "-old", "old", " old.", " of age")
  lines = ["A (if {each("age", "aged")} {sign} {number}{unit}): \{name}"]
  file = listing("A", :he, ["born: 2026-11-12"]) + listing("B", :he)
  expect profile("A", lines, file) == meant or profile("B", lines, file).starts_with("notes:1: ")
}

test "a condition on a misspelled age is refused even if an animal has that age" {
  (sign, age) = (each("=", "!="), each("1.5 years", "3 old", "2-3", "99999999999999999999"))
  expect answer("age: {age}", "if age {sign} {age}")
    == "notes:1: expected an age such as 3 or 6 months after the {sign}"
  expect answer("stay: {age}", "if stay = {age}") == "Yes."
}

test "with no unit, = and != go by whole years, or by the text of an age that has no number" {
  expect answer(each("age: 2 years", "age: 30 months", "age: 02"), "if age = 2") == "Yes."
  expect answer("age: adult", "if age != 2, if aged = Adult, if has aged") == "Yes."
  expect answer("age: about 2", "if age = about 2") == "Yes."
  expect answer("stay: 1 week", "if stay != 7 days") == "Yes."
}

test "\"adult\" differs from a bare number of years, and refuses a number with a unit" {
  file = listing("Luna", :she, ["age: 30 months"])
    + listing("Mia", :she, ["age: adult"])
    + listing("Gus", :he, ["born: 2024-01-08"])
    + listing("Otis", :he, ["age: 3"])
  (note, printed) = each(
    (`each (if age = 2): {They} {verb are} two.`, "Luna and Gus are two."),
    (`each (if age != 2): Ask us about {name}.`, "Ask us about Mia and Otis."),
    (`each (if aged = Adult): {They} {verb are} fully grown.`, "Mia is fully grown."),
    (
      `each (if age != 2 years): Ask us about {name}.`,
      `notes:1: Mia's "age" has to be like 3 or 18 months, not "adult"`,
    ),
  )
  expect profile("Luna, Mia, Gus, Otis", [note], file) == printed
}

test "an age that isn't known meets no comparison, and one with no number refuses it" {
  condition = "if age {each(Sign.all).written} 2 years"
  expect answer(each("", "age:", "born: unknown"), condition) == ""
  expect answer("age: adult", "if shy, {condition}") == ""
  expect answer("age: adult", "{condition}, if shy")
    == `notes:1: A's "age" has to be like 3 or 18 months, not "adult"`
}

test "<, <=, > or >= with no age after it is refused, even in a note that's left out" {
  sign = each("<", "<=", ">", ">=")
  value = each("", "adult", "unknown", "1.5", "-1", "3 kg", "= 3", "3 or 4", "3 years apart", `"3"`)
  expect profile("Pip", ["Gus (if age {sign} {value}): \{name}"])
    == "notes:1: expected an age such as 3 or 6 months after the {sign}"
}

// Returns which of <, <=, >= and > hold between this weight and 4.5 kg.
fn signs_met(weight: Str) -> Text {
  ["<", "<=", ">=", ">"]
    .filter(sign => answer("weight: {weight}", "if weight{sign}4.5 kg") == "Yes.")
    .join(" ")
}

test signs_met {
  "4.49 kg" => "< <="
  "4.50 KG" => "<= >="
  "10 kg"   => ">= >"
}

test "a detail that isn't a number in the same words refuses a note that needs it" {
  weight = each("9 lb", "9", "9 kgs", "heavy", "none", "4-5 kg")
  expect answer("weight: {weight}", "if weight >= 4.5 kg")
    == "notes:1: A's \"weight\" has to be a number in kg, not \"{weight}\""
  expect answer("weight: {weight}", "if shy, if weight >= 4.5 kg") == ""
  expect answer("weight: unknown", "if weight >= 4.5 kg") == ""
}

expect answer("stay: 2 weeks", "if stay > 3")
  == `notes:1: A's "stay" has to be a number alone, not "2 weeks"`

test "a < with anything but one number after it is refused in any note" {
  value = each(
    "",
    " heavy",
    " unknown",
    "> 4",
    " = 4",
    ` "4"`,
    " 4 or 5",
    " 4 kg if shy",
    " 4 kg apart",
    " 4 kg optional",
    " 4 and weight < 9",
  )
  expect profile("Pip", ["Gus (if weight <{value}): \{name}"])
    == "notes:1: expected one number such as 3 or 4.5 kg after the <"
}
