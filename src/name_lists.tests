import ./shelter { profile }

const advice =
  "this verb follows a list of names, so tie it to them all with an @, or leave it unmarked"

test "one animal's verb is refused after a list of names" {
  note = each(
    `Luna: {They} and {name@Mia} {verb play} all day.`,
    `Luna: {They} and Mia both {verb play} all day.`,
    `Luna: Both {name} and Mia {verb play} all day.`,
  )
  expect profile("sisters", [`all: Meet {name}!`, note]) == "notes:2: {advice}"
}

test "a verb can follow a list if it's tied to them all, has no mark, or its note is left out" {
  expect profile("Luna", [
    `Luna: {They} and {name@Mia} {verb play@Luna, Mia} all day.`,
    "",
    `Luna: {They} and Mia share a bed.`,
    "",
    `Luna: We call Mia and {name} {verb come} too.`,
    "",
    `all: Life with {name} is fun.`,
    `Mia: {They} and Luna {verb nap}.`,
  ])
      .split_text("\n\n")
      .list()
    == [
      "Luna and Mia play all day.",
      "Luna and Mia share a bed.",
      "We call Mia and Luna comes too.",
      "Life with Luna is fun.",
    ]
}

const playmates = """
  [Luna]
  pronoun: she
  friend: Mia
  [Mia]
  pronoun: she
  [Molly]
  pronoun: they
  [Sgt. Pepper]
  pronoun: he
  [P.J.]
  pronoun: he
  """

table Name    | written: Str {
  own         | `{name}`
  they        | `{They}`
  tied        | `{They@Molly}`
  group       | `{name@Mia, Molly}`
  unmarked    | "MIA"
  stressed    | "*Mia*"
  like_adverb | "Molly"
  titled      | "Sgt. Pepper"
  initials    | "P.J."
  detail      | `{$friend}`
  choice      | `{Mia|Molly}`
}

table Opening | written: Str {
  nothing     | ""
  quote       | "“"
  stop        | `{name} {verb nap}. `
  question    | "Shy? 😻 "
  choice      | `{Look!|Look at them!} `
  spaced      | `{Look! |}`
}

table Lead | written: Str {
  nothing  | ""
  both     | "Both "
  adverbs  | "Almost always both "
  comma    | "Sadly, "
  choice   | `{Both|All} `
}

table Link | written: Str {
  word     | " and "
  comma    | ", and "
  sign     | " & "
}

table Gap | written: Str {
  space   | " "
  both    | " both "
  all     | " all really "
  adverbs | " almost always "
  commas  | ", too, "
  choice  | ` {both|all} `
}

test "however a sentence opens with a list, its verb is plural or the note is refused" (
  opening: Opening,
  lead: Lead,
  first: Name,
  middle: Name?,
  link: Link,
  last: Name,
  gap: Gap,
) {
  front = lead.written + [some(first), middle].filter_map(name => name?.written).join(", ")
  note =
    "Luna: {opening.written}{front}{link.written}{last.written}{gap.written}VERB. Meet \{name}."
  for verb in [`{verb play}`, `{verb play@Mia}`] {
    expect profile("Luna", [note.replace("VERB", verb)], playmates) == "notes:1: {advice}"
  }

  for verb in ["play", `{verb play@Luna, Mia}`] {
    expect profile("Luna", [note.replace("VERB", verb)], playmates).ends_with(" play. Meet Luna.")
  }
}

test "one mark can be a whole list, and so can names with several ands" {
  list =
    each(`{name@Luna, Mia}`, `{They@Luna, Mia}`, `{Luna and Mia|All}`, `Luna and Mia and Molly`)
  expect profile("Luna", ["all: {list} \{verb play}."], playmates) == "notes:1: {advice}"
}

test "a name's own full stop doesn't end its list" {
  list = each(
    "Luna, P.J. & Molly",
    "P.J., Luna and Molly",
    "Luna and P.J.",
    "Both P.J. & Mia",
    "Hi, P.J. Luna and Mia",
  )
  expect profile("Luna", ["all: {list} \{verb play}."], playmates) == "notes:1: {advice}"
}

test "a verb is about the animals that its note is said of, before any joining" {
  expect profile("sisters", [`all: Gus and {name} {verb play}.`]) == "Gus and Luna and Mia play."
  expect profile("Luna", [`all: Gus and {name} {verb play}.`]) == "notes:1: {advice}"
  expect profile("sisters", [`each: Gus and {name} {verb play}.`]) == "notes:1: {advice}"
  expect profile("sisters", [`each (if age = 8): Gus and {name} {verb play}.`]) == ""
}

test "a verb is left alone unless it's the next word after an opening list" {
  wording = each(
    `Ask Mia and {name} {verb come}.`,
    `With Gus and Mia, {name} {verb come}.`,
    `Gus and Mia, {name} {verb come}.`,
    `Gus and Mia call and {name} {verb come}.`,
    `Mia, {name} {verb come}.`,
    `Mia or {name} {verb come}.`,
    `Sometimes {name} {verb come}.`,
    `Call softly and {name} {verb come}.`,
    `Now and then {name} {verb come}.`,
    `Just ask Mia and {name} {verb come}.`,
    `Mia hid. And {name} {verb come}.`,
    `{name} and Mia's sitter {verb come}.`,
    `{name} and {their@Mia} family {verb come}.`,
    `{name} and {theirs@Mia} {verb come}.`,
    `{name} and Mia? {Verb come}.`,
    `We call Dr. Gus and {name} {verb come}.`,
  )
  expect profile("Luna", ["Luna: {wording}"]).lower_ascii().ends_with(" comes.")
}
