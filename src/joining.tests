import ./animals { Pronoun }
import ./shelter { profile }

test "a stock sentence is said once for all the animals whose details match" {
  lines = [`each: {They} {verb are} {a $age-year-old $species}.`]
  expect profile("litter", lines) == "Luna and Mia are 3-year-old cats. Gus is an 8-year-old puppy."
  expect profile("Mia", lines) == "Mia is a 3-year-old cat."
}

test "a joined sentence names only the animals that it was said of" {
  expect profile("litter", [`each (if vaccinated): {They} {verb are} vaccinated.`])
    == "Luna and Gus are vaccinated."
  expect profile("litter", [`Luna: {They} {verb purr}.`, `Mia: {They} {verb purr} loudly.`])
    == "Luna purrs. Mia purrs loudly."
}

test "matching notes are joined where the first one stands, however they're spaced" {
  lines = [
    `Mia: {They} {verb love} string.`,
    `Mia: {They} {verb snore}.`,
    "",
    `Luna:  {they}  {verb  love} string.`,
    `Pip: {They} {verb love} string.`,
  ]
  expect profile("sisters", lines) == "Luna and Mia love string. Mia snores."
}

test "a joined group is the same group as the one that a note names" {
  lines = [`Mia: {They} ran.`, `Luna: {They} ran.`, `Mia: {They} ran.`, `sisters: {They} hid.`]
  expect profile("sisters", lines) == "Luna and Mia ran. They hid."
}

test "what's said of a group is never stretched over other animals" {
  lines = [`sisters: {They} {verb share} a bed.`, `Gus, Pip: {They} {verb share} a bed.`]
  expect profile("litter, Pip", lines) == "Luna and Mia share a bed. Gus and Pip share a bed."
  expect profile("litter", [`Gus: {They} {verb fill} a bed.`, `sisters: {They} {verb fill} a bed.`])
    == "Gus fills a bed. Luna and Mia fill a bed."
}

test "sentences about different friends don't match" {
  lines = [`Luna: {They} {verb groom} {them@Mia}.`, `Mia: {They} {verb groom} {them@Luna}.`]
  expect profile("sisters", lines) == "Luna grooms Mia. Mia grooms Luna."
}

test "a note that's marked apart is never joined" {
  expect profile("litter", [`each (apart, if vaccinated): {They} {verb need} a room.`])
    == "Luna needs a room. Gus needs a room."
}

test "a note about the whole profile can be repeated, even for one animal" {
  lines = [`all: Call us.`, "", `all: Call us.`]
  expect profile(each("Luna", "sisters"), lines) == "Call us.\n\nCall us."
}

test "a note with \"it\" stays with the note that it leans on" {
  expect profile("sisters", [
    `Luna: {They} {verb take} insulin.`,
    `Luna: {They} {verb get} it twice a day.`,
    `Mia: {They} {verb take} fish oil.`,
    `Mia: {They} {verb get} it twice a day.`,
  ]) == "Luna takes insulin. She gets it twice a day. Mia takes fish oil. She gets it twice a day."
}

test "the note just above one with \"them\" isn't moved away from it" {
  expect profile("sisters", [
    `Luna: {They} {verb sit} with visitors.`,
    `Luna: {They} {verb love} toy mice.`,
    "",
    `Mia: {They} {verb sit} with visitors.`,
    `Mia: {They} {verb meet} dogs.`,
    `Mia: {They} {verb love} toy mice.`,
    `Mia: {They} {verb chew} THEM.`,
  ]).lines()
    == [
      "Luna and Mia sit with visitors. Luna loves toy mice.",
      "",
      "Mia meets dogs. She loves toy mice. She chews THEM.",
    ]
}

test "\"it\" or \"them\" keeps a note apart only as a whole word, outside a mark" {
  for leaning in ["It", "(them)", "if it's up", "if IT’S up", "to them.", "all\n  of it"] {
    expect profile("sisters", ["each: \{They} \{verb ran} {leaning}"]).starts_with("Luna ran")
  }

  for other in ["a bit", "items", "themes", "anthem", "ité", `{it|them}`, `{them@Gus}`] {
    expect profile("sisters", ["each: \{They} \{verb ran} {other}"]).starts_with("Luna and Mia ran")
  }
}

test "the note above is the one written there, whoever either is about" {
  mice = `each: {They} chased mice.`
  expect profile("sisters", [mice, "# aside", `Gus: {They} saw it.`])
    == "Luna chased mice. Mia chased mice."
  expect profile("sisters", [mice, `Gus: {They} hid.`, `all: We saw it.`])
    == "Luna and Mia chased mice. We saw it."
  expect profile("sisters", [mice, "", `all: We saw it.`])
    == "Luna and Mia chased mice.\n\nWe saw it."
}

test "a note with an unmarked \"her\" is treated like one with \"it\"" {
  expect profile("sisters", [
    `Luna: {They} {verb love} her ball.`,
    `Mia: {They} {verb love} her ball.`,
    "",
    `each: {They} {verb are} tidy.`,
    `each: {They} {verb wash} HERSELF daily.`,
    "",
    `each: {They} {verb like} the heat here.`,
  ]).lines()
    == [
      "Luna loves her ball. Mia loves her ball.",
      "",
      "Luna is tidy. She washes HERSELF daily. Mia is tidy. She washes HERSELF daily.",
      "",
      "Luna and Mia like the heat here.",
    ]
}

test "so is one with any form of any pronoun that only fits one animal" {
  pronoun = each(Pronoun.all.filter(other => other != :they))
  form =
    each(pronoun.subject, pronoun.object, pronoun.determiner, pronoun.possessive, pronoun.reflexive)
  hid = `each: {name} hid.`
  for word in ["{form}", form.upper_ascii(), "({form})", "{form}’s"] {
    expect profile("sisters", [hid, "each: \{name} \{verb ran} {word}."])
      == "Luna hid. Luna ran {word}. Mia hid. Mia ran {word}."
  }

  for word in ["{form.cut(' ').0}p", "w{form}"] {
    expect profile("sisters", [hid, "each: \{name} \{verb ran} {word}."])
      == "Luna and Mia hid. Luna and Mia ran {word}."
  }
}
