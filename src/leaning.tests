import ./animals { Pronoun }
import ./shelter { listing, profile }

test "a note with \"it\" stays with the note that it leans on" {
  expect profile("sisters", [
    `Luna: {They} {verb take} insulin.`,
    `Luna: {They} {verb get} it twice a day.`,
    `Mia: {They} {verb take} fish oil.`,
    `Mia: {They} {verb get} it twice a day.`,
  ]) == "Luna takes insulin. She gets it twice a day. Mia takes fish oil. She gets it twice a day."
}

test "the note just above one with \"them\" isn't moved away from it" {
  expect profile("sisters", [
    `Luna: {They} {verb sit} with visitors.`,
    `Luna: {They} {verb love} toy mice.`,
    "",
    `Mia: {They} {verb sit} with visitors.`,
    `Mia: {They} {verb meet} dogs.`,
    `Mia: {They} {verb love} toy mice.`,
    `Mia: {They} {verb chew} THEM.`,
  ]).lines()
    == [
      "Luna and Mia sit with visitors. Luna loves toy mice.",
      "",
      "Mia meets dogs. She loves toy mice. She chews THEM.",
    ]
}

test "\"it\" or \"them\" keeps a note apart only as a whole word, outside a mark" {
  for leaning in ["It", "(them)", "if it's up", "if IT’S up", "to them.", "all\n  of it"] {
    expect profile("sisters", ["each: \{They} \{verb ran} {leaning}"]).starts_with("Luna ran")
  }

  for other in ["a bit", "items", "themes", "anthem", "ité", `{it|them}`, `{them@Gus}`] {
    expect profile("sisters", ["each: \{They} \{verb ran} {other}"]).starts_with("Luna and Mia ran")
  }
}

test "the note above is the one written there, whoever either is about" {
  mice = `each: {They} chased mice.`
  expect profile("sisters", [mice, "# aside", `Gus: {They} saw it.`])
    == "Luna chased mice. Mia chased mice."
  expect profile("sisters", [mice, `Gus: {They} hid.`, `all: We saw it.`])
    == "Luna and Mia chased mice. We saw it."
  expect profile("sisters", [mice, "", `all: We saw it.`])
    == "Luna and Mia chased mice.\n\nWe saw it."
}

test "a note with an unmarked \"her\" is treated like one with \"it\"" {
  expect profile("sisters", [
    `Luna: {They} {verb love} her ball.`,
    `Mia: {They} {verb love} her ball.`,
    "",
    `each: {They} {verb are} tidy.`,
    `each: {They} {verb wash} HERSELF daily.`,
    "",
    `each: {They} {verb like} the heat here.`,
  ]).lines()
    == [
      "Luna loves her ball. Mia loves her ball.",
      "",
      "Luna is tidy. She washes HERSELF daily. Mia is tidy. She washes HERSELF daily.",
      "",
      "Luna and Mia like the heat here.",
    ]
}

test "a note leans by any form of any pronoun that only fits one animal" {
  pronoun = each(Pronoun.all.filter(other => other != :they))
  form =
    each(pronoun.subject, pronoun.object, pronoun.determiner, pronoun.possessive, pronoun.reflexive)
  hid = `each: {name} hid.`
  for word in ["{form}", form.upper_ascii(), "({form})", "{form}’s"] {
    expect profile("sisters", [hid, "each: \{name} \{verb ran} {word}."])
      == "Luna hid. Luna ran {word}. Mia hid. Mia ran {word}."
  }

  for word in ["{form.cut(' ').0}p", "w{form}"] {
    expect profile("sisters", [hid, "each: \{name} \{verb ran} {word}."])
      == "Luna and Mia hid. Luna and Mia ran {word}."
  }
}

const patients = """
  [Luna]
  pronoun: she
  medication: insulin
  fussy: no
  [Gus]
  pronoun: he
  medication: none
  [Mia]
  pronoun: she
  medication: fish oil
  fussy: yes
  """

test "each notes that lean on one another are said of one animal before the next" {
  lines = [
    `all: Meet {name}!`,
    `each (if has medication): {They} {verb take} {$medication}.`,
    `each (if has medication): {They} {verb get} it twice a day.`,
    `each (if fussy): {They} {verb need} it mixed with food.`,
    `each: {They} {verb love} naps.`,
  ]
  expect profile("Luna, Gus, Mia", lines, patients)
    == "Meet Luna, Gus and Mia! Luna takes insulin. She gets it twice a day. "
      + "Mia takes fish oil. She gets it twice a day. She needs it mixed with food. "
      + "Luna, Gus and Mia love naps."
}

test "a note leans on the whole set above it" {
  file = listing("Luna", :she, ["born: 2022-05-01"])
    + listing("Gus", :he, ["born: 2026-09-01"])
    + listing("Otis", :he, ["age: 4"])
  lines = [
    `each (if age < 1): {They} {verb eat} kitten food.`,
    `each (otherwise): {They} {verb eat} dry food.`,
    `each: {They} {verb get} it twice a day.`,
  ]
  expect profile("Luna, Gus, Otis", lines, file)
    == "Luna eats dry food. She gets it twice a day. Gus eats kitten food. He gets it twice a day. "
      + "Otis eats dry food. He gets it twice a day."
}

test "an \"it\" anywhere in a set leans on the note above the set, and not on its own first note" {
  set = `each (if fussy): {They} hid.` + "\n" + `each (otherwise): {They} ate it.`
  expect profile("Luna, Gus, Mia", [`each: {They} got a pill.`, set], patients)
    == "Luna got a pill. She ate it. Gus got a pill. He ate it. Mia got a pill. She hid."
  expect profile("Luna, Gus, Mia", [`all: We tried a pill.`, set], patients)
    == "We tried a pill. Mia hid. Luna ate it. Gus ate it."
}
