import ./shelter { listing, profile }

test "one sentence fits one animal, two or a litter" {
  lines = [`all: {They} {verb are} shy and {verb don't} bite.`, `all: {They} {verb carry} toys.`]
  expect profile("Luna", lines) == "Luna is shy and doesn't bite. She carries toys."
  expect profile("sisters", lines) == "Luna and Mia are shy and don't bite. They carry toys."
  expect profile("litter", lines) == "Luna, Mia and Gus are shy and don't bite. They carry toys."
  expect profile("Pip", lines) == "Pip is shy and doesn't bite. They carry toys."
}

test "each verb agrees with the animals that it's tied to" {
  expect profile("Gus", [`Gus: {They}, whom {they@sisters} {verb adore@sisters}, {verb purr}.`])
    == "Gus, whom Luna and Mia adore, purrs."
}

test "a verb follows a singular \"they\" or its name, whichever is printed" {
  expect profile("Pip", [`Pip: {They} {verb are} shy, but {they} {verb warm} up.`])
    == "Pip is shy, but they warm up."
  expect profile("Pip", [
    `Pip: Meet {name}, who {verb purr}. {They} often {verb nap} and {verb snore}.`,
  ]) == "Meet Pip, who purrs. They often nap and snore."
  expect profile("Pip", [`Pip: {They} {verb think} {they} {verb are} a lion.`])
    == "Pip thinks they are a lion."
}

test "a question's verb agrees with the subject after it" {
  lines = [
    `all: {verb do} {they} bite?`,
    `all: {Verb are} {they} shy?`,
    `all: Why {verb are} {name} here?`,
  ]
  expect profile("Pip", lines) == "Does Pip bite? Are they shy? Why is Pip here?"
  expect profile("Pip", [`all: {They} {verb are} sweet, {verb aren't} {they}?`])
    == "Pip is sweet, aren't they?"
}

test "a singular \"they\" gives way to the name when a verb could go with either" {
  lines = [`all: {They} {verb like} toys {they} can chase and {verb love} naps.`]
  expect profile("Pip", lines) == "Pip likes toys Pip can chase and loves naps."
  expect profile("Mia", lines) == "Mia likes toys she can chase and loves naps."
  expect profile("Pip", [`all: Hi, {name}.`, `all: {They} {verb hear} "{name}" and {verb come}.`])
    == "Hi, Pip. Pip hears \"Pip\" and comes."
  expect profile("Pip", [`all: Hi, {name}.`, `all: {They} also {verb have} {name} on a tag.`])
    == "Hi, Pip. Pip also has Pip on a tag."
}

test "every auxiliary can open a question" {
  verb = each("are", "aren't", "were", "weren't", "do", "don't", "have", "haven't")
  expect profile("Pip", [`all: Hi, {name}.`, "all: Why \{verb {verb}} \{they}?"])
    == "Hi, Pip. Why {verb} they?"
}

test "a question never prints \"is they\"" {
  hello = `all: Hi, {name}.`
  expect profile("Pip", [hello, `all: What kind of {noun cat} {verb are} {they}?`])
    == "Hi, Pip. What kind of cat is Pip?"
  expect profile("Mia", [hello, `all: What kind of {noun cat} {verb are} {they}?`])
    == "Hi, Mia. What kind of cat is she?"
  expect profile("Pip", [hello, `all: What {they} {verb have} {they} {verb share}.`])
    == "Hi, Pip. What they have they share."

  negative = each("n't", "n’t", " not")
  expect profile("Pip", [hello, "all: \{verb are}{negative} \{they} sweet?"])
    == "Hi, Pip. Are{negative} they sweet?"
}

test "a question's verb agrees with a stressed pronoun" {
  expect profile("Pip", [`all: Hi, {name}.`, `all: {verb do} *{they}* bite?`])
    == "Hi, Pip. Do *they* bite?"
}

test "a question's verb agrees however the question or the verb's row is typed" {
  (one, several) = each(("isn't", "aren't"), ("isn’t", "aren’t"), ("IS", "ARE"))
  gap = each(" ", " *", " **", " _", " NOT ", " *not* ", "N’T ")
  lines = [`all: Hi, {name}.`, "all: Why \{verb {several}}{gap}\{they}?"]
  expect profile("Pip", lines, rows: "verb {one} {several}") == "Hi, Pip. Why {several}{gap}they?"
}

test "a name without a mark can be a verb's subject" {
  hello = `all: Hi, {name}.`
  expect profile("Pip", [hello, `all: {They} {verb are} shy, but Pip {verb love} naps.`])
    == "Hi, Pip. Pip is shy, but Pip loves naps."
  expect profile("Pip", [hello, `all: {They} {verb climb} pipes and {verb love} naps.`])
    == "Hi, Pip. They climb pipes and love naps."
}

test "a noun without a mark can be a verb's subject" {
  hello = `all: Hi, {name}.`
  expect profile("Pip", [hello, `all: {They} {verb are} a cat who {verb purr}.`])
    == "Hi, Pip. Pip is a cat who purrs."
  expect profile("Pip", [hello, `all: {They} {verb nap}. {This one|These} {verb love} string.`])
    == "Hi, Pip. Pip naps. This one loves string."
}

test "whatever unmarked words are a lone animal's subject, its verb is singular" {
  link = each(". ", "; ", ", and ", " but ", " when ", ` and {verb know} `)
  subject = each(
    "the mouse",
    "our bully",
    "a mouse who",
    "one that",
    "this mouse, like most,",
    `{this one|these}`,
    `{their} royal self`,
    `we came. The mouse washed {their} face and`,
  )
  adverb = each("", " often", " really")
  note = "all: \{They} hid{link}{subject}{adverb} \{verb purr}."
  expect profile("Pip", [`all: Hi, {name}.`, note]).ends_with(" purrs.")
}

test "a singular \"they\" is kept where nothing else can be the subject" {
  lead = each(
    " ",
    " ALSO really ",
    ` {|both }`,
    ` {themselves} `,
    " hid and ",
    " hid, but then ",
    ` {verb chase} toys, `,
    ` {verb wash} {their} face or `,
  )
  text = profile("Pip", [`all: Hi, {name}.`, "all: \{They}{lead}\{verb purr}."])
  expect text.starts_with("Hi, Pip. They ") and text.ends_with(" purr.")
}

test "a singular \"they\" reaches its verb over a comma, but not over a semicolon" {
  expect profile("Pip", [
    `Pip: Meet {name}! {They} {verb are} a cat who {verb purr}.`,
    `Pip: {verb do} {they} bite?`,
    `Pip: {They} {verb hide} at first, but soon {verb relax}.`,
    `Pip: {They} {verb nap} by day; but often {verb play} at night.`,
  ])
    == "Meet Pip! Pip is a cat who purrs. Do they bite? They hide at first, but soon relax. "
      + "Pip naps by day; but often plays at night."
}

test "an irregular past form is printed as it was written" {
  expect profile("Luna", [
    `Luna: {They} {verb hid} under the bed, {verb sat} still and {verb kept} quiet.`,
    `Luna: {They} {verb stole} our hearts, and now {verb hide} toys.`,
  ])
    == "Luna hid under the bed, sat still and kept quiet. She stole our hearts, and now hides toys."
}

test "a verb isn't a mention" {
  expect profile("Mia", [`all: The cat {verb purr}.`, `all: {They} {verb nap}.`])
    == "The cat purrs. Mia naps."
}

expect profile("Mia", [`all: {They} {verb loves} it.`])
  == `notes:1: write "loves" as the one word that would follow "they", or add it to the table`

test "nouns and choices agree with the number of animals" {
  lines = [`all: {this|these} {noun kid} {verb are} {a eager sibling}, at 4 kg{| each}.`]
  expect profile("Luna", lines) == "This girl is an eager sister, at 4 kg."
  expect profile("sisters", lines) == "These girls are eager sisters, at 4 kg each."
  expect profile("litter", lines) == "These kids are eager siblings, at 4 kg each."
  expect profile("Pip", lines) == "This kid is an eager sibling, at 4 kg."
  expect profile("Gus", [`all: {a cat}. {A cat@sisters}.`]) == "A cat. Cats."
  expect profile("Gus", [`all: {a|b|c}`]).starts_with("notes:1: a choice has just two forms")
}

test "a noun can be a subject, and stays singular beside a singular \"they\"" {
  expect profile("Pip", [`all: Hi, {name}.`, `all: {They} {verb are} {a cat} who {verb purr}.`])
    == "Hi, Pip. Pip is a cat who purrs."
  expect profile("Pip", [
    `all: Hi, {name}.`,
    `all: {They} {verb say} {their} {noun bed} {verb are} soft.`,
  ]) == "Hi, Pip. They say their bed is soft."
}

test "a noun with \"of\" or \"with\" changes the word before that" {
  mice = listing("Luna", :she, ["species: mouse", "age: unknown"])
    + listing("Mia", :she, ["species: mouse", "age: 2"])
  lines = [
    `all: {They} {verb are} {a ball of energy}.`,
    `all: {They} {verb are} {a $species with a love of seeds}.`,
    `Luna: {They} {verb are} {a proud parent of four}.`,
    `each (if has age): {They} {verb are} {$age}.`,
  ]
  expect profile("Luna, Mia", lines, mice)
    == "Luna and Mia are balls of energy. They are mice with a love of seeds. "
      + "Luna is a proud mother of four. Mia is 2."
  expect profile("sisters", [`all: {a cat with three legs}`]) == "Cats with three legs"
}

test "the \"of\" after a main noun can come from a detail" {
  dogs =
    listing("A", :he, ["breed: hound of Artois"]) + listing("B", :he, ["breed: hound of Artois"])
  expect profile("A, B", [`all: Two {noun $breed}.`], dogs) == "Two hounds of Artois."
}
