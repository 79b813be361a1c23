import ./shelter { profile }

test "every form of each pronoun" {
  lines = [`all: {name}: {they}, {them}, {their}, {theirs}, {Themselves}.`]
  expect profile("Luna", lines) == "Luna: she, her, her, hers, Herself."
  expect profile("Gus", lines) == "Gus: he, him, his, his, Himself."
  expect profile("Pip", lines) == "Pip: they, them, their, theirs, Themselves."
  expect profile("sisters", lines) == "Luna and Mia: they, them, their, theirs, Themselves."
}

test "a paragraph names an animal before it uses a pronoun" {
  lines = [`all: {their} coat shone.`, `all: "{they} purred."`, "", `all: This bed is {theirs}.`]
  expect profile("Gus", lines) == "Gus's coat shone. \"He purred.\"\n\nThis bed is Gus's."
}

test "an animal is named again after a sentence about something else" {
  between = each(`all: Call us.`, `all: Ask for {name@Gus}.`)
  expect profile("Mia", [`Mia: {They} slept.`, between, `Mia: {They} ate.`]).ends_with(" Mia ate.")
}

test "a pronoun gives way to a name only when another animal shares it" {
  expect profile("Luna", [`Luna: {They} chased {them@Mia}.`, `Luna: {They} won.`])
    == "Luna chased Mia. Luna won."
  expect profile("Luna", [`Luna: {They} chased {them@Gus}.`, `Luna: {They} caught {them@Gus}.`])
    == "Luna chased Gus. She caught him."
  expect profile("Luna", [`Luna: {They} chased {them@Mia, Gus}.`, `Luna: {They} won.`])
    == "Luna chased Mia and Gus. Luna won."
  expect profile("Luna", [`Luna: {They} led {them@Mia} to {their} bed.`])
    == "Luna led Mia to Luna's bed."
}

test "a sentence that has named its animal can go on with a pronoun" {
  expect profile("sisters", [`Mia: {They} hid.`, `Luna: {They} ate {their} dinner.`])
    == "Mia hid. Luna ate her dinner."
}

test "\"they\" is kept for a group that stands alone" {
  expect profile("sisters", [`all: {They} ran.`, `all: {They} hid.`, `Mia: {They} won.`])
    == "Luna and Mia ran. They hid. Mia won."
  expect profile("sisters", [`all: {They} chased {them@Gus}.`, `all: {They} won.`])
    == "Luna and Mia chased Gus. Luna and Mia won."
  expect profile("litter", [`all: {They} ran, led by {name@sisters}.`, `all: {They} won.`])
    == "Luna, Mia and Gus ran, led by Luna and Mia. Luna, Mia and Gus won."
  expect profile("sisters", [`all: {They} ran.`, `Mia: {They} took {their@sisters} bed.`])
    == "Luna and Mia ran. Mia took their bed."
}

test "a singular \"they\" is never mistaken for a group, or a group for it" {
  expect profile("Pip", [`Pip: {They} chased {them@Gus}.`, `Pip: {They} won.`])
    == "Pip chased Gus. Pip won."
  expect profile("Pip, Gus", [`all: {They} ran, led by {name@Pip}.`, `all: {They} won.`])
    == "Gus and Pip ran, led by Pip. Gus and Pip won."
}

test "a pronoun isn't used where it could point ahead to another animal" {
  expect profile("Luna", [`Luna: {They} hid.`, `Luna: When {they} slept, {they@Mia} purred.`])
    == "Luna hid. When Luna slept, Mia purred."
  expect profile("Luna", [`Luna: {They} hid.`, `Luna: When {they} slept, {they@Gus} purred.`])
    == "Luna hid. When she slept, Gus purred."
}

test "a long note is followed sentence by sentence" {
  expect profile("Luna", [`Luna: {They} met {them@Mia}. {They} ran. {They} hid.`])
    == "Luna met Mia. Luna ran. She hid."
  expect profile("Luna", [`Luna: {They@Mia} met Dr. Lee, and {they} lost {their} toy.`])
    == "Mia met Dr. Lee, and Luna lost Luna's toy."
}

test "a contraction is refused, but a closing quote isn't" {
  expect profile("Luna", [each(`all: {They}'re shy.`, `all: {They}’ll hide.`)])
    .starts_with("notes:1: a contraction can't be made to agree")
  expect profile("Luna", [`all: 'Meet {them}', we say.`]) == "'Meet Luna', we say."
}

test "a reflexive doesn't introduce an animal" {
  expect profile("Luna", [`Luna: Left by {themselves}, {they} cried.`])
    == "Left by herself, Luna cried."
}

test "a name without a mark rules out a pronoun, but never allows one" {
  expect profile("Luna", [`Luna: {They} chased mia.`, `Luna: {They} won.`])
    == "Luna chased mia. Luna won."
  expect profile("Luna", [`Luna: {They} chased Gus.`, `Luna: {They} won.`])
    == "Luna chased Gus. She won."
  expect profile("Pip", [`all: Pip pip!`, `Pip: {They} won.`]) == "Pip pip! Pip won."
}

test "a noun that's tied to another animal is a mention of that animal" {
  expect profile("Luna", [`Luna: {They} met {their} {noun sibling@Mia}.`, `Luna: {They} ran.`])
    == "Luna met her sister. Luna ran."
}
