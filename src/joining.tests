import ./shelter { profile }

test "a stock sentence is said once for all the animals whose details match" {
  lines = [`each: {They} {verb are} {a $age-year-old $species}.`]
  expect profile("litter", lines) == "Luna and Mia are 3-year-old cats. Gus is an 8-year-old puppy."
  expect profile("Mia", lines) == "Mia is a 3-year-old cat."
}

test "a joined sentence names only the animals that it was said of" {
  expect profile("litter", [`each (if vaccinated): {They} {verb are} vaccinated.`])
    == "Luna and Gus are vaccinated."
  expect profile("litter", [`Luna: {They} {verb purr}.`, `Mia: {They} {verb purr} loudly.`])
    == "Luna purrs. Mia purrs loudly."
}

test "matching notes are joined where the first one stands, however they're spaced" {
  lines = [
    `Mia: {They} {verb love} string.`,
    `Mia: {They} {verb snore}.`,
    "",
    `Luna:  {they}  {verb  love} string.`,
    `Pip: {They} {verb love} string.`,
  ]
  expect profile("sisters", lines) == "Luna and Mia love string. Mia snores."
}

test "a joined group is the same group as the one that a note names" {
  lines = [`Mia: {They} ran.`, `Luna: {They} ran.`, `Mia: {They} ran.`, `sisters: {They} hid.`]
  expect profile("sisters", lines) == "Luna and Mia ran. They hid."
}

test "what's said of a group is never stretched over other animals" {
  lines = [`sisters: {They} {verb share} a bed.`, `Gus, Pip: {They} {verb share} a bed.`]
  expect profile("litter, Pip", lines) == "Luna and Mia share a bed. Gus and Pip share a bed."
  expect profile("litter", [`Gus: {They} {verb fill} a bed.`, `sisters: {They} {verb fill} a bed.`])
    == "Gus fills a bed. Luna and Mia fill a bed."
}

test "sentences about different friends don't match" {
  lines = [`Luna: {They} {verb groom} {them@Mia}.`, `Mia: {They} {verb groom} {them@Luna}.`]
  expect profile("sisters", lines) == "Luna grooms Mia. Mia grooms Luna."
}

test "a note that's marked apart is never joined" {
  expect profile("litter", [`each (apart, if vaccinated): {They} {verb need} a room.`])
    == "Luna needs a room. Gus needs a room."
}

test "a note about the whole profile can be repeated, even for one animal" {
  lines = [`all: Call us.`, "", `all: Call us.`]
  expect profile(each("Luna", "sisters"), lines) == "Call us.\n\nCall us."
}
