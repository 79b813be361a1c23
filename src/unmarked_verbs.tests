import ./shelter { profile }

test "a verb that has lost its mark after a \"they\" is refused" {
  expect profile("sisters", [`all: Meet {name}!`, `Luna: {They} aren't shy.`])
    == `notes:2: "aren't" can't agree without a mark, so write {verb aren't}`
}

test "any unmarked be, have or do after a \"they\" is refused, and the message's mark mends it" {
  (one, several) = each(("is", "are"), ("was", "were"), ("has", "have"), ("does", "do"))
  negative = each("", "n't")
  verb = each(one, several) + negative
  typed = each(verb, verb.upper_ascii(), verb.replace("'", "’"))
  refusal = profile("Luna", ["all: \{They} {typed}."])
  expect refusal.starts_with("notes:1: ")

  (_, some(advice)) = refusal.cut_text(" so write ") else panic("the message gives a mark")
  mended = [`all: Hi, {name}.`, "all: \{They} {advice.cut('}').0}}."]
  expect profile("Luna", mended) == "Hi, Luna. She {one}{negative}."
  expect profile("Pip", mended) == "Hi, Pip. They {several}{negative}."
}

test "an unmarked \"is\" after a \"they\" is refused anywhere in any note" {
  who = each("Luna", "Gus", "sisters", "each (if shy)", "together")
  wording = each(
    `{They} is`,
    `so {they} is, too`,
    `{they@Pip} is`,
    `*{they}* _is_`,
    `'{they} is'`,
    "\{they}\n is",
  )
  expect profile("Luna", ["all: Hi.", "{who}: \{name} hid. {wording}"])
    == `notes:2: "is" can't agree without a mark, so write {verb are}`
}

test "an unmarked verb that isn't refused is printed as it was written" {
  (written, printed) = each(
    (`{name} is shy.`, "Luna is shy."),
    (`{They} really is shy.`, "Luna really is shy."),
    (`{They} dozed.`, "Luna dozed."),
    (`Can {they}? Do ask.`, "Can Luna? Do ask."),
    (`Life with {them} is fun.`, "Life with Luna is fun."),
    (`{Theirs} is red.`, "Luna's is red."),
  )
  expect profile("Luna", ["all: {written}"]) == printed
}

test "a question's second verb has a mark that keeps it from changing" {
  expect profile("Luna", [`all: {verb do} {they} have toys?`])
    == `notes:1: "have" can't agree without a mark, so write {verb have}, or {have|have} as in "can she have"`
  expect profile("Luna", [`all: {verb do} {they} {have|have} toys?`]) == "Does Luna have toys?"
}

test "a note whose verb has no mark isn't joined into bad grammar" {
  verb = each(" loves it.", " really is shy.", " doesn't.", "'s shy.")
  expect profile("sisters", ["each: \{name}{verb}"]) == "Luna{verb} Mia{verb}"
  expect profile("sisters", [`each: {They} came from farms.`]) == "Luna and Mia came from farms."
  expect profile("sisters", [`each: {They} always {verb purr}.`]) == "Luna and Mia always purr."
}

test "a note with an unmarked verb isn't joined even if it has a marked one too" {
  expect profile("sisters", [`each: {name} loves string and {verb purr}.`])
    == "Luna loves string and purrs. Mia loves string and purrs."
}

test "a subject's own verb decides whether it's joined, whatever else the note has" {
  frame = each(
    `{name} V.`,
    `{They} V and {verb nap}.`,
    `{They} {verb nap} when {they} V.`,
    `{They} {verb nap}. {name} V.`,
  )
  adverbs = each("", "often ", "really truly ", "almost always ")
  (unmarked, marked) = each(("purrs", `{verb purr}`), ("doesn’t", `{verb don't}`))
  note = "each: {frame}"
  expect not profile("sisters", [note.replace("V", adverbs + unmarked)]).contains("Luna and Mia")
  expect profile("sisters", [note.replace("V", adverbs + marked)]).starts_with("Luna and Mia")
}

expect profile("sisters", [`each: {name}'s {noun coat} {verb are} soft.`])
  == "Luna and Mia's coats are soft."

test "a question whose verb has no mark isn't joined" {
  lines = [
    `each: Is {name} shy?`,
    `each: Doesn't {name} look sweet?`,
    "",
    `each: {They} came from farms.`,
  ]
  expect profile("sisters", lines).lines() == [
    "Is Luna shy? Is Mia shy? Doesn't Luna look sweet? Doesn't Mia look sweet?",
    "",
    "Luna and Mia came from farms.",
  ]
}

test "however a question is typed, its singular verb never gets two names" {
  verb = each("is", "was", "has", "does") + each("", "n't", "n’t")
  frames = ["V N?", "So, V N?", "'V N?'", "“V N?”", "*V* N?", "V _N_?", `{name} {verb nap}. V N?`]
  for frame in frames {
    for typed in [verb, verb.upper_ascii()] {
      for subject in [`{name}`, `{they}`] {
        wording = frame.replace("N", subject).replace("V", typed)
        text = profile("sisters", ["each: {wording}"])
        expect text.contains(typed) and text == profile("sisters", ["each (apart): {wording}"])
      }
    }
  }
}

test "a verb that isn't straight before the note's own subject doesn't stop a join" {
  wording = each(
    `The truth is, {name} hid.`,
    `After this {name} hid.`,
    `Sometimes {they} hid.`,
    `Did {name} hide?`,
    `{verb are} {name} shy?`,
    `{verb do}n't {name} purr?`,
    `Here is {their} bed.`,
    `Is {name@Gus} fond of {name}?`,
  )
  expect profile("sisters", ["each: {wording}"]).contains("Luna and Mia")
}
