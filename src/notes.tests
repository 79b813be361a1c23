import ./shelter { profile }

test "a note is about the animals that it begins with" {
  lines = [`all: Meet {name}!`, `together: A set.`, `SOLO: A single.`, `Gus: Ask for {name}.`]
  expect profile("Luna", lines) == "Meet Luna! A single."
  expect profile("sisters", lines) == "Meet Luna and Mia! A set."
  expect profile("litter", lines) == "Meet Luna, Mia and Gus! A set. Ask for Gus."
  expect profile("Pip", [`each: Hello, {name}.`]) == "Hello, Pip."
}

test "a note about several is kept whole when only one of them is featured" {
  expect profile("Mia", [`Gus, Mia: {name} share a bed.`]) == "Mia and Gus share a bed."
}

test "a mark can be tied to other animals" {
  expect profile("Pip", [`Pip: {name} met {name @ sisters}.`]) == "Pip met Luna and Mia."
  expect profile("Pip", [`Pip: Meet {name@Pip}.`]) == "Meet Pip."
}

test "blank lines make paragraphs, and an indented line continues a note" {
  lines = ["", "all: One", " # aside", "  two.", " ", "", "solo: No.", "", "  all: Three: 3.", ""]
  expect profile("sisters", lines) == "One two.\n\nThree: 3."
}

expect profile("Pip", [`all: {{é}} $5 @home`]) == `{é} $5 @home`

test "a mistake is reported even in a note that this profile leaves out" {
  expect profile("Pip", ["", "Hello"])
    == "notes:2: a note begins with who it's about, as in \"Luna:\" or \"each:\""
  expect profile("Pip", [`Lnua: {name}`]) == "notes:1: no animal or group is called \"Lnua\""
  expect profile("Pip", [`Mia: {name@Rex}`]) == "notes:1: no animal or group is called \"Rex\""
  expect profile("Pip", [`Mia:`]) == "notes:1: there's nothing after the colon"
  expect profile("Pip", [`Mia: {nmae}`]).starts_with(`notes:1: {nmae} isn't a mark`)
  expect profile("Pip", [`Mia: {she}`]).contains(`The marks are {name}, {they},`)
  expect profile("Pip", [each(`Mia: {name`, `Mia: {name {name}`)]) == `notes:1: a { is never closed`
  expect profile("Pip", [`Mia: name}`]) == `notes:1: a } has no { before it`
}

test "a note that may be about only some of the animals has to say which" {
  note = each(
    `Mia: Needs insulin.`,
    `each: Needs insulin.`,
    `Mia: Afraid of {name@Gus}.`,
    `Mia: Best by {themselves}.`,
  )
  expect profile("litter", [note]).starts_with("notes:1: a reader couldn't tell who this is about")
}

test "a note that's indented by mistake isn't said of the animal above" {
  stray = each(` Mia: {They} {verb need} insulin.`, ` each (if shy): {They} {verb hide}.`)
  expect profile("sisters", [`Luna: {They} {verb purr}.`, stray])
    == "notes:2: this looks like a new note, so it can't be indented"
  expect profile("Luna", [`Luna: {They} {verb purr}.`, ` Tip: sing.`]) == "Luna purrs. Tip: sing."
}

test "a note that follows a lone carriage return isn't said of the animal above" {
  expect profile("Luna", ["Luna: \{They} \{verb purr}.\rMia: \{They} \{verb need} insulin."])
    == "notes:1: this line has a control character in it"
}

test "the end of a note isn't lost for beginning with a #" {
  expect profile("Luna", [`Luna: {They} {verb are} our`, "  #1 cat."])
    .starts_with("notes:2: this could be a comment")
}

test "wherever a note is wrapped, it says the same or is refused" {
  wording = `{They} {verb are} our #1 cat, chip #A12: ask Mia (or $5 @home). #AdoptMe #été`
  words = wording.words().list()
  at = each(0..words.size)
  rest = each(" ", "\t") + words[at..].join(" ")
  text =
    profile("Luna", ["Luna: {words[..at].join(" ")}", each("", "# aside\n", " # aside\n") + rest])
  expect text == profile("Luna", ["Luna: {wording}"]) or text.starts_with("notes:")
}

test "Luna doesn't get the rest of Mia's note when its first line is commented out" {
  lines = [
    `Luna: {They} {verb love} string`,
    `  # ask about feathers`,
    `  and boxes.`,
    `# Mia: {They} {verb have} diabetes.`,
    `  {They} {verb need} insulin.`,
  ]
  expect profile("Luna", lines[..4]) == "Luna loves string and boxes."
  expect profile(each("Luna", "Gus"), lines)
    == "notes:5: a note can't continue across a comment that isn't indented, "
      + "so comment out this line too, or indent the comment if this belongs to the note above it"
}

test "whichever lines are commented out, no words pass to another animal's note" {
  lines = [`Luna: {name}`, "  purrs", `Mia: {name}`, "  # aside", "  bites", "\tscratches"]
  sign = each("#", "# ")
  text = profile("Luna", [lines.map(line => each("", sign) + line).join("\n")])
  is_lunas =
    text.starts_with("Luna") and not text.contains("bites") and not text.contains("scratches")
  expect is_lunas or text.is_empty() or text.starts_with("notes:")
}

test "a comment that isn't indented only cuts off the note above it" {
  lines = [
    "# a", "  all: One", "  two.", "# b", "all: Three", "  four.", "# c", " ", "  all: Five.",
  ]
  expect profile("Luna", lines) == "One two. Three four.\n\nFive."
}

test "a comment can be indented, or stand straight under a note" {
  comment = each("#aside", "  # aside", "  ## aside", "  #", "\n  #aside")
  expect profile("Luna", [`Luna: {They} {verb purr}.`, comment]) == "Luna purrs."
}

test "\"otherwise\" is refused unless the note just above has its heading and a condition" {
  (first, second) = each(
    ("", ""),
    (`Gus (if shy): {name}`, ""),
    (`Gus (if shy): {name}`, `Gus (apart): {name}`),
    (`Gus (if shy): {name}`, `Gus (otherwise): {name}`),
    (`Gus (if shy): {name}`, `each (if shy): {name}`),
    (`Gus (if shy): {name}`, `Gus, Mia (if shy): {name}`),
  )
  expect profile("Pip", [first, second, "Gus ({each("otherwise", "if shy, otherwise")}): \{name}"])
    == `notes:3: "otherwise" needs a note just above it with the same heading and a condition`
}

expect profile("Mia", [`sisters (if shy): {name}?`, "# aside", `mia, Luna (otherwise): {name}!`])
  == "Luna and Mia!"

test "\"optional\" goes alone or with other options, and changes nothing by itself" {
  lines = [
    `Luna (optional): {They} {verb purr}.`,
    `Mia: {They} {verb purr}.`,
    `each (if age >= 8, optional): {name} slept.`,
    `each (optional, otherwise, apart): {name} ran.`,
  ]
  expect profile("litter", lines) == "Luna and Mia purr. Gus slept. Luna ran. Mia ran."
}
