import ./shelter { listing, profile }

test "every form of each pronoun" {
  lines = [`all: {name}: {they}, {them}, {their}, {theirs}, {Themselves}.`]
  expect profile("Luna", lines) == "Luna: she, her, her, hers, Herself."
  expect profile("Gus", lines) == "Gus: he, him, his, his, Himself."
  expect profile("Pip", lines) == "Pip: they, them, their, theirs, Themselves."
  expect profile("Dot", lines, listing("Dot", :it)) == "Dot: it, it, its, its own, Itself."
  expect profile("sisters", lines) == "Luna and Mia: they, them, their, theirs, Themselves."
}

test "a paragraph names an animal before it uses a pronoun" {
  lines = [`all: {their} coat shone.`, `all: "{they} purred."`, "", `all: This bed is {theirs}.`]
  expect profile("Gus", lines) == "Gus's coat shone. \"He purred.\"\n\nThis bed is Gus's."
}

test "an animal is named again after a sentence about something else" {
  between = each(`all: Call us.`, `all: Ask for {name@Gus}.`)
  expect profile("Mia", [`Mia: {They} slept.`, between, `Mia: {They} ate.`]).ends_with(" Mia ate.")
}

test "a pronoun gives way to a name only when another animal shares it" {
  expect profile("Luna", [`Luna: {They} chased {them@Mia}.`, `Luna: {They} won.`])
    == "Luna chased Mia. Luna won."
  expect profile("Luna", [`Luna: {They} chased {them@Gus}.`, `Luna: {They} caught {them@Gus}.`])
    == "Luna chased Gus. She caught him."
  expect profile("Luna", [`Luna: {They} chased {them@Mia, Gus}.`, `Luna: {They} won.`])
    == "Luna chased Mia and Gus. Luna won."
  expect profile("Luna", [`Luna: {They} led {them@Mia} to {their} bed.`])
    == "Luna led Mia to Luna's bed."
}

test "a sentence that has named its animal can go on with a pronoun that fits nobody else" {
  dinner = `Luna: {They} ate {their} dinner.`
  expect profile("litter", [`Gus: {They} hid.`, dinner]) == "Gus hid. Luna ate her dinner."
  expect profile("litter", [`sisters: {They} hid.`, dinner])
    == "Luna and Mia hid. Luna ate her dinner."
  expect profile("litter", [`Mia: {They} hid.`, "", dinner]) == "Mia hid.\n\nLuna ate her dinner."
  expect profile("litter", [`Mia: {They} hid.`, dinner]) == "Mia hid. Luna ate Luna's dinner."
}

test "a pronoun that fits an animal in the sentence before becomes a name, unless it's reflexive" {
  expect profile("sisters", [
    `Mia: {They} {verb have} a heated bed.`,
    `Luna: {They} {verb sleep} in {their} bed.`,
    `Luna: {They} {verb wash} {their} face.`,
    "",
    `Mia: {They} {verb snore}.`,
    `Luna: {They} {verb keep} {themselves} busy.`,
    "",
    `all: Ask about Mia.`,
    `Luna: {They} {verb hide} when {they} {verb eat}.`,
  ]).lines()
    == [
      "Mia has a heated bed. Luna sleeps in Luna's bed. She washes her face.",
      "",
      "Mia snores. Luna keeps herself busy.",
      "",
      "Ask about Mia. Luna hides when Luna eats.",
    ]
  expect profile("Luna", [`Luna: {They} met {a sibling@Mia}. {They} ate {their} dinner.`])
    == "Luna met a sister. Luna ate Luna's dinner."
}

test "a note that prints nothing doesn't make a reader forget" {
  lines = [`all: Mia has a bed.`, `all: {|Adopt both!}`, `Luna: {They} slept in {their} bed.`]
  expect profile("Luna", lines) == "Mia has a bed. Luna slept in Luna's bed."
}

const two_pairs = """
  [Luna]
  pronoun: she
  groups: sisters
  [Mia]
  pronoun: she
  groups: sisters
  [Gus]
  pronoun: he
  groups: boys
  [Otis]
  pronoun: he
  groups: boys
  [Pip]
  pronoun: they
  """

test "\"they\" becomes a name after another group, or an animal that goes by it" {
  lines = [
    `sisters: {They} {verb have} a heated bed.`,
    `Pip: {They} {verb nap} when {they} {verb are} full.`,
    `boys: {They} {verb guard} {their} bowl.`,
    `sisters: {They} {verb guard} {their} toys.`,
    "",
    `Gus: {They} {verb bark}.`,
    `sisters: {They} {verb love} {their} tree.`,
  ]
  expect profile("sisters, boys, Pip", lines, two_pairs).lines() == [
    "Luna and Mia have a heated bed. Pip naps when Pip is full. "
      + "Gus and Otis guard Gus and Otis's bowl. Luna and Mia guard Luna and Mia's toys.",
    "",
    "Gus barks. Luna and Mia love their tree.",
  ]
}

test "a list of names is a group" {
  tree = `sisters: {They} {verb love} {their} tree.`
  before = each(`all: Gus and Otis have a tree.`, `Gus: {name} and Otis have a tree.`)
  expect profile("sisters, boys", [before, tree], two_pairs)
    == "Gus and Otis have a tree. Luna and Mia love Luna and Mia's tree."
  expect profile("sisters", [`all: Gus sits and watches Otis.`, tree], two_pairs)
    == "Gus sits and watches Otis. Luna and Mia love their tree."
}

test "a list of names in a detail, a noun or a choice is a group" {
  file = two_pairs.replace("groups: sisters", "groups: sisters\nfriends: Gus and Otis")
  mark = each(`{$friends}`, `{a fan of Gus and Otis}`, `{nobody|Gus and Otis}`)
  lines = ["all: We saw {mark}.", `sisters: {They} {verb love} {their} tree.`]
  expect profile("sisters", lines, file).ends_with(" love Luna and Mia's tree.")
}

test "a group and a member who goes by \"they\" count against each other" {
  expect profile("Pip", [`Gus, Pip: {They} hid.`, `Pip: {They} ate {their} dinner.`])
    == "Gus and Pip hid. Pip ate Pip's dinner."
  expect profile("Pip", [`Pip: {They} hid.`, `Gus, Pip: {They} ate {their} dinner.`])
    == "Pip hid. Gus and Pip ate Gus and Pip's dinner."
  expect profile("Pip", [`Gus, Pip: {They} hid.`, `Gus, Pip: {They} ate {their} dinner.`])
    == "Gus and Pip hid. They ate their dinner."
}

test "groups that share an animal don't count against each other" {
  puppies = """
    [Otis]
    pronoun: he
    vaccinated: yes
    [Bean]
    pronoun: she
    vaccinated: yes
    [Moss]
    pronoun: he
    vaccinated: no
    """
  lines = [
    `all: Meet {name}!`,
    `each (if vaccinated): {They} {verb have} had {their} shots.`,
    `each (if not vaccinated): {They} still {verb need} {their} shots.`,
    `Bean: {They} {verb love} {their} ball.`,
  ]
  expect profile("Otis, Bean, Moss", lines, puppies)
    == "Meet Otis, Bean and Moss! Otis and Bean have had their shots. "
      + "Moss still needs his shots. Bean loves her ball."
}

test "\"they\" is kept for a group that stands alone" {
  expect profile("sisters", [`all: {They} ran.`, `all: {They} hid.`, `Mia: {They} won.`])
    == "Luna and Mia ran. They hid. Mia won."
  expect profile("sisters", [`all: {They} chased {them@Gus}.`, `all: {They} won.`])
    == "Luna and Mia chased Gus. Luna and Mia won."
  expect profile("litter", [`all: {They} ran, led by {name@sisters}.`, `all: {They} won.`])
    == "Luna, Mia and Gus ran, led by Luna and Mia. Luna, Mia and Gus won."
  expect profile("sisters", [`all: {They} ran.`, `Mia: {They} took {their@sisters} bed.`])
    == "Luna and Mia ran. Mia took their bed."
}

test "\"they\" isn't used for a group once the sentence has singled out two of it" {
  ran = `all: {They} ran.`
  expect profile("litter", [ran, `Luna: {They} chased {them@Mia}, and {they@litter} fell.`])
    == "Luna, Mia and Gus ran. Luna chased Mia, and Luna, Mia and Gus fell."
  expect profile("litter", [ran, `Luna: {They} tripped, and {they@litter} fell.`])
    == "Luna, Mia and Gus ran. Luna tripped, and they fell."
  expect profile("sisters", [ran, `Luna: {They} chased {them@Mia}, and {they@sisters} fell.`])
    == "Luna and Mia ran. Luna chased Mia, and they fell."
}

test "naming a whole group doesn't allow \"they\" once the sentence has singled out two of it" {
  expect profile("litter", [`all: {They} ran, but Luna chased Mia until {they} fell.`])
    == "Luna, Mia and Gus ran, but Luna chased Mia until Luna, Mia and Gus fell."
  expect profile("litter", [`all: {They} ran, and Luna chased Mia.`, `all: {They} fell.`])
    == "Luna, Mia and Gus ran, and Luna chased Mia. Luna, Mia and Gus fell."
}

test "a singular \"they\" is never mistaken for a group, or a group for it" {
  expect profile("Pip", [`Pip: {They} chased {them@Gus}.`, `Pip: {They} won.`])
    == "Pip chased Gus. Pip won."
  expect profile("Pip, Gus", [`all: {They} ran, led by {name@Pip}.`, `all: {They} won.`])
    == "Gus and Pip ran, led by Pip. Gus and Pip won."
}

test "a pronoun isn't used where it could point ahead to another animal" {
  expect profile("Luna", [`Luna: {They} hid.`, `Luna: When {they} slept, {they@Mia} purred.`])
    == "Luna hid. When Luna slept, Mia purred."
  expect profile("Luna", [`Luna: {They} hid.`, `Luna: When {they} slept, {they@Gus} purred.`])
    == "Luna hid. When she slept, Gus purred."
}

test "no pronoun points ahead to a name without a mark, a detail or a tied noun" {
  (written, printed) = each(("Mia", "Mia"), (`{$friend}`, "Mia"), (`{a cat@Mia}`, "a cat"))
  expect profile("Luna", [`Luna: {They} hid.`, "Luna: When \{they} slept, {written} purred."])
    == "Luna hid. When Luna slept, {printed} purred."
  expect profile("Luna", [`Luna: {They} hid.`, `Luna: When {they} slept, Gus purred.`])
    == "Luna hid. When she slept, Gus purred."
  expect profile("Luna", [`Luna: {They} hid.`, `Luna: Then {they} chased {them@Mia}.`])
    == "Luna hid. Then she chased Mia."
}

test "no pronoun points ahead to an object or an owner outside its own clause" {
  hid = `Luna: {They} hid.`
  expect profile("Luna", [hid, `Luna: As {they} {verb are} diabetic, we watch {them@Mia}.`])
    == "Luna hid. As Luna is diabetic, we watch Mia."
  expect profile("Luna", [hid, `Luna: When {they} slept, {their@Mia} tail twitched.`])
    == "Luna hid. When Luna slept, Mia's tail twitched."
  expect profile("Luna", [hid, `Luna: In {their} bed we found {them@Mia}.`])
    == "Luna hid. In Luna's bed we found Mia."
}

test "a long note is followed sentence by sentence" {
  expect profile("Luna", [`Luna: {They} met {them@Mia}. {They} ran. {They} hid.`])
    == "Luna met Mia. Luna ran. She hid."
  expect profile("Luna", [`Luna: {They@Mia} met Dr. Lee, and {they} lost {their} toy.`])
    == "Mia met Dr. Lee, and Luna lost Luna's toy."
}

test "a sentence needn't begin with a pronoun to count as one" {
  expect profile("litter", [
    `all: Meet {name}! Luna grooms Mia. Gus naps. {They} {verb need} pills.`,
  ]).ends_with(" Gus naps. Luna, Mia and Gus need pills.")
  expect profile("Luna", [`Luna: {They} hid. When {they} slept, Mia purred.`])
    == "Luna hid. When Luna slept, Mia purred."
  expect profile("Luna", [`Luna: {They} hid. Our own cat is old. We love {them}.`])
    == "Luna hid. Our own cat is old. We love Luna."
}

test "Luna's illness doesn't read as that of the mother cat in her story" {
  story = "A farmer found the litter. The mother cat is still there."
  lines = [
    `Luna: Meet {name}! {$story} {They} {verb have} FIV.`,
    "",
    `Luna: About {name}: {$story}`,
    `Luna: {They} {verb need} a quiet home.`,
    "",
    `Luna: Visit {name}! {The mother cat is here too.|Bring two carriers.} {They} {verb purr}.`,
    "",
    `Luna: {They} {verb take} {$medication}. {They} {verb love} string.`,
  ]
  text = profile("Luna", lines, listing("Luna", :she, ["medication: insulin", "story: {story}"]))
  expect text.split_text("\n\n").list() == [
    "Meet Luna! {story} Luna has FIV.",
    "About Luna: {story} Luna needs a quiet home.",
    "Visit Luna! The mother cat is here too. Luna purrs.",
    "Luna takes insulin. She loves string.",
  ]
}

// Returns the profile of a note for Luna, whose detail `x` is `value`.
fn with_detail(wording: Str, value: Str) -> Text {
  profile("Luna", ["Luna: {wording}"], listing("Luna", :she, ["x: {value}"]) + listing("Mia", :she))
}

test with_detail {
  `{They} ate {$x}. {They} ran.`, "2.5 kg"          => "Luna ate 2.5 kg. She ran."
  `{They} saw {$x}. {They} ran.`, "Dr. Lee"         => "Luna saw Dr. Lee. She ran."
  `{They} ate {$x} sharp. {They} ran.`, "at 5 a.m." => "Luna ate at 5 a.m. sharp. She ran."
  `{They} ate {$x} {They} ran from Mia.`, "it."     => "Luna ate it. She ran from Mia."
  `{They} ate. {|Adopt both!} {They} ran.`, ""      => "Luna ate.  She ran."
  `{They} ate. {$x} {They} ran.`, "mom hid."        => "Luna ate. mom hid. Luna ran."
  `{They} ate. {$x} hid. {They} ran.`, "mom"        => "Luna ate. mom hid. Luna ran."
  `{They} ate. Mom hid. {|Then }{they} ran.`, ""    => "Luna ate. Mom hid. Luna ran."
  `{name}, {a $x} {They} ran.`, "tabby. Mom hid."   => "Luna, a tabby. Mom hid. Luna ran."
  `{name}, {a $x}. {They} ran.`, "St. Bernard"      => "Luna, a St. Bernard. She ran."
  `{They} met {a sibling!@Mia} {They} ran.`, ""     => "Luna met a sister! Luna ran."
}

expect profile("sisters", [`all: {They} {verb are} {a good cat!} {They} ran.`])
  == "Luna and Mia are good cats! They ran."

test "the stops in details, nouns and abbreviations decide how far back a pronoun reaches" {
  file = listing("Gus", :he, ["breed: St. Bernard", "story: dad barks too."])
    + listing("Luna", :she)
    + listing("Mia", :she)
  (note, printed) = each(
    (
      `Gus: {They} {verb are} a {$breed}. {They} {verb drool}.`,
      "Gus is a St. Bernard. Gus drools.",
    ),
    (`Gus: {They} {verb are} {a $breed}. {They} {verb nap}.`, "Gus is a St. Bernard. He naps."),
    (
      `Gus: {They} {verb bark}. {$story} {They} {verb snore}.`,
      "Gus barks. dad barks too. Gus snores.",
    ),
    (
      `Luna, Mia: {They} {verb are} {a good cat!} {They} {verb purr}.`,
      "Luna and Mia are good cats! They purr.",
    ),
    (
      `Luna: {They} {verb have} {a sibling!@Mia} {They} {verb play}.`,
      "Luna has a sister! Luna plays.",
    ),
    (
      `Mia: {They} {verb see} Dr. Lee at 9 a.m. sharp. {They} {verb hiss}.`,
      "Mia sees Dr. Lee at 9 a.m. sharp. She hisses.",
    ),
  )
  expect profile("Gus, Luna, Mia", [note], file) == printed
}

test "a verb follows the name that a detail's sentence calls for" {
  file = listing("Pip", :they, ["story: The mother is here."])
  expect profile("Pip", [`Pip: Meet {name}! {$story} {They} {verb have} FIV.`], file)
    == "Meet Pip! The mother is here. Pip has FIV."
}

// Gus is only "he" if what's between leaves him no more than one sentence back.
fn begins_sentence(between: Str, mark: Str) -> Bool {
  lines = [`Gus: {They} hid.`, "Luna: \{They} ran{between}{mark} saw \{them@Gus}."]
  profile("litter", lines).ends_with(" saw Gus.")
}

test begins_sentence {
  ". ", `{They}`          => true
  "! ", `{They}`          => true
  "? ", `{They}`          => true
  `." "`, `{They}`        => true
  ".’” “", `{They}`       => true
  ".') (", `{They}`       => true
  ", ", `{They}`          => false
  `: "`, `{They}`         => false
  " at 5 a.m. ", `{they}` => false
  " to Dr. ", `{name}`    => false
}

test "a pronoun that opens its sentence can't point ahead" {
  expect profile("Luna", [`Luna: {They} hid.`, `Luna: {They} ran when {name@Mia} came.`])
    == "Luna hid. She ran when Mia came."
}

test "a name keeps its spelling at the start of a sentence" {
  expect profile("iPaw", [each(`all: {They} ran.`, `all: {Name} ran.`)], listing("iPaw", :he))
    == "iPaw ran."
}

test "a contraction is refused, but a closing quote isn't" {
  expect profile("Luna", [
    each(`all: {They}'re shy.`, `all: {They}’ll hide.`, `all: {They}'RE SHY.`),
  ]).starts_with("notes:1: a contraction can't be made to agree")
  expect profile("Luna", [`all: 'Meet {them}', we say.`]) == "'Meet Luna', we say."
}

test "a reflexive doesn't introduce an animal" {
  expect profile("Luna", [`Luna: Left by {themselves}, {they} cried.`])
    == "Left by herself, Luna cried."
}

test "a name without a mark rules out a pronoun, but never allows one" {
  expect profile("Luna", [`Luna: {They} chased mia.`, `Luna: {They} won.`])
    == "Luna chased mia. Luna won."
  expect profile("Luna", [`Luna: {They} chased Gus.`, `Luna: {They} won.`])
    == "Luna chased Gus. She won."
  expect profile("Pip", [`all: Pip pip!`, `Pip: {They} won.`]) == "Pip pip! Pip won."
}

test "a name is found even with a soft hyphen in it" {
  expect profile("Luna", ["Luna: \{They} met Mi\u{ad}a. \{They} won."]).ends_with(" Luna won.")
}

test "a name inside a noun or a choice is a mention, if it's printed" {
  won = `Luna: {They} won.`
  mark = each(`{a fan of Mia}`, `{noun Mia fan}`, `{Mia's pal|pals}`)
  expect profile("Luna", ["Luna: \{They} became {mark}.", won]).ends_with(" Luna won.")
  expect profile("Luna", [`Luna: {They} became {a pal|Mia's pals}.`, won]).ends_with(" She won.")
}

test "a noun that's tied to another animal is a mention of that animal" {
  expect profile("Luna", [`Luna: {They} met {their} {noun sibling@Mia}.`, `Luna: {They} ran.`])
    == "Luna met her sister. Luna ran."
}
