import ./shelter { profile, selected, vocabulary_of }

// Returns the profile without its last newline, and the lines of the notes that were left out.
fn fitted(featured: Str, lines: [Str], limit: Int) -> (Text, List<Int>)? {
  vocabulary = vocabulary_of()
  (all_notes, said) = selected(featured, lines, vocabulary)
  found = try fit(said, standings.find(all_notes, said), limit, vocabulary)
  (found.profile.trim_suffix("\n"), found.left_out.map(at => all_notes[at].place.line))
}

test "once notes are left out, the rest are joined and worded afresh" {
  lines = [
    `all (optional): Meet {name}!`,
    `Luna: {They} {verb love} string.`,
    `Mia (optional): {They} {verb love} string.`,
  ]
  expect fitted("sisters", lines, 36) == ("Meet Luna and Mia! They love string.", [])
  expect fitted("sisters", lines, 35) == ("Luna loves string.", [3, 1])
}

test "fitting stops at the first draft that fits, even if the next one wouldn't" {
  lines = [
    `all: Meet {name}!`,
    `Luna: {They} ran.`,
    `Mia: {They} ran.`,
    `Gus (optional): {They} ran.`,
    `all (optional): Call us.`,
  ]
  expect profile("litter", lines[..3]) == "Meet Luna, Mia and Gus! Luna and Mia ran."
  expect fitted("litter", lines, 33) == ("Meet Luna, Mia and Gus! They ran.", [5])
  expect fitted("litter", lines, 32) is none
}

test "a note that doesn't apply, or prints nothing, isn't left out to make room" {
  lines = [
    `all: Hi.`,
    `all (optional): Call us.`,
    `Gus (optional): {They} ran.`,
    `each (optional, if not vaccinated): {They} hid.`,
    `all (optional): {|Adopt both!}`,
  ]
  expect fitted("Luna", lines, 3) == ("Hi.", [2])
}

test "code points are counted, and not bytes or what's seen as one character" {
  lines = ["all: e\u{301}😻"]
  expect fitted("Luna", lines, 3) == ("e\u{301}😻", [])
  expect fitted("Luna", lines, 2) is none
}

expect fitted("Luna", [`all (optional): Hi.`, "", `all: Bye.`], 8) == ("Bye.", [1])

test "a note that's left out doesn't hand its animals to the next of its set" {
  lines = [
    `each (if age >= 8, optional): {They} {verb are} old.`,
    `each (otherwise, if has age): {They} {verb are} young.`,
  ]
  expect fitted("Luna, Gus", lines, 25) == ("Luna is young.", [1])
  expect fitted("Gus", lines, 10) is none
}

test "an optional note of a set for everyone goes like any other, with none in its place" {
  var lines: List<Str> = [
    `all: Meet {name}!`,
    `each (if not vaccinated, optional): {They} {verb eat} only tuna.`,
    `each (otherwise): {They} {verb eat} anything.`,
  ]
  expect fitted("sisters", lines, 45) == ("Meet Luna and Mia! Luna eats anything.", [2])
  expect fitted("sisters", lines, 37) is none
  lines[2] = `each (otherwise, optional): {They} {verb eat} anything.`
  expect fitted("sisters", lines, 45) == ("Meet Luna and Mia! Mia eats only tuna.", [3])
  expect fitted("sisters", lines, 37) == ("Meet Luna and Mia!", [3, 2])
}

test "a note stays for as long as one that leans on it does" {
  var lines: List<Str> = [
    `Luna (optional): {They} {verb eat} tuna.`,
    `Luna (optional): {They} {verb take} insulin.`,
    `Luna (optional): {They} {verb hate} it.`,
    `Luna: {They} {verb need} it.`,
  ]
  expect fitted("Luna", lines, 50) == ("Luna takes insulin. She hates it. She needs it.", [1])
  expect fitted("Luna", lines, 46) is none
  lines[3] = `Luna (optional): {They} {verb need} it.`
  expect fitted("Luna", lines, 20) == ("Luna eats tuna.", [4, 3, 2])
}

test "insulin twice a day doesn't become tuna twice a day" {
  lines = [
    `all (optional): Come to our open day on Saturday!`,
    "",
    `each: {They} {verb eat} tuna.`,
    `each (optional): {They} {verb take} insulin.`,
    `each (if fussy): {They} {verb need} it hidden in a treat.`,
    `Mia: {They} {verb spit} it out.`,
    `each: {They} {verb get} it twice a day.`,
  ]
  expect fitted("Luna", lines, 80)
    == ("Luna eats tuna. She takes insulin. She gets it twice a day.", [1])
  expect fitted("Luna", lines, 45) is none
}

test "an \"it\" holds nothing if it isn't printed, or is in the next paragraph" {
  below = each(
    "all: Hi.\ntogether: Buy it.",
    "together: Buy it.\nall: Hi.",
    "all (if age > 5): Buy it.\nall (otherwise): Hi.",
    "\nall: It.",
  )
  expect fitted("Luna", ["all (optional): We sell food.", below], 3) is some((_, [1]))
}

test "a note holds the whole set above it, and so does a later note of a set" {
  lines = [
    `each (if age > 5, optional): {They} got a pill.`,
    `each (otherwise, if has age, optional): {They} got a drop.`,
    `each (if shy): {They} hid.`,
    `each (otherwise, if has age): {They} ate it.`,
  ]
  whole = "Luna got a drop. She ate it. Gus got a pill. He ate it."
  expect fitted("Luna, Gus", lines, whole.size) == (whole, [])
  expect fitted("Luna, Gus", lines, whole.size - 1) is none
}

test "a note is still kept apart once the one that leans on it is left out" {
  lines = [`each: {They} ate.`, `each (optional): {They} liked it.`]
  expect fitted("sisters", lines, 20) == ("Luna ate. Mia ate.", [2])
}

test "a draft that fits exactly isn't skipped, whatever its marks print" {
  wording =
    each(`Hi.`, `{name}`, `{they} {they}`, `{themselves}`, `{One!|} {Just one!|}`, `{noun ox}`)
  lines = [`all: A`, "all: {wording}", `all (optional): Call us.`]
  wanted = profile("litter", lines[..2])
  expect fitted("litter", lines, wanted.char_count()) == (wanted, [3])
}

table Heading | written: Str {
  luna        | "Luna"
  mia         | "Mia"
  pip         | "Pip"
  sisters     | "sisters"
  each        | "each"
  all         | "all"
}

table Wording | written: Str {
  purr        | `{They} {verb purr}.`
  nap         | `{They} {verb nap} in {their} café.`
  chase       | `{They} {verb chase} {them@Gus}. {They} {verb win}.`
  greet       | `Say hello to {name}{|, and to each one}!`
  bare        | `{name}`
  like_it     | `{They} {verb like} it.`
}

data Drawn { wording: Wording, is_optional: Bool }

// A set has a note for some of the animals, and one for the rest, or else for those with an age. An
// unmet note has a condition that nobody meets.
type Step =
  | note(Heading, Drawn)
  | unmet(Heading, Drawn)
  | set(Drawn, Drawn, is_full: Bool)
  | paragraph

// `silenced` is the line with a condition that nobody meets. `unshared` picks the same animals as
// `written`, even if the line above is silenced.
data ModelLine { written: Text, unshared: Text, silenced: Text, step: Size, drawn: Drawn? }

fn model_lines(steps: [Step]) -> List<ModelLine> {
  var lines = List<ModelLine>()
  for at, step in steps {
    rows: List<(Str, Str, Str, Drawn)> = match step {
      :note(heading, drawn) => [(heading.written, "if has pronoun", "", drawn)]
      :unmet(heading, drawn) => [(heading.written, "if has wings", "", drawn)]
      :set(first, last, true) => [
        ("each", "if pronoun = she", "", first),
        ("each", "otherwise", ", if pronoun != she", last),
      ]
      :set(first, last, false) => [
        ("each", "if vaccinated", "", first),
        ("each", "otherwise, if has age", ", if not vaccinated", last),
      ]
      :paragraph => []
    }

    if rows.is_empty() {
      lines.push(ModelLine { written: "", unshared: "", silenced: "", step: at, drawn: none })
    }

    for (who, options, exact, drawn) in rows {
      head = "{who} ({options}{if drawn.is_optional { ", optional" } else { "" }}"
      lines.push(ModelLine {
        written: "{head}): {drawn.wording.written}",
        unshared: "{head}{exact}): {drawn.wording.written}",
        silenced: "{head}, if has wings): {drawn.wording.written}",
        step: at,
        drawn,
      })
    }
  }

  lines
}

// Every heading applies to this profile.
const everyone = "litter, Pip"

// Returns each profile on the way to the shortest, by editing the file and starting over.
fn drafts(steps: [Step]) -> List<(Text, List<Int>)> {
  lines = model_lines(steps)
  leaning_steps = lines.filter(line => line.drawn?.wording == :like_it).map(line => line.step)
  var file = lines.map(line => line.unshared), gone = List<Int>()
  var found: List<(Text, List<Int>)> = [(profile(everyone, [file.join("\n")]), gone)]
  for at, line in reverse lines {
    is_leaned_on = any below, other in lines {
      is_printed = steps[other.step] is not :unmet(_, _) and not gone.has(below + 1)
      is_printed
        and other.step > line.step
        and other.drawn?.wording == :like_it
        and every step in line.step + 1..other.step { leaning_steps.has(step) }
    }

    if line.drawn?.is_optional != true or is_leaned_on or steps[line.step] is :unmet(_, _) {
      continue
    }

    file[at] = line.silenced
    gone.push(at + 1)
    found.push((profile(everyone, [file.join("\n")]), gone))
  }

  found
}

fn check_every_limit(steps: [Step]) {
  file = model_lines(steps).map(line => line.written).join("\n")
  all_drafts = drafts(steps)
  for (text, _) in all_drafts {
    for limit in [text.char_count(), text.char_count() - 1] {
      first = all_drafts.first_where(draft => 0 < draft.0.char_count() <= limit)
      expect fitted(everyone, [file], limit) == first
    }
  }
}

type Steps = List<Step> where it.size <= 24

test "the profile is the first draft that fits, at every limit that could matter" (steps: Steps) {
  set_time_limit(120s)
  check_every_limit(steps)
}

test "the first draft that fits is chosen for any three notes or sets under an optional note" {
  set_time_limit(120s)
  spare = Drawn { wording: :purr, is_optional: true }
  leaning = Drawn { wording: :like_it, is_optional: false }
  links: List<Step> = [
    :note(:each, leaning),
    :note(:luna, Drawn { ..leaning, is_optional: true }),
    :unmet(:mia, leaning),
    :unmet(:each, spare),
    :set(spare, leaning, is_full: true),
    :paragraph,
  ]
  check_every_limit([:note(:all, spare), each(links), each(links), each(links)])
}
