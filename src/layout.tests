// A visitor can't see how a profile's notes were laid out or marked. So where two ways of writing
// it give the same words, a pronoun that's ruled out by one is ruled out by the other.
import ./shelter { listing, profile }

table Party | tie: Str  | written: Str {
  luna      | "Luna"    | "Luna"
  mia       | "Mia"     | "Mia"
  gus       | "Gus"     | "Gus"
  pip       | "Pip"     | "Pip"
  sisters   | "sisters" | "Luna and Mia"
  litter    | "litter"  | "Luna, Mia and Gus"
}

// X and Y stand for ties, and Z for Y's names without a mark. A ~ follows each pronoun mark.
table Shape | wording: Str {
  pronoun   | `{They@X}~ saw {them@Y}~ run`
  name      | `{name@X} ate {their@Y}~ food`
  unmarked  | `Z saw {them@X}~ run`
  adverb    | `Then {they@X}~ ran`
  clause    | `When {they@X}~ ran, {name@Y} hid`
  number    | `3 dogs saw {them@X}~ run`
  aside     | `Call us`
}

table Ending | written: Str {
  stop       | "."
  cry        | "!"
  question   | "?"
  quote      | ".”"
  ellipsis   | "…"
  emoji      | "! 😻"
}

data Said { shape: Shape, first: Party, second: Party, ending: Ending = :stop }

fn Said.written(self) -> Text {
  @shape.wording.replace("X", @first.tie).replace("Y", @second.tie).replace("Z", @second.written)
    + @ending.written
}

// Returns whether each pronoun mark is printed as a name.
fn are_names(wordings: [Text]) -> List<Bool> {
  text = profile("litter, Pip", [wordings.map(wording => "all: {wording}").join("\n")])
  expect not text.starts_with("notes:")
  text.split('~')
    .map(piece => Party.all.any(party => piece.trim_suffix("'s").ends_with(party.written)))
}

fn check_one_note(said: [Said]) {
  wordings = said.map(sentence => sentence.written())
  in_one_note = are_names([wordings.join(" ")])
  for at, is_name in are_names(wordings) {
    if is_name { expect in_one_note[at] }
  }
}

test "putting sentences in one note never turns a name into a pronoun" (
  first: Said,
  rest: List<Said>,
) {
  check_one_note([first] + rest)
}

test "no name becomes a pronoun when any three sentences about one animal share a note" {
  set_time_limit(120s)
  (second, ending) = (each([Party.luna, :mia]), each(Ending.all))
  shapes = [Shape.name, each(Shape.all), each(Shape.all)]
  check_one_note(shapes.map(shape => Said { shape, first: :luna, second, ending }))
}

type Carrier = typed | detail | choice

// Returns wording that prints `text`, and adds to `details` any line that Ann needs for it.
fn carried(text: Str, carrier: Carrier, edit details: Text) -> Text {
  if carrier == :choice { return "\{{text}|other@Ann}" }
  if carrier == :typed or text.is_blank() { return text }

  key = "detail{details.size}"
  details.add("{key}: {text}\n")
  text.replace(text.trim(), "\{${key}@Ann}")
}

fn profile_with_ann(lines: [Text], details: Str) -> Text {
  text = profile("Luna", [lines.join("\n")], "{shelter.shelter}\n" + listing("Ann", :it, [details]))
  expect not text.starts_with("notes:")
  text
}

test "sentences read the same from a detail or a choice as when they're typed" (
  notes: List<(Said, Said?, Said?, [Carrier; 4])>,
) {
  var typed = List<Text>(), marked = List<Text>(), details = ""
  for (first, second, third, carriers) in notes {
    wording = [some(first), second, third].filter_map(said => said?.written()).join(" ")
    var line = "all: "
    for at, piece in wording.split('}').list() {
      (plain, mark) = piece.cut('{')
      has_ending = Ending.all.any(ending => plain.contains(ending.written))
      line.add(carried(plain, if has_ending { carriers[at % 4] } else { :typed }, edit details))
      if mark is some(inside) { line.add("\{{inside}}") }
    }

    typed.push("all: {wording}")
    marked.push(line)
  }

  expect profile_with_ann(marked, details) == profile_with_ann(typed, "")
}

test "a pronoun never reaches back over a sentence, whichever piece of it a mark prints" {
  set_time_limit(120s)
  between = `!" We ran.) `
  from = each(0..between.size + 1)
  to = each(from..between.size + 1)
  (carrier, opening) = each((Carrier.choice, `{$`), (:detail, `{$`), (:detail, `{noun $`))
  var details = ""
  piece = carried(between[from..to], carrier, edit details).replace(`{$`, opening)
  note = "all: Meet \{name}{between[..from]}{piece}{between[to..]}"
  for next in [`{They} hid.`, `Then {they} hid.`, "\nall: \{They} hid."] {
    expect profile_with_ann([note + next], details).ends_with(" Luna hid.")
  }
}

test "an opening phrase has the same words however a later name is marked" {
  set_time_limit(120s)
  (own, other) = (each(Party.all).tie, each(Party.all))
  opening = each(`When {they@X} ran,`, `If you call {them@X}, then`, `In {their@X} bed`)
  written = [`{name@Y}`, `{them@Y}`, `{their@Y} toy`, `{theirs@Y}`].map(later => {
    note = "all: {opening} ~ we saw {later}.".replace("X", own).replace("Y", other.tie)
    profile("Luna", ["all: \{name@{own}} hid.", note])
  })

  for text in written { expect text.cut('~').0 == written[0].cut('~').0 }
}

test "a list of names rules out whatever a mark for the whole group does" {
  set_time_limit(120s)
  names = each("Luna,Mia", "Luna,Gus", "Mia,Gus", "Luna,Mia,Gus")
  (early, late) = (each("N", `{name@N}`), each("N", `{name@N}`, `{them@N}`))
  (front, some(last)) = names.cut_last(',') else panic("there are several")
  list = front.split(',').map(name => early.replace("N", name)).join(", ")
    + each(" and ", " & ", " AND ")
    + late.replace("N", last)
  frame = each(
    `We saw L./{name@X} ate {their@X}~ food.`,
    `{name@X} saw L./{They@X}~ hid.`,
    `{name@X} hid./When {they@X}~ ran, L woke.`,
  )
  for tie in ["Pip", "litter", "Gus, Pip"] {
    notes = frame.replace("X", tie).split('/').list()
    listed = are_names(notes.map(note => note.replace(" L", " {list}")))
    for at, is_name in are_names(notes.map(note => note.replace(" L", " \{name@{names}}"))) {
      if is_name { expect listed[at] }
    }
  }
}

test "notes that print nothing change nothing" (said: List<Said>, is_pair: Bool) {
  (featured, silent) = if is_pair {
    ("sisters", `all: {One!|} {Just one!|}`)
  } else {
    ("Luna", `all: {|Both!}`)
  }

  lines = said.map(sentence => "all: {sentence.written()}")
  padded = lines.map(line => "{line}\n{silent}\n").join("")
  expect profile(featured, [silent, "", padded]) == profile(featured, [lines.join("\n")])
}
