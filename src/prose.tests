// Writes profiles from generated notes, and reads them back as a visitor would, knowing only the
// animals' names, pronouns and species. The reader shares no code with the program.
import ./shelter { profile }

table Pet | written: Str | goes_by: Str | species: Str | shy: Str  | food: Str {
  luna    | "Luna"       | "she"        | "cat"        | "yes"     | "fish"
  mia     | "Mia"        | "she"        | "rat"        | "no"      | "fish"
  gus     | "Gus"        | "he"         | "dog"        | "yes"     | "kibble"
  pip     | "Pip"        | "they"       | "mouse"      | "unknown" | "kibble"
  dot     | "Dot"        | "it"         | "snail"      | "no"      | "unknown"
  zed     | "Zed"        | "it"         | "crab"       | ""        | "fish"
}

fn entry(pet: Pet) -> Text {
  "[{pet.written}]\npronoun: {pet.goes_by}\nspecies: {pet.species}\nshy: {pet.shy}\nfood: {pet.food}"
}

type Party = one(Pet) | two(Pet, Pet) | three(Pet, Pet, Pet)

type Deed =
  | purr
  | enjoy_it
  | chase(Party)      // by {them}
  | guard_bed(Party)  // by {their}
  | borrow(Party)     // by {theirs}
  | groom_self
  | follow(Pet)  // by a name without a mark
  | meet(Pet)    // by a tied noun
  | eat_food     // by a detail

// A second clause, which may have a subject of its own.
type Sequel = yet(Deed) | while_they(Deed) | while_others(Party, Deed)

data Wording { deed: Deed, is_often: Bool = false, sequel: Sequel? = none }

table Limit | written: Str {
  shy       | "if shy"
  bold      | "if not shy"
  fed       | "if has food"
  on_fish   | "if food = Fish"
  off_fish  | "if food != fish"
}

type Who = named(Party) | each | all | together | solo

data Heading {
  who: Who,
  limits: [Limit?; 2] = [none, none],
  is_apart: Bool = false,
  is_otherwise: Bool = false,
}

type Step = note(Heading, Wording) | paragraph

fn note(party: Party, wording: Wording) -> Step { :note(Heading { who: :named(party) }, wording) }

// One animal does `verb`, to `others` if there are any.
data Fact { pet: Pet, verb: Text, others: List<Pet>, food: Text = "" }

fn members(party: Party) -> List<Pet> {
  match party {
    :one(only) => [only]
    :two(a, b) => Pet.all.filter(pet => pet == a or pet == b)
    :three(a, b, c) => Pet.all.filter(pet => [a, b, c].has(pet))
  }
}

fn listed(party: Party) -> Text { members(party).map(pet => pet.written).join(", ") }

// `tie` is empty if it's the note's own animals that do it.
fn marked_deed(deed: Deed, tie: Str = "") -> Text {
  match deed {
    :purr => "\{verb purr{tie}}"
    :enjoy_it => "\{verb enjoy{tie}} it"
    :chase(other) => "\{verb chase{tie}} \{them@{listed(other)}}"
    :guard_bed(other) => "\{verb guard{tie}} \{their@{listed(other)}} bed"
    :borrow(other) => "\{verb borrow{tie}} \{theirs@{listed(other)}}"
    :groom_self => "\{verb groom{tie}} \{themselves{tie}}"
    :follow(pet) => "\{verb follow{tie}} {pet.written}"
    :meet(pet) => "\{verb meet{tie}} \{a $species@{pet.written}}"
    :eat_food => "\{verb eat{tie}} \{$food{tie}}"
  }
}

fn marked(wording: Wording) -> Text {
  sequel: Text = match wording.sequel {
    none => ""
    some(:yet(deed)) => " yet {marked_deed(deed)}"
    some(:while_they(deed)) => " while \{they} {marked_deed(deed)}"
    some(:while_others(party, deed)) => {
      tie = "@{listed(party)}"
      " while \{they{tie}} {marked_deed(deed, tie)}"
    }
  }

  "\{They} {if wording.is_often { "often " } else { "" }}{marked_deed(wording.deed)}{sequel}."
}

fn line(step: Step) -> Text {
  :note(heading, wording) = step else return ""
  who: Text = if heading.who is :named(party) { listed(party) } else { "{heading.who}" }
  var options = heading.limits.filter_map(limit => limit?.written)
  if heading.is_apart { options.push("apart") }
  if heading.is_otherwise { options.push("otherwise") }
  brackets: Text = if options.is_empty() { "" } else { " ({options.join(", ")})" }
  "{who}{brackets}: {marked(wording)}"
}

// Returns who does what, in a sentence about `own`.
fn clauses(wording: Wording, own: [Pet]) -> List<(List<Pet>, Deed)> {
  var found: List<(List<Pet>, Deed)> = [(own, wording.deed)]
  match wording.sequel {
    none => {}
    some(:yet(deed) | :while_they(deed)) => found.push((own, deed))
    some(:while_others(party, deed)) => found.push((members(party), deed))
  }

  found
}

fn fact(pet: Pet, deed: Deed) -> Fact {
  match deed {
    :purr => Fact { pet, verb: "purr", others: [] }
    :enjoy_it => Fact { pet, verb: "enjoy", others: [] }
    :chase(other) => Fact { pet, verb: "chase", others: members(other) }
    :guard_bed(other) => Fact { pet, verb: "guard", others: members(other) }
    :borrow(other) => Fact { pet, verb: "borrow", others: members(other) }
    :groom_self => Fact { pet, verb: "groom", others: [] }
    :follow(other) => Fact { pet, verb: "follow", others: [other] }
    :meet(other) => Fact { pet, verb: "meet", others: [other] }
    :eat_food => Fact { pet, verb: "eat", others: [], food: pet.food }
  }
}

fn meets(pet: Pet, limit: Limit?) -> Bool {
  chosen = limit else return true
  match chosen {
    :shy => pet is :luna | :gus
    :bold => pet is :mia | :dot
    :fed => pet != :dot
    :on_fish => pet is :luna | :mia | :zed
    :off_fish => pet is :gus | :pip
  }
}

// Returns the animals, or groups of them, that a note's own heading and conditions pick.
fn picked_by(step: Step, featured: [Pet]) -> List<List<Pet>> {
  :note(heading, _) = step else return []
  groups: List<List<Pet>> = match heading.who {
    :named(party) if featured.any(pet => members(party).has(pet)) => [members(party)]
    :each => featured.map(pet => [pet])
    :all => [featured]
    :together if featured.size != 1 => [featured]
    :solo if featured.size == 1 => [featured]
    else => []
  }

  groups.filter(group => group.all(pet => heading.limits.all(limit => meets(pet, limit))))
}

fn is_otherwise(step: Step) -> Bool { step is :note(Heading { is_otherwise: true, .. }, _) }

// Returns where the set of the step at `at` begins and ends.
fn set_around(steps: [Step], at: Int) -> (Int, Int) {
  var start = at, end = at + 1
  while is_otherwise(steps[start]) { start -= 1 }
  while end < steps.size and is_otherwise(steps[end]) { end += 1 }
  (start, end)
}

fn set_at(steps: [Step], at: Int) -> List<Step> {
  if not (0 <= at < steps.size) { return [] }

  (start, end) = set_around(steps, at)
  steps[start..end]
}

fn said_of(steps: [Step], at: Size, featured: [Pet]) -> List<List<Pet>> {
  taken = steps[set_around(steps, at).0..at].flat_map(step => picked_by(step, featured))
  picked_by(steps[at], featured).filter(own => not taken.has(own))
}

// Gives each "otherwise" the heading above it, or makes it a plain note if no condition is there.
fn with_proper_sets(take steps: List<Step>) -> List<Step> {
  var above: Who? = none
  for edit step in steps {
    if edit step is :note(heading, _) {
      if heading.is_otherwise and above is some(who) {
        heading.who = who
      } else {
        heading.is_otherwise = false
      }

      above = if heading.limits == [none, none] { none } else { heading.who }
    } else {
      above = none
    }
  }

  steps
}

// Returns true if the note would print a food that isn't known, or isn't everyone's.
fn is_faulty(steps: [Step], at: Size, featured: [Pet]) -> Bool {
  :note(_, wording) = steps[at] else return false
  said_of(steps, at, featured).flat_map(own => clauses(wording, own)).any(((pets, deed)) => {
    deed == :eat_food and pets.any(pet => pet.food == "unknown" or pet.food != pets[0].food)
  })
}

// A sentence that the profile ought to have.
data Planned { own: List<Pet>, wording: Wording, can_join: Bool }

fn facts_in(sentence: Planned) -> List<Fact> {
  clauses(sentence.wording, sentence.own)
    .flat_map(((pets, deed)) => pets.map(pet => fact(pet, deed)))
}

fn has_it(step: Step) -> Bool { line(step).contains("} it") }

fn is_each(step: Step) -> Bool { step is :note(Heading { who: :each, .. }, _) }

// Returns true if the set that begins at `at` is in a chain with the one above.
fn is_link(notes: [Step], at: Int) -> Bool {
  at > 0 and set_at(notes, at).any(has_it) and is_each(notes[at]) and is_each(notes[at - 1])
}

// Returns each paragraph's sentences, as they'd be if none were joined.
fn plan(steps: [Step], featured: [Pet]) -> List<List<Planned>> {
  steps.split_where(step => step == :paragraph).map(notes => {
    var planned = List<Planned>(), chain = List<Planned>()
    for at, step in notes {
      :note(heading, wording) = step else continue
      (start, end) = set_around(notes, at)
      is_free = heading.who is :each | :named(_)
        and not heading.is_apart
        and not (set_at(notes, at) + set_at(notes, end)).any(has_it)
      for own in said_of(notes, at, featured) {
        chain.push(Planned { own, wording, can_join: is_free and own.size == 1 })
      }

      goes_on = is_link(notes, end) or (at + 1 < end and is_link(notes, start))
      if goes_on { continue }

      for pet in Pet.all {
        planned.append(chain.filter(sentence => sentence.own[0] == pet))
      }

      chain.clear()
    }

    planned
  })
}

fn is_match(a: Planned, b: Planned) -> Bool {
  a.can_join
    and b.can_join
    and marked(a.wording).replace(`{$food}`, a.own[0].food)
      == marked(b.wording).replace(`{$food}`, b.own[0].food)
}

// Has the first of some matching sentences speak for them all.
fn joined(paragraphs: [List<Planned>]) -> List<List<Planned>> {
  whole = paragraphs.flat_map(sentences => sentences)
  var earlier = List<Planned>()
  paragraphs.map(sentences => sentences.filter_map(sentence => {
    if earlier.any(other => is_match(other, sentence)) { return none }

    earlier.push(sentence)
    everyone =
      sentence.own + whole.filter(other => is_match(other, sentence)).flat_map(other => other.own)
    some(Planned { ..sentence, own: Pet.all.filter(pet => everyone.has(pet)) })
  }))
}

table subject_form(word: Str) -> Str? {
  "She" or "she" or "her" or "hers" => "she"
  "He" or "he" or "him" or "his"    => "he"
  "It" or "it" or "its"             => "it"
  "They" or "they" or "them" or "their" or "theirs" => "they"
  else                              => none
}

table reflexive(pronoun: Str) -> Str {
  "she" => "herself"
  "he"  => "himself"
  "it"  => "itself"
  else  => "themselves"
}

// Returns everyone whom `pronoun` could mean, after these mentions.
fn readings(pronoun: Str, mentioned: [List<Pet>]) -> List<List<Pet>> {
  everyone = Pet.all.filter(pet => mentioned.any(group => group.has(pet)))
  var found = List<List<Pet>>()
  if pronoun != "they" {
    for pet in everyone {
      if pet.goes_by == pronoun { found.push([pet]) }
    }

    return found
  }

  for group in mentioned {
    if group.size > 1 or group[0].goes_by == "they" { found.push_unique(group) }
  }

  if everyone.size > 1 { found.push_unique(everyone) }
  found
}

// Returns true if `pronoun` fits `party`, who came up a sentence ago, as well as it fits `nearer`.
// A group that overlaps the nearer one is taken for the same animals still being talked about.
fn lingers(pronoun: Str, party: [Pet], nearer: [Pet]) -> Bool {
  if party is [pet] { return pet.goes_by == pronoun }

  pronoun == "they" and (nearer.size == 1 or not party.any(pet => nearer.has(pet)))
}

// What one sentence has brought to mind, and which of those a pronoun may refer back to.
data Heard { everyone: List<List<Pet>> = [], introduced: List<List<Pet>> = [] }

type Reader { previous: Heard = Heard {}, current: Heard = Heard {} }

fn named_in(words: [Str]) -> List<Pet> {
  Pet.all.filter(pet => words.any(word => word.starts_with(pet.written) or word == pet.species))
}

// Returns who a list of names or a pronoun means, and fails the test if that takes a guess.
fn Reader.resolve(edit self, words: [Str]) -> List<Pet> {
  meant = if subject_form(words[0]) is some(pronoun) {
    (before, now) = (@previous.everyone, @current.everyone)
    nearby = readings(pronoun, now)
    possible = if nearby.is_empty() { readings(pronoun, before + now) } else { nearby }
    expect possible.size == 1
    expect before.all(party => party == possible[0] or not lingers(pronoun, party, possible[0]))
    expect (@previous.introduced + @current.introduced).has(possible[0])
    possible[0]
  } else {
    named_in(words)
  }

  @current.everyone.push(meant)
  @current.introduced.push(meant)
  meant
}

// Returns the other animals that `words` tell of, after `verb`.
fn Reader.read_object(edit self, subjects: [Pet], verb: Str, words: [Str]) -> List<Pet> {
  match verb {
    "chase" | "guard" | "borrow" => return @resolve(words)
    "follow" | "meet" => @current.everyone.push(named_in(words))
    "groom" => expect words == [reflexive(if subjects is [one] { one.goes_by } else { "they" })]
    else => {}
  }

  named_in(words)
}

const verbs: List<Text> = [
  "purr", "enjoy", "chase", "guard", "borrow", "groom", "follow", "meet", "eat",
]

fn Reader.read_sentence(edit self, sentence: Str) -> List<Fact> {
  @previous = replace(edit @current, Heard {})
  var facts = List<Fact>(), subjects = List<Pet>(), is_singular = false
  for clause in sentence.words().list().split_where(word => word is "yet" | "while") {
    at = clause.find_where(word => verbs.has(word.trim_suffix("s")))
      else panic("every clause has a verb")
    subject = clause[..at].filter(word => word != "often")
    if not subject.is_empty() {
      subjects = @resolve(subject)
      is_singular = subject is [word] and word is not "They" | "they"
    }

    expect clause[at].ends_with("s") == is_singular
    verb = clause[at].trim_suffix("s")
    others = @read_object(subjects, verb, clause[at + 1..])
    food = if verb == "eat" { clause[at + 1] } else { "" }
    for pet in subjects { facts.push(Fact { pet, verb, others, food }) }
  }

  facts
}

// "It" is whatever the sentence before told of, so this returns each sentence with "it" together
// with that one. A sentence is a list of facts.
fn meanings_of_it(paragraph: [List<Fact>]) -> List<List<Fact>> {
  var found = List<List<Fact>>(), before = List<Fact>()
  for facts in paragraph {
    if facts.any(told => told.verb == "enjoy") { found.push(before + facts) }
    before = facts
  }

  found
}

fn all_facts(paragraphs: [List<List<Fact>>]) -> Set<Fact> {
  Set.of(paragraphs.flat_map(paragraph => paragraph.flat_map(facts => facts)))
}

fn printed(steps: [Step], featured: [Pet]) -> Text {
  names = featured.map(pet => pet.written).join(",")
  profile(names, [steps.map(line).join("\n")], Pet.all.map(entry).join("\n"))
}

fn read_paragraph(paragraph: Str) -> List<List<Fact>> {
  var reader = Reader {}
  paragraph.trim_suffix(".").split('.').map(sentence => reader.read_sentence(sentence))
}

// Returns true if the set above hasn't been said of anyone by the time that the note at `at` is.
fn comes_too_soon(steps: [Step], at: Size, featured: [Pet]) -> Bool {
  above = set_at(steps, set_around(steps, at).0 - 1)
  first =
    above.flat_map(step => picked_by(step, featured)).map(own => Int(own[0])).min() else return true
  is_each(steps[at])
    and is_each(above[0])
    and said_of(steps, at, featured).any(own => Int(own[0]) < first)
}

fn check_read_back(drawn: [Step], featured: [Pet] = Pet.all) {
  steps = with_proper_sets(drawn)
  text = printed(steps, featured)
  for at in 0..steps.size {
    if is_faulty(steps, at, featured) {
      expect text.starts_with("notes:{at + 1}: ")
      return check_read_back(steps[..at] + steps[at + 1..], featured)
    }
  }

  understood = text.lines().filter(paragraph => not paragraph.is_empty()).map(read_paragraph)
  planned = plan(steps, featured)
  noted = planned.map(paragraph => paragraph.map(facts_in))
  expect all_facts(understood) == all_facts(noted)

  // An "it" that comes too soon has no meaning to keep. Matching the conditions is the writer's
  // job.
  has_stray_it = any at in 1..steps.size {
    has_it(steps[at]) and comes_too_soon(steps, at, featured)
  }

  if not has_stray_it {
    expect understood.flat_map(told => meanings_of_it(told))
      == noted.flat_map(told => meanings_of_it(told))
  }

  // Sentence by sentence, it's joined where it should be and nowhere else.
  expected = joined(planned).filter(paragraph => not paragraph.is_empty())
  expect understood == expected.map(paragraph => paragraph.map(facts_in))
}

test "a reader learns just what the notes say, with no guessing" (
  steps: List<Step>,
  featured: Party,
) {
  check_read_back(steps)
  check_read_back(steps, members(featured))
}

test "a profile reads back as its notes when many of them share two wordings" (
  first: Wording,
  second: Wording,
  notes: List<(Heading, Bool)?>,
) {
  check_read_back(notes.map(chosen => {
    (heading, is_first) = chosen else return Step.paragraph
    :note(heading, if is_first { first } else { second })
  }))
}

test "a profile of any size reads back as its notes, for every heading and condition" {
  set_time_limit(120s)
  whos: List<Who> = [
    :each,
    :all,
    :together,
    :solo,
    :named(:one(:luna)),
    :named(:two(:luna, :gus)),
    :named(:two(:mia, :zed)),
  ]
  limits = [none] + Limit.all.map(limit => some(limit))
  heading = Heading { who: each(whos), limits: [each(limits), none], is_apart: each(false, true) }
  wording = Wording { deed: each([Deed.purr, :eat_food]) }
  for size in 1..=Pet.all.size {
    check_read_back(
      [:note(heading, wording), :paragraph, note(:one(:mia), wording)],
      Pet.all[..size],
    )
  }
}

test "every pair of sentences reads back as its notes" {
  set_time_limit(120s)
  parties: List<Party> = [
    :one(:luna),
    :one(:mia),
    :one(:gus),
    :one(:pip),
    :two(:luna, :mia),
    :two(:luna, :pip),
    :two(:gus, :pip),
  ]
  var steps = List<Step>()
  for party in parties {
    steps.push(note(party, Wording { deed: :purr }))
    for other in parties { steps.push(note(party, Wording { deed: :guard_bed(other) })) }
  }

  for first in steps {
    for second in steps { check_read_back([first, second]) }
  }
}

test "a sentence of two clauses reads back as its note, after one about any of its animals" {
  set_time_limit(120s)
  parties: List<Party> = [
    :one(:luna),
    :one(:pip),
    :one(:dot),
    :two(:luna, :mia),
    :three(:luna, :mia, :gus),
  ]
  pet = each([Pet.mia, :pip, :zed])
  deeds: List<Deed> = [:chase(:one(pet)), :follow(pet), :meet(pet)]
  wording = Wording { deed: each(deeds), sequel: :while_others(each(parties), :groom_self) }
  check_read_back([note(each(parties), Wording { deed: :purr }), note(each(parties), wording)])
}

test "any four notes about two animals, some with \"it\", read back as they were meant" {
  set_time_limit(120s)
  var steps: List<Step> = [:paragraph]
  for pet in [Pet.luna, :mia] {
    for deed in [Deed.purr, :enjoy_it] { steps.push(note(:one(pet), Wording { deed })) }
  }

  check_read_back([each(steps), each(steps), each(steps), each(steps)])
}

test "a chain reads back as its notes, whichever animals each link applies to" (
  links: List<(Limit?, Deed?)>,
  featured: Party,
) {
  steps = links.map(((limit, deed)) => {
    Step.note(Heading { who: :each, limits: [limit, none] }, Wording { deed: deed else :enjoy_it })
  })

  check_read_back(steps)
  check_read_back(steps, members(featured))
}

test "a set reads back as its notes, in or out of a chain" (
  links: List<(Limit?, Bool, Deed?)>,
  featured: Party,
) {
  steps = links.map(((limit, is_otherwise, deed)) => {
    Step.note(
      Heading { who: :each, limits: [limit, none], is_otherwise },
      Wording { deed: deed else :enjoy_it },
    )
  })

  check_read_back(steps)
  check_read_back(steps, members(featured))
}

test "a chain reads back as its notes, whatever comes before, after or in the middle of it" {
  set_time_limit(120s)
  var steps: List<Step> = [:paragraph]
  for who in [Who.each, :named(:one(:luna))] {
    for deed in [Deed.eat_food, :enjoy_it] { steps.push(:note(Heading { who }, Wording { deed })) }
  }

  check_read_back([each(steps), each(steps), each(steps), each(steps)], [:luna, :mia, :gus])
}

test "damaged notes are written or refused, without a panic" (position: u16, new_byte: u8?) {
  var input = concat([
    `each (if age != 3, apart): {They} {verb are} {a $age-year-old $species}. {{é}}`,
    "\n  ",
    `{Verb do} {they} see {them@sisters}{| each}? {$age@Mia}`,
  ])
  index = Int(position) % input.size
  if new_byte is some(byte) { input[index] = byte } else { input.truncate(index) }
  _ = profile("litter, Pip", [input.utf8_lossy()])
}
