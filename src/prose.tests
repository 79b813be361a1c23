// Writes profiles from generated notes, and reads them back as a visitor would, knowing only the
// animals' names and pronouns. The reader shares no code with the program.
import ./shelter { profile }

table Pet | written: Str | goes_by: Str {
  luna    | "Luna"       | "she"
  mia     | "Mia"        | "she"
  gus     | "Gus"        | "he"
  pip     | "Pip"        | "they"
}

type Party = one(Pet) | two(Pet, Pet)
type Deed = purr | enjoy_it | chase(Party) | guard_bed(Party)
type Step = note(Party, Deed) | paragraph

// One animal does `verb`, to `others` if there are any.
data Fact { pet: Pet, verb: Text, others: List<Pet> }

fn members(party: Party) -> List<Pet> {
  match party {
    :one(only) => [only]
    :two(a, b) => Pet.all.filter(pet => pet == a or pet == b)
  }
}

fn listed(party: Party) -> Text { members(party).map(pet => pet.written).join(", ") }

fn line(step: Step) -> Text {
  :note(party, deed) = step else return ""
  wording = match deed {
    :purr => `{verb purr}`
    :enjoy_it => `{verb enjoy} it`
    :chase(other) => "\{verb chase} \{them@{listed(other)}}"
    :guard_bed(other) => "\{verb guard} \{their@{listed(other)}} bed"
  }

  "{listed(party)}: \{They} {wording}."
}

fn facts_in(step: Step) -> List<Fact> {
  :note(party, deed) = step else return []
  members(party).map(pet => match deed {
    :purr => Fact { pet, verb: "purr", others: [] }
    :enjoy_it => Fact { pet, verb: "enjoy", others: [] }
    :chase(other) => Fact { pet, verb: "chase", others: members(other) }
    :guard_bed(other) => Fact { pet, verb: "guard", others: members(other) }
  })
}

table subject_form(word: Str) -> Str? {
  "She" or "her"              => "she"
  "He" or "him" or "his"      => "he"
  "They" or "them" or "their" => "they"
  else                        => none
}

// Returns everyone whom `pronoun` could mean, after these mentions.
fn readings(pronoun: Str, mentioned: [List<Pet>]) -> List<List<Pet>> {
  everyone = Pet.all.filter(pet => mentioned.any(group => group.has(pet)))
  var found = List<List<Pet>>()
  if pronoun != "they" {
    for pet in everyone {
      if pet.goes_by == pronoun { found.push([pet]) }
    }

    return found
  }

  for group in mentioned {
    if group.size > 1 or group[0].goes_by == "they" { found.push_unique(group) }
  }

  if everyone.size > 1 { found.push_unique(everyone) }
  found
}

// Returns true if `pronoun` fits `party`, who came up a sentence ago, as well as it fits `nearer`.
// A group that overlaps the nearer one is taken for the same animals still being talked about.
fn lingers(pronoun: Str, party: [Pet], nearer: [Pet]) -> Bool {
  if party is [pet] { return pet.goes_by == pronoun }

  pronoun == "they" and (nearer.size == 1 or not party.any(pet => nearer.has(pet)))
}

type Reader { previous: List<List<Pet>> = [], current: List<List<Pet>> = [] }

// Returns who a list of names or a pronoun means, and fails the test if that takes a guess.
fn Reader.resolve(edit self, words: [Str]) -> List<Pet> {
  meant = if subject_form(words[0]) is some(pronoun) {
    nearby = readings(pronoun, @current)
    possible = if nearby.is_empty() { readings(pronoun, @previous + @current) } else { nearby }
    expect possible.size == 1
    expect @previous.all(party => party == possible[0] or not lingers(pronoun, party, possible[0]))
    possible[0]
  } else {
    Pet.all.filter(pet => words.any(word => word.starts_with(pet.written)))
  }

  @current.push(meant)
  meant
}

fn Reader.read_sentence(edit self, sentence: Str) -> List<Fact> {
  @previous = replace(edit @current, [])
  words = sentence.trim_suffix(" bed").trim_suffix(" it").words().list()
  at = words.find_where(word => word.trim_suffix("s") is "purr" | "enjoy" | "chase" | "guard")
    else panic("every sentence has a verb")
  expect words[at].ends_with("s") == (at == 1 and words[0] != "They")

  subjects = @resolve(words[..at])
  others = if at + 1 < words.size { @resolve(words[at + 1..]) } else { [] }
  subjects.map(pet => Fact { pet, verb: words[at].trim_suffix("s"), others })
}

// "It" is whatever the sentence before told of, so this returns each sentence with "it" together
// with that one. A sentence is a list of facts, and an empty one stands for a paragraph break.
fn meanings_of_it(told: [List<Fact>]) -> List<List<Fact>> {
  var found = List<List<Fact>>(), before = List<Fact>()
  for facts in told {
    if facts.any(fact => fact.verb == "enjoy") { found.push(before + facts) }
    before = facts
  }

  found
}

fn check_read_back(steps: [Step]) {
  written = steps.map(line)
  printed = profile("litter, Pip", written.map(text => text[..]))
  var understood = List<List<Fact>>()
  for paragraph in printed.lines() {
    var reader = Reader {}
    for sentence in paragraph.split('.') {
      understood.push(if sentence.is_blank() { [] } else { reader.read_sentence(sentence) })
    }
  }

  expect Set.of(understood.flat_map(facts => facts)) == Set.of(steps.flat_map(facts_in))
  expect meanings_of_it(understood) == meanings_of_it(steps.map(facts_in))
}

test "a reader learns just what the notes say, with no guessing" (steps: List<Step>) {
  check_read_back(steps)
}

test "the same holds for every pair of sentences" {
  set_time_limit(120s)
  parties: List<Party> = [
    :one(:luna),
    :one(:mia),
    :one(:gus),
    :one(:pip),
    :two(:luna, :mia),
    :two(:luna, :pip),
    :two(:gus, :pip),
  ]
  var steps = List<Step>()
  for party in parties {
    steps.push(:note(party, :purr))
    for other in parties { steps.push(:note(party, :guard_bed(other))) }
  }

  for first in steps {
    for second in steps { check_read_back([first, second]) }
  }
}

test "the same holds for any four notes about two animals, some with \"it\"" {
  set_time_limit(120s)
  var steps: List<Step> = [:paragraph]
  for pet in [Pet.luna, :mia] {
    for deed in [Deed.purr, :enjoy_it] { steps.push(:note(:one(pet), deed)) }
  }

  check_read_back([each(steps), each(steps), each(steps), each(steps)])
}

test "damaged notes are written or refused, without a panic" (position: u16, new_byte: u8?) {
  var input = concat([
    `each (if age != 3, apart): {They} {verb are} {a $age-year-old $species}. {{é}}`,
    "\n  ",
    `{Verb do} {they} see {them@sisters}{| each}? {$age@Mia}`,
  ])
  index = Int(position) % input.size
  if new_byte is some(byte) { input[index] = byte } else { input.truncate(index) }
  _ = profile("litter, Pip", [input.utf8_lossy()])
}
