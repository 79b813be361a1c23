// The animals file, which says who the animals are, what's known of them and what groups they form.
import time { Date }
import unicode
import ./ages { Age }
import ./letters
import ./source { Line, Place }

pub table Pronoun | subject: Str | object: Str | determiner: Str | possessive: Str
    | reflexive: Str {
  she  | "she"  | "her"  | "her"   | "hers"    | "herself"
  he   | "he"   | "him"  | "his"   | "his"     | "himself"
  it   | "it"   | "it"   | "its"   | "its own" | "itself"
  they | "they" | "them" | "their" | "theirs"  | "themselves"
}

// `position` is the animal's place in the file, which is also the order that names are listed in.
pub data Animal { position: Size, name: Text, pronoun: Pronoun }

pub type Roster {
  day: Date,  // that ages are counted on
  pub readonly animals: List<Animal> = [],
  details: List<Map<Text, Text>> = [],       // by position
  by_name: Map<Text, List<Animal>> = Map(),  // both animals and groups, by `unicode.name_key`
  values: Map<Text, Set<Text>> = Map(),      // every animal's value for each detail, likewise
}
  // An animal's position leads to details of its own.
  claim @details.size == @animals.size
  claim every at, animal in @animals { animal.position == at }

// One `[Name]` line and the details below it.
type Section {
  place: Place,
  name: Text,
  details: Map<Text, Text> = Map(),
  places: Map<Text, Place> = Map(),
}

// Returns the line of a detail, or of the name if the detail is missing.
fn Section.place_of(self, key: Str) -> Place { @places.get(key) else @place }

// Notes use these words and characters to say who they're about.
const reserved_names: List<Text> = ["each", "all", "together", "solo"]
const reserved_characters = ascii_set(",:()[]\{}@|#")

// If `text` begins with a detail's name, returns the key that it's filed under, and what follows.
pub fn split_detail_key(text: Str) -> (Text, Str)? {
  (name, rest) = unicode.split_prefix_where(text, c => letters.is_word_character(c) or c == '_')
  if unicode.is_letter(try name.char_list().first()) {
    (unicode.name_key(name), rest)
  } else {
    none
  }
}

pub fn detail_key(written: Str, place: Place) -> Text {
  some((key, "")) = split_detail_key(written) else fail place.mistake(
    "a detail's name is one word, such as good_with_dogs, not \"{written}\""
  )
  key
}

fn check_name(name: Str, place: Place) {
  if not letters.has_word(name) { fail place.mistake("a name needs a letter or a digit") }

  if name.bytes.any(byte => reserved_characters.has(byte)) {
    fail place.mistake("a name can't have any of , : ( ) [ ] \{ } @ | # in it")
  }

  if reserved_names.has(unicode.name_key(name)) {
    fail place.mistake("\"{name}\" has a meaning in notes, so it can't be a name")
  }
}

fn sections(lines: [Line]) -> List<Section> {
  var found = List<Section>()
  for line in lines {
    if line.text.is_empty() { continue }
    if line.text.strip_prefix("[")?.strip_suffix("]") is some(name) {
      found.push(Section { place: line.place, name: name.trim() })
      continue
    }

    (written_key, some(value)) = line.text.cut(':')
      else fail line.place.mistake("expected [Name], or a detail such as \"age: 2 years\"")
    if found.is_empty() {
      fail line.place.mistake("a detail has to come after its animal's [Name]")
    }

    edit section = found[found.size - 1]
    key = detail_key(written_key.trim(), line.place)
    if section.details.has(key) {
      fail line.place.mistake("{section.name} already has \"{key}\"")
    }

    section.details[key] = value.trim()
    section.places[key] = line.place
  }

  found
}

// A detail isn't known if it's left blank, as on a form, or if it says "unknown".
fn is_known(value: Str) -> Bool {
  not value.is_empty() and unicode.name_key(value) != "unknown"
}

fn Section.check_age(self, day: Date) {
  if @details.has("aged") {
    fail @place_of("aged").mistake("\"aged\" is worked out for you, so give \"born\" or \"age\"")
  }

  written = @details.get("born") else return
  if not is_known(written) { return }

  place = @place_of("born")
  born = Date.parse(written)
    else fail place.mistake("\"born\" has to be a real date such as 2026-11-12, not \"{written}\"")
  if born > day {
    fail place.mistake("{@name}'s \"born\" is after {day}, when ages are counted")
  }

  if @details.get("age") is some(age) and is_known(age) {
    fail place.mistake("{@name} has both \"born\" and \"age\", so leave out the age")
  }
}

// A "born" line lists "age" too, and an age counts as its whole years as well as its text.
fn Roster.index_values(edit self, animal: Animal, details: Map<Text, Text>) {
  for key, value in details {
    @values.get_or_insert(key, Set()).add(unicode.name_key(value))
  }

  if details.has("age") or details.has("born") {
    years = @whole_years(animal)
    edit listed = @values.get_or_insert("age", Set())
    if years is some(count) { listed.add("{count}") }
  }
}

fn Roster.add_animal(edit self, section: Section) {
  check_name(section.name, section.place)
  key = unicode.name_key(section.name)
  if @by_name.has(key) {
    fail section.place.mistake("two animals are called {section.name}")
  }

  pronoun = Pronoun.from_name((section.details.get("pronoun") else "").lower_ascii())
    else fail section.place_of("pronoun")
      .mistake("{section.name} needs \"pronoun:\" with she, he, they or it")
  section.check_age(@day)
  animal = Animal { position: @animals.size, name: section.name, pronoun }
  @animals.push(animal)
  @details.push(section.details)
  @by_name[key] = [animal]
  @index_values(animal, section.details)
}

pub fn parse(file: Str, contents: Str, day: Date) -> Roster {
  all_sections = sections(source.lines(file, contents))
  if all_sections.is_empty() {
    fail Place { file, line: 1 }.mistake("there are no animals here")
  }

  var roster = Roster { day }
  for section in all_sections { roster.add_animal(section) }

  animal_names = Set.of(roster.by_name.keys())
  for position, section in all_sections {
    groups = roster.detail(roster.animals[position], "groups") else continue
    place = section.place_of("groups")
    for group in source.comma_list(groups) {
      check_name(group, place)
      key = unicode.name_key(group)
      if animal_names.has(key) { fail place.mistake("{group} is an animal, not a group") }

      roster.by_name.get_or_insert(key, []).push(roster.animals[position])
    }
  }

  roster
}

fn Roster.written(self, animal: Animal, key: Str) -> Str? {
  value = try @details[animal.position].get(key)
  if is_known(value) { value } else { none }
}

// Returns none if the age isn't known, or is typed as something else, such as "adult".
pub fn Roster.age(self, animal: Animal) -> Age? {
  claim if @written(animal, "age") is some(typed) {
    result == ages.parse(typed).map(span => ages.reached(span, @day))
  } else if @written(animal, "born") is some(date) and Date.parse(date) is some(born) {
    result == ages.since(born, @day)
  } else {
    result is none
  }

  if @written(animal, "age") is some(typed) { return ages.reached(try ages.parse(typed), @day) }

  ages.since(try Date.parse(try @written(animal, "born")), @day)
}

pub fn Roster.whole_years(self, animal: Animal) -> i128? { @age(animal)?.completed(:year) }

// Returns none for a detail that isn't known. With a birth date, "age" is the whole years.
pub fn Roster.detail(self, animal: Animal, key: Str) -> Text? {
  // Other modules have no other way to a detail, so none of them can print one that isn't known.
  claim if result is some(known) {
    not known.is_empty() and unicode.name_key(known) != "unknown"
  }

  // Any other value is given as it was written.
  claim if @details[animal.position].get(key) is some(written) {
    result == written or written.is_empty() or unicode.name_key(written) == "unknown"
  }

  // The only one that isn't written is the whole years since a birth.
  claim if @written(animal, key) is none and result is some(years) {
    key == "age" and @age(animal) is some(age) and years == "{age.completed(:year)}"
  }

  value: Text = if key == "age" and @written(animal, key) is none {
    "{(try @age(animal)).completed(:year)}"
  } else {
    try @details[animal.position].get(key)
  }

  if is_known(value) { value } else { none }
}

// Returns true if any animal has a line for this detail, even a blank one.
pub fn Roster.lists_detail(self, key: Str) -> Bool { @values.has(key) }

// Returns true if this detail is known of any animal.
pub fn Roster.knows_detail(self, key: Str) -> Bool {
  @values.get(key) is some(listed) and listed.any(value => is_known(value))
}

// Returns true if any animal has `value` for this detail, by `unicode.name_key`.
pub fn Roster.has_value(self, key: Str, value: Str) -> Bool {
  @values.get(key) is some(listed) and listed.has(value)
}

// Returns each of the animals once, in the file's order, so that equal groups are equal lists.
pub fn in_order(animals: [Animal]) -> List<Animal> {
  claim every animal in result { animals.has(animal) }
  claim every animal in animals { result.has(animal) }
  claim every at in 1..result.size {
    result[at - 1].position <= result[at].position and result[at - 1] != result[at]
  }

  var ordered = animals.sorted_by(animal => animal.position)
  ordered.dedup()
  ordered
}

pub data UnknownName { name: Text }

pub fn UnknownName.message(self) -> Text { "no animal or group is called \"{@name}\"" }

// Returns the animals in a list of animals' and groups' names, such as "Luna, kittens".
pub fn Roster.find(self, names: Str) -> List<Animal> {
  var found = List<Animal>()
  for name in source.comma_list(names) {
    found.extend(@by_name.get(unicode.name_key(name)) else fail UnknownName { name })
  }

  in_order(found)
}

// Like `find`, for names that were written in a file.
pub fn Roster.find_at(self, names: Str, place: Place) -> List<Animal> {
  @find(names) catch unknown { fail place.mistake(unknown.message()) }
}
