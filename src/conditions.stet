// The conditions that limit a stock sentence to the animals that it's true of.
import unicode
import ./animals { Animal, Roster }
import ./source { Place }

// The values have been through `unicode.name_key`.
pub type Test = yes | no | present | equals(Text) | differs(Text)

pub data Condition { key: Text, test: Test }

// Reads what follows "if", such as "not vaccinated" or "species = cat".
pub fn parse(written: Str, place: Place) -> Condition {
  (key, test): (Str, Test) = if written.cut_text("!=") is (name, some(value)) {
    (name, :differs(unicode.name_key(value)))
  } else if written.cut('=') is (name, some(value)) {
    (name, :equals(unicode.name_key(value)))
  } else if written.strip_prefix("not ") is some(name) {
    (name, :no)
  } else if written.strip_prefix("has ") is some(name) {
    (name, :present)
  } else {
    (written, :yes)
  }

  if test is :equals("") | :differs("") { fail place.mistake("there's nothing after the =") }

  Condition { key: animals.detail_key(key.trim(), place), test }
}

// What isn't known meets no condition, not even a negative one.
pub fn Condition.holds(self, animal: Animal, roster: Roster, place: Place) -> Bool {
  claim if roster.detail(animal, @key) is none { succeeds and not result }
  claim if succeeds and roster.detail(animal, @key) is some(recorded) {
    if @test == :yes { result == (unicode.name_key(recorded) == "yes") }
  }

  claim if succeeds and roster.detail(animal, @key) is some(recorded) {
    if @test == :no { result == (unicode.name_key(recorded) == "no") }
  }

  written = roster.detail(animal, @key) else return false
  value = unicode.name_key(written)
  if @test is :yes | :no and value is not "yes" | "no" {
    fail place.mistake("{animal.name}'s \"{@key}\" has to be yes, no or unknown, not \"{written}\"")
  }

  match @test {
    :yes => value == "yes"
    :no => value == "no"
    :present => value is not "no" | "none"
    :equals(wanted) => value == wanted
    :differs(unwanted) => value != unwanted
  }
}
