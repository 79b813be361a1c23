// The conditions that limit a stock sentence to the animals that it's true of.
import unicode
import ./animals { Animal, Roster }
import ./source { Mistake, Place }

// The values have been through `unicode.name_key`.
pub type Test = yes | no | present | equals(Text) | differs(Text)

pub data Condition { key: Text, test: Test }

// Reads what follows an =. A slip in it would give a value that no animal has, and so make `!=`
// true of them all.
fn parse_value(written: Str, place: Place) -> Text {
  value = unicode.name_key(written)
  if value.is_empty() { fail place.mistake("there's nothing after the =") }

  has_second_sign = value.has('=') or written[0] is '!' | '<' | '>'
  is_quoted = value.char_list()[0] is '"' | '\'' | '“' | '‘'
  runs_on = value.cut('(').0.has(')') or value.contains(" if ") or value.ends_with(" apart")
  is_choice = [" or ", " nor ", "/or ", "|", ";"].any(link => value.contains(link))
  if has_second_sign or is_quoted or runs_on or is_choice {
    fail place.mistake(
      "a condition compares by = or != with one unquoted value, as in (if age != 3, if shy)"
    )
  }

  value
}

// Reads what follows "if", such as "not vaccinated" or "species = cat".
pub fn parse(written: Str, place: Place) -> Condition {
  (key, test): (Str, Test) = if written.cut_text("!=") is (name, some(value)) {
    (name, :differs(parse_value(value, place)))
  } else if written.cut('=') is (name, some(value)) {
    (name, :equals(parse_value(value, place)))
  } else if written.strip_prefix("not ") is some(name) {
    (name, :no)
  } else if written.strip_prefix("has ") is some(name) {
    (name, :present)
  } else {
    (written, :yes)
  }

  if test == :equals("unknown") {
    fail place.mistake(
      "\"= unknown\" is never true, since a detail that isn't known meets no condition"
    )
  }

  Condition { key: animals.detail_key(key.trim(), place), test }
}

pub spec fn Condition.is_met_by(self, animal: Animal, roster: Roster) -> Bool {
  recorded = roster.detail(animal, @key) else return false
  value = unicode.name_key(recorded)
  match @test {
    :yes => value == "yes"
    :no => value == "no"
    :present => value != "no" and value != "none"
    :equals(wanted) => value == wanted
    :differs(unwanted) => value != unwanted
  }
}

// Returns true if the condition asks for a yes or a no, and the animal's detail is something else.
pub spec fn Condition.is_unanswered_by(self, animal: Animal, roster: Roster) -> Bool {
  recorded = roster.detail(animal, @key) else return false
  @test is :yes | :no and unicode.name_key(recorded) != "yes" and unicode.name_key(recorded) != "no"
}

// What isn't known meets no condition, not even a negative one.
pub fn Condition.holds(self, animal: Animal, roster: Roster, place: Place) -> Bool {
  claim if roster.detail(animal, @key) is none { succeeds and not result }
  claim if succeeds and roster.detail(animal, @key) is some(recorded) {
    if @test == :yes { result == (unicode.name_key(recorded) == "yes") }
  }

  claim if succeeds and roster.detail(animal, @key) is some(recorded) {
    if @test == :no { result == (unicode.name_key(recorded) == "no") }
  }

  claim if succeeds { result == @is_met_by(animal, roster) }
  claim fails == @is_unanswered_by(animal, roster)
  claim if fails Mistake(mistake) { mistake.place == place }

  written = roster.detail(animal, @key) else return false
  value = unicode.name_key(written)
  if @test is :yes | :no and value is not "yes" | "no" {
    fail place.mistake("{animal.name}'s \"{@key}\" has to be yes, no or unknown, not \"{written}\"")
  }

  match @test {
    :yes => value == "yes"
    :no => value == "no"
    :present => value is not "no" | "none"
    :equals(wanted) => value == wanted
    :differs(unwanted) => value != unwanted
  }
}

// Stock sentences come in pairs, such as "has had her shots" and "still needs her shots". No animal
// gets both of a pair, and one whose detail is known gets one of `=` and `!=`.
pub proof fn opposites_never_both_hold(key: Text, value: Text, animal: Animal, roster: Roster) {
  require roster.animals.has(animal)

  spec is_yes = Condition { key, test: :yes }.is_met_by(animal, roster)
  spec is_no = Condition { key, test: :no }.is_met_by(animal, roster)
  spec is_present = Condition { key, test: :present }.is_met_by(animal, roster)
  spec is_equal = Condition { key, test: :equals(value) }.is_met_by(animal, roster)
  spec is_different = Condition { key, test: :differs(value) }.is_met_by(animal, roster)

  claim not (is_no and (is_yes or is_present))
  claim not (is_equal and is_different)
  claim (is_equal or is_different) == (roster.detail(animal, key) is not none)
}
