// The conditions that limit a stock sentence to the animals that it's true of.
import unicode
import ./ages { Span }
import ./amounts { Amount }
import ./animals { Animal, Roster }
import ./letters
import ./source { Mistake, Place }

// A sign comes before any shorter one that it begins with.
pub table Sign | written: Str {
  at_most      | "<="
  below        | "<"
  at_least     | ">="
  above        | ">"
  unequal      | "!="
  equal        | "="
}

fn Sign.holds(self, left: i128, right: i128) -> Bool {
  match self {
    :at_most => left <= right
    :below => left < right
    :at_least => left >= right
    :above => left > right
    :unequal => left != right
    :equal => left == right
  }
}

// A number of years with no unit, as in "age = 2".
pub data Years { count: Int, digits: Text } where digits.parse_digits(10) == count

// The texts have been through `unicode.name_key`.
pub type Test =
  | yes
  | no
  | present
  | equals(Text)
  | differs(Text)
  | equals_years(Years)   // false of an age such as "adult"
  | differs_years(Years)  // true of such an age
  | age(Sign, Span)       // refuses such an age
  | amount(Sign, Amount)

pub data Condition { key: Text, test: Test }

// The options that can stand beside the conditions in a note's brackets.
pub type Flag = otherwise | optional | apart

fn has_sign(value: Str) -> Bool { value.bytes.any(byte => byte is '<' | '>' | '=') }

// Returns true if a value goes on into another option or another value.
fn goes_on(value: Str) -> Bool {
  ends_in_flag = value.cut_last(' ').1 is some(last) and Flag.from_name(last) is not none
  runs_on = value.cut('(').0.has(')') or value.contains(" if ") or ends_in_flag
  runs_on or [" or ", " nor ", "/or ", "|", ";"].any(link => value.contains(link))
}

fn without_alias(key: Str) -> Text {
  if key == "aged" { "age" } else { key }
}

// Returns true for a value such as "cat and not fussy", if some animal lists "fussy".
fn ends_in_condition(value: Str, roster: Roster) -> Bool {
  spaced = value.replace("&", " and ").words().list().join(" ")
  (front, some(name)) = spaced.cut_last(' ') else return false
  through_link = front.strip_suffix(" not") else front.trim_suffix(" has")
  unicode.split_suffix_where(through_link, letters.is_word_character).1 == "and"
    and roster.lists_detail(without_alias(name))
}

// Reads what follows an =. A slip in it would give a value that no animal has, and so make `!=`
// true of them all.
fn parse_value(key: Str, written: Str, roster: Roster, place: Place) -> Text {
  value = unicode.name_key(written)
  if value.is_empty() { fail place.mistake("there's nothing after the =") }

  has_second_sign = has_sign(value) or written[0] == '!'
  is_quoted = value.char_list()[0] is '"' | '\'' | '“' | '‘'
  lacks_comma = ends_in_condition(value, roster) and not roster.has_value(key, value)
  if has_second_sign or is_quoted or lacks_comma or goes_on(value) {
    fail place.mistake(
      "a condition compares with one unquoted value, and commas go between conditions, "
        + "as in (if species = cat, if age < 1)"
    )
  }

  value
}

fn parse_amount(written: Str) -> Amount? {
  value = unicode.name_key(written)
  if has_sign(value) or goes_on(value) { none } else { amounts.parse(value) }
}

fn text_test(sign: Sign, value: Str, place: Place) -> Test {
  require sign is :equal | :unequal

  if sign == :unequal { return :differs(value) }
  if value == "unknown" {
    fail place.mistake(
      "\"= unknown\" is never true, since a detail that isn't known meets no condition"
    )
  }

  :equals(value)
}

fn parse_detail_test(key: Str, sign: Sign, written: Str, roster: Roster, place: Place) -> Test {
  if sign is :equal | :unequal {
    return text_test(sign, parse_value(key, written, roster, place), place)
  }

  wanted = parse_amount(written)
    else fail place.mistake("expected one number such as 3 or 4.5 kg after the {sign.written}")
  :amount(sign, wanted)
}

fn parse_years(digits: Str) -> Years? { Years { count: try digits.parse_digits(10), digits } }

fn parse_age_test(sign: Sign, written: Str, roster: Roster, place: Place) -> Test {
  if parse_years(written.trim()) is some(years) {
    if sign == :equal { return :equals_years(years) }
    if sign == :unequal { return :differs_years(years) }
  }

  if ages.parse(written.trim()) is some(span) { return :age(sign, span) }

  // "Adult" is compared as text, but "8 wks" is a slip.
  if sign is :equal | :unequal {
    value = parse_value("age", written, roster, place)
    if not value[0].is_digit() { return text_test(sign, value, place) }
  }

  fail place.mistake("expected an age such as 3 or 6 months after the {sign.written}")
}

// Returns the first sign, between what comes before and after it.
fn cut_sign(written: Str) -> (Str, Sign, Str)? {
  (name, rest) = unicode.split_prefix_where(written, c => c is not '<' | '>' | '!' | '=')
  sign = try Sign.all.first_where(sign => rest.starts_with(sign.written))
  (name, sign, rest[sign.written.size..])
}

fn parse_key(name: Str, place: Place) -> Text {
  without_alias(animals.detail_key(name.trim(), place))
}

// Reads what follows "if", such as "not vaccinated" or "species = cat".
pub fn parse(written: Str, roster: Roster, place: Place) -> Condition {
  if cut_sign(written) is some((name, sign, value)) {
    key = parse_key(name, place)
    test = if key == "age" {
      parse_age_test(sign, value, roster, place)
    } else {
      parse_detail_test(key, sign, value, roster, place)
    }

    Condition { key, test }
  } else if written.strip_prefix("not ") is some(name) {
    Condition { key: parse_key(name, place), test: :no }
  } else if written.strip_prefix("has ") is some(name) {
    Condition { key: parse_key(name, place), test: :present }
  } else {
    Condition { key: parse_key(written, place), test: :yes }
  }
}

spec fn is_true(left: Int, sign: Sign, right: Int) -> Bool {
  (left < right and sign is :below | :at_most | :unequal)
    or (left == right and sign is :at_most | :equal | :at_least)
    or (left > right and sign is :above | :at_least | :unequal)
}

pub spec fn Condition.is_met_by(self, animal: Animal, roster: Roster) -> Bool {
  recorded = roster.detail(animal, @key) else return false
  value = unicode.name_key(recorded)
  match @test {
    :yes => value == "yes"
    :no => value == "no"
    :present => value != "no" and value != "none"
    :equals(wanted) => value == wanted
    :differs(unwanted) => value != unwanted
    :equals_years(years) => roster.age(animal) is some(age) and age.completed(:year) == years.count
    :differs_years(years) =>
      not (roster.age(animal) is some(age) and age.completed(:year) == years.count)
    :age(sign, span) =>
      roster.age(animal) is some(age) and is_true(age.completed(span.unit), sign, span.count)
    :amount(sign, wanted) =>
      amounts.parse(recorded)?.compare(wanted) is some(order) and is_true(order, sign, 0)
  }
}

// Returns true if the condition asks for a yes or a no, or for a number, and the animal's detail is
// something else.
pub spec fn Condition.is_unanswered_by(self, animal: Animal, roster: Roster) -> Bool {
  recorded = roster.detail(animal, @key) else return false
  match @test {
    :yes | :no => unicode.name_key(recorded) != "yes" and unicode.name_key(recorded) != "no"
    :age(_, _) => roster.age(animal) is none
    :amount(_, wanted) =>
      not (amounts.parse(recorded) is some(amount) and amount.words == wanted.words)
    :present | :equals(_) | :differs(_) | :equals_years(_) | :differs_years(_) => false
  }
}

// What isn't known meets no condition, not even a negative one.
pub fn Condition.holds(self, animal: Animal, roster: Roster, place: Place) -> Bool {
  claim if roster.detail(animal, @key) is none { succeeds and not result }
  claim if succeeds { result == @is_met_by(animal, roster) }
  claim fails == @is_unanswered_by(animal, roster)
  claim if fails Mistake(mistake) { mistake.place == place }

  written = roster.detail(animal, @key) else return false
  match @test {
    :yes | :no => match unicode.name_key(written) {
      "yes" => @test is :yes
      "no" => @test is :no
      else => fail place.mistake(
        "{animal.name}'s \"{@key}\" has to be yes, no or unknown, not \"{written}\""
      )
    }
    :present => unicode.name_key(written) is not "no" | "none"
    :equals(wanted) => unicode.name_key(written) == wanted
    :differs(unwanted) => unicode.name_key(written) != unwanted
    :equals_years(years) => roster.whole_years(animal) == years.count
    :differs_years(years) => roster.whole_years(animal) != years.count
    :age(sign, span) => {
      age = roster.age(animal) else fail place.mistake(ages.misfit(animal.name, written))
      sign.holds(age.completed(span.unit), span.count)
    }
    :amount(sign, wanted) => {
      order = amounts.parse(written)?.compare(wanted) else {
        unit: Text = if wanted.words.is_empty() { "alone" } else { "in {wanted.words}" }
        fail place.mistake(
          "{animal.name}'s \"{@key}\" has to be a number {unit}, not \"{written}\""
        )
      }

      sign.holds(order, 0)
    }
  }
}

// A misspelled detail would drop its note without a word, and a misspelled value after != would
// have it said of everyone. These are only warnings, because a file of stock sentences may well ask
// about more than these animals' file records.
pub fn Condition.warning(self, roster: Roster) -> Text? {
  if not roster.lists_detail(@key) { return "no animal has \"{@key}\", so this note is left out" }

  unmatched = match @test {
    :differs(value) if value != "unknown" and not roster.has_value(@key, value) => value
    :differs_years(years) if not roster.has_value(@key, "{years.count}") => years.digits
    else => return none
  }

  if not roster.knows_detail(@key) { return none }

  "no animal's \"{@key}\" is \"{unmatched}\", so every known value meets this !="
}

// Stock sentences come in pairs, such as "has had her shots" and "still needs her shots". No animal
// gets both of a pair, and one whose detail is known gets one of `=` and `!=`.
pub proof fn opposites_never_both_hold(
  key: Text,
  value: Text,
  years: Years,
  animal: Animal,
  roster: Roster,
) {
  require roster.animals.has(animal)

  spec is_yes = Condition { key, test: :yes }.is_met_by(animal, roster)
  spec is_no = Condition { key, test: :no }.is_met_by(animal, roster)
  spec is_present = Condition { key, test: :present }.is_met_by(animal, roster)
  spec is_equal = Condition { key, test: :equals(value) }.is_met_by(animal, roster)
  spec is_different = Condition { key, test: :differs(value) }.is_met_by(animal, roster)
  spec has_years = Condition { key, test: :equals_years(years) }.is_met_by(animal, roster)
  spec lacks_years = Condition { key, test: :differs_years(years) }.is_met_by(animal, roster)

  claim not (is_no and (is_yes or is_present))
  claim not (is_equal and is_different)
  claim (is_equal or is_different) == (roster.detail(animal, key) is not none)
  claim not (has_years and lacks_years)
  claim (has_years or lacks_years) == (roster.detail(animal, key) is not none)
}

// No condition disagrees with the number that `$aged` prints, or with the years that `$age` does.
pub proof fn agrees_with_printed_age(
  sign: Sign,
  span: Span,
  years: Years,
  animal: Animal,
  roster: Roster,
) {
  require roster.animals.has(animal) and roster.detail(animal, "age") is not none

  spec compared = Condition { key: "age", test: :age(sign, span) }
  spec equal = Condition { key: "age", test: :equals_years(years) }
  spec unequal = Condition { key: "age", test: :differs_years(years) }

  claim if roster.age(animal) is some(age) {
    not compared.is_unanswered_by(animal, roster)
      and compared.is_met_by(animal, roster) == is_true(age.completed(span.unit), sign, span.count)
  }

  claim if roster.age(animal) is some(age) and years.digits.parse_digits(10) is some(count) {
    equal.is_met_by(animal, roster) == (age.completed(:year) == count)
      and unequal.is_met_by(animal, roster) == (age.completed(:year) != count)
  }
}
