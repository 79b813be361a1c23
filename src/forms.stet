// The forms of English words: a table of the irregular ones, and rules for the rest.
import unicode
import ./animals { Animal }
import ./letters
import ./source { Line }

// A word's form for one animal, and for several.
pub data Pair { one: Text, several: Text }

pub fn Pair.choose(self, is_plural: Bool) -> Text {
  if is_plural { @several } else { @one }
}

data Gendered { she: Text, he: Text }

// The keys come from `key`.
pub type Forms {
  verbs: Map<Text, Pair> = Map(),
  plurals: Map<Text, Text> = Map(),
  gendered: Map<Text, Gendered> = Map(),
  articles: Map<Text, Text> = Map(),
}

const built_in_rows: [u8] = embed "forms.txt"

// Word processors curl apostrophes.
fn key(word: Str) -> Text { unicode.name_key(word).replace("’", "'") }

// Returns the kind of row that's on a line, and the word that it's for.
spec fn heading(line: Line) -> (Text, Text)? {
  match line.text.words().list() {
    ["verb", _, word] => ("verb", key(word))
    ["noun", word, _] => ("noun", key(word))
    ["gendered", word, _, _] => ("gendered", key(word))
    ["a" | "an", word] => ("article", key(word))
    else => none
  }
}

spec fn Forms.has_row(self, line: Line) -> Bool {
  match line.text.words().list() {
    [] => true
    ["verb", one, several] =>
      @verbs.get(key(several)) is some(pair) and pair.one == one and pair.several == several
    ["noun", one, several] => @plurals.get(key(one)) == several
    ["gendered", anyone, she, he] =>
      @gendered.get(key(anyone)) is some(pair) and pair.she == she and pair.he == he
    [article, word] if article is "a" | "an" => @articles.get(key(word)) == article
    else => false
  }
}

// Returns true if each of the first `count` lines is in the table, or replaced by a later one.
spec fn Forms.has_rows(self, lines: [Line], count: Int) -> Bool {
  count <= lines.size and every at in 0..count {
    @has_row(lines[at])
      or any later in at + 1..count { heading(lines[later]) == heading(lines[at]) }
  }
}

fn Forms.add_row(edit self, line: Line) {
  claim if succeeds { @has_row(line) }
  claim if heading(line) is not none { succeeds }
  claim every other: Line {
    if (old self).has_row(other) and heading(other) != heading(line) { @has_row(other) }
  }

  match line.text.words().list() {
    [] => {}
    ["verb", one, several] => @verbs[key(several)] = Pair { one, several }
    ["noun", one, several] => @plurals[key(one)] = several
    ["gendered", anyone, she, he] => @gendered[key(anyone)] = Gendered { she, he }
    [article, word] if article is "a" | "an" => @articles[key(word)] = article
    else => fail line.place.mistake(
      `expected a row such as "verb has have", "noun mouse mice", "gendered kid girl boy" or "an hour"`
    )
  }
}

// A row replaces any earlier one for the same word.
pub fn Forms.add_rows(edit self, file: Str, contents: Str) {
  claim if succeeds {
    source.lines(file, contents) returns rows and @has_rows(rows, rows.size)
  }

  // Rows for other words, such as those of an earlier file, stay.
  claim if succeeds and source.lines(file, contents) returns rows {
    every other: Line {
      if (old self).has_row(other) {
        @has_row(other) or any row in rows { heading(row) == heading(other) }
      }
    }
  }

  lines = source.lines(file, contents)
  for at, line in lines {
    invariant @has_rows(lines, at)
    invariant every other: Line {
      if (old self).has_row(other) {
        @has_row(other) or any row in lines { heading(row) == heading(other) }
      }
    }

    @add_row(line)
  }
}

pub fn built_in() -> Forms {
  var forms = Forms {}
  forms.add_rows("forms.txt", built_in_rows.utf8() else panic("forms.txt isn't UTF-8"))
  forms
}

fn is_vowel(byte: u8) -> Bool { byte.lower_ascii() is 'a' | 'e' | 'i' | 'o' | 'u' }

fn ends_in_consonant_and(word: Str, last: Str) -> Bool {
  word.strip_suffix(last)?.bytes.last() is some(before) and not is_vowel(before)
}

// The regular ending, which plural nouns and singular verbs share.
fn with_s(word: Str) -> Text {
  if ends_in_consonant_and(word, "y") { return "{word.trim_suffix("y")}ies" }

  is_hissed = ["s", "x", "z", "ch", "sh"].any(ending => word.ends_with(ending))
  if is_hissed { "{word}es" } else { "{word}s" }
}

// Like `with_s`, for a noun that may be in capitals. One with no vowel is an abbreviation, as "DSH"
// is.
fn regular_plural(noun: Str) -> Text {
  lower = noun.lower_ascii()
  is_in_capitals = noun == noun.upper_ascii() and lower.bytes.any(c => is_vowel(c) or c == 'y')
  if is_in_capitals and with_s(lower) != "{lower}s" { return with_s(lower).upper_ascii() }

  with_s(noun)
}

// Takes a verb as it follows "they". Returns none for what seems to be some other form, such as
// "loves", rather than make "loveses" of it.
pub fn Forms.verb(self, written: Str) -> Pair? {
  claim if @verbs.get(key(written)) is some(row) { result == row }

  word = key(written)
  if @verbs.get(word) is some(listed) { return listed }

  is_one_word = not word.is_empty() and word.char_list().all(c => unicode.is_letter(c) or c == '-')
  is_singular = word.ends_with("s") and not word.ends_with("ss")
  if not is_one_word or is_singular or word is "be" | "am" { return none }

  is_past = word.ends_with("ed") and not word.ends_with("eed")
  one = if is_past {
    word
  } else if ends_in_consonant_and(word, "o") {
    "{word}es"
  } else {
    with_s(word)
  }

  Pair { one, several: word }
}

// Returns a word from the table, with a capital if the one that it replaces had one.
fn in_place_of(written: Str, listed: Str) -> Text {
  claim result == listed or result == letters.capitalized(listed)

  if letters.starts_with_capital(written) { letters.capitalized(listed) } else { listed }
}

fn is_punctuation(c: Char) -> Bool {
  c is '"' | '\'' | '“' | '”' | '‘' | '’' | '(' | ')' | '*' | '_' | '.' | ',' | ';' | ':' | '!'
    | '?'
}

// Returns the punctuation before a word, the word, and the punctuation after it.
fn split_punctuation(written: Str) -> (Str, Str, Str) {
  (front, after) = unicode.split_suffix_where(written, is_punctuation)
  (before, word) = unicode.split_prefix_where(front, is_punctuation)
  (before, word, after)
}

// Returns the part of a word that changes, between what comes before and after it. That's all of it
// if it has a row, as "sister-in-law" may, and otherwise what follows its last hyphen.
fn split_word<Row>(written: Str, rows: Map<Text, Row>) -> (Str, Str, Str) {
  if rows.has(key(written)) { return ("", written, "") }

  (before, word, after) = split_punctuation(written)
  if rows.has(key(word)) { return (before, word, after) }

  (front, last) = unicode.split_suffix_where(word, c => c != '-')
  (written[..before.size + front.size], last, after)
}

fn Forms.with_gender(self, word: Str, group: [Animal]) -> Text {
  claim if @gendered.get(key(word)) is some(row) and group.size > 0 {
    if every animal in group { animal.pronoun == :she } {
      result == in_place_of(word, row.she)
    } else if every animal in group { animal.pronoun == :he } {
      result == in_place_of(word, row.he)
    } else {
      result == word
    }
  }

  (prefix, last, suffix) = split_word(word, @gendered)
  listed = @gendered.get(key(last)) else return word
  if group.all(animal => animal.pronoun == :she) {
    return prefix + in_place_of(last, listed.she) + suffix
  }

  if group.all(animal => animal.pronoun == :he) {
    return prefix + in_place_of(last, listed.he) + suffix
  }

  word
}

fn Forms.plural(self, word: Str) -> Text {
  claim if @plurals.get(key(word)) is some(row) { result == in_place_of(word, row) }

  (prefix, last, suffix) = split_word(word, @plurals)
  form = if @plurals.get(key(last)) is some(listed) {
    in_place_of(last, listed)
  } else if word.is_empty() {
    ""  // A phrase such as "- with toys" has no main noun.
  } else {
    regular_plural(last)
  }

  prefix + form + suffix
}

// Returns a phrase as far as its main noun: the word before the first "of" or "with", if it has
// one.
fn through_main_noun(phrase: Str) -> Str {
  lower = phrase.lower_ascii()
  at = [" of ", " with "].filter_map(word => lower.find_bytes(word)).min() else return phrase
  unicode.split_suffix_where(phrase[..at], c => c is ' ' | ',' | '-' | '–' | '—').0
}

// Returns the words before a phrase's main noun, that noun, and the words after it.
fn split_phrase(phrase: Str) -> (Str, Str, Str) {
  front = through_main_noun(phrase)
  (start, main_noun) = unicode.split_suffix_where(front, c => c != ' ')
  (start, main_noun, phrase[front.size..])
}

// Makes the main noun of a phrase such as "playful sibling" or "ball of energy" fit `group`.
pub fn Forms.noun(self, phrase: Str, group: [Animal]) -> Text {
  spec pieces = split_phrase(phrase)
  spec for_one = @with_gender(pieces.1, group)
  claim if group.size == 1 {
    result.bytes == pieces.0.bytes + for_one.bytes + pieces.2.bytes
  }

  claim if group.size > 1 and @plurals.get(key(for_one)) is some(row) {
    result.bytes == pieces.0.bytes + in_place_of(for_one, row).bytes + pieces.2.bytes
  }

  (start, main_noun, rest) = split_phrase(phrase)
  word = @with_gender(main_noun, group)
  "{start}{if group.size == 1 { word } else { @plural(word) }}{rest}"
}

// Eight, eighty, eleven and eighteen begin with a vowel.
fn is_said_with_vowel(digits: Str) -> Bool {
  digits.starts_with("8") or (digits.size % 3 == 2 and digits.first_bytes(2) is "11" | "18")
}

fn first_word(phrase: Str) -> Str { phrase.cut(' ').0 }

// Returns "a" or "an", whichever goes before `phrase`.
pub fn Forms.article(self, phrase: Str) -> Text {
  claim if @articles.get(key(first_word(phrase))) is some(row) { result == row }

  if @articles.get(key(first_word(phrase))) is some(listed) { return listed }
  if @articles.get(key(split_punctuation(first_word(phrase)).1)) is some(listed) { return listed }

  (_, from_word) = unicode.split_prefix_where(phrase, c => not letters.is_word_character(c))
  (word, _) = unicode.split_prefix_where(from_word, letters.is_word_character)
  if @articles.get(key(word)) is some(listed) { return listed }

  (digits, _) = unicode.split_prefix_where(word, c => c.is_digit())
  begins_with_vowel = unicode.nfd(word).get(0) is some(first) and is_vowel(first)
  if begins_with_vowel or is_said_with_vowel(digits) { "an" } else { "a" }
}
