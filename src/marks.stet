// A note's wording: plain text, and marks in braces that tie a word to particular animals.
import unicode
import ./animals { Animal, Roster }
import ./forms { Forms, Pair }
import ./letters
import ./source { Place }

// The forms of a pronoun, each called by the mark that asks for it.
pub type Case = they | them | their | theirs | themselves

pub type Word =
  | name
  | pronoun(Case)  // printed as a name wherever the pronoun would confuse
  | verb(Pair)
  | noun(Text)
  | a_noun(Text)  // with "a" or "an" before it, if it's singular
  | choice(Pair)  // both forms are written out in the mark
  | detail(Text)
  | silent(Cue)  // never written in a note

// What a mark that prints nothing tells the reader. `stops.typed_in` leaves one where it turns a
// mark into plain text, if the text alone wouldn't show this.
pub type Cue =
  | noun     // the next words are a noun, so they mention the mark's animals and may be a subject
  | opening  // a sentence may begin here, even though the next word is in lower case

// `tied_to` is none for a mark that's about the note's own animals.
pub data Mark { word: Word, tied_to: List<Animal>?, is_capital: Bool }

pub type Part = plain(Text) | mark(Mark)

pub fn Mark.about(self, own: [Animal]) -> List<Animal> { @tied_to else own }

// Returns the text of a part that's printed in the writer's own words: plain text, or a choice.
pub fn Part.as_written(self, own: [Animal]) -> Text? {
  match self {
    :plain(text) => text
    :mark(mark) if mark.word is :choice(pair) => pair.choose(mark.about(own).size > 1)
    :mark(_) => none
  }
}

const every_mark = `{name}, {they}, {them}, {their}, {theirs}, {themselves}, {verb love}, {noun cat}, {a cat}, {$age} and {this|these}`

// The animals and the words that a mark can draw on.
pub data Vocabulary { roster: Roster, forms: Forms }

fn parse_verb(written: Str, known: Forms, place: Place) -> Pair {
  claim if known.verb(written) is some(pair) { succeeds and result == pair } else { fails }

  known.verb(written) else fail place.mistake(
    "write \"{written}\" as the one word that would follow \"they\", or add it to the table"
  )
}

// A detail that wouldn't be filled in would be printed as "$age".
fn check_details(written: Str, place: Place) {
  for piece in written.split('$').list()[1..] {
    if animals.split_detail_key(piece.trim_start()) is none { continue }
    if written.has('|') { fail place.mistake("a choice can't have a detail in it") }
    if piece.starts_with(" ") {
      fail place.mistake("a detail's name comes straight after its $")
    }
  }
}

fn parse_word(written: Str, known: Forms, place: Place) -> Word {
  if written.split('|').list() is [one, several] { return :choice(Pair { one, several }) }
  if written.has('|') {
    fail place.mistake("a choice has just two forms, as in \{this|these}")
  }

  if written.trim().starts_with("$") { return :detail(written.trim()) }

  (first, rest) = written.trim().cut(' ')
  keyword = first.lower_ascii()
  match (keyword[..], rest) {
    ("name", none) => :name
    ("verb", some(verb)) => :verb(parse_verb(verb, known, place))
    ("noun", some(phrase)) => :noun(phrase)
    ("a" | "an", some(phrase)) => :a_noun(phrase)
    (_, none) if Case.from_name(keyword) is some(case) => :pronoun(case)
    else => fail place.mistake("\{{written}} isn't a mark. The marks are {every_mark}")
  }
}

fn parse_mark(inside: Str, begins_note: Bool, vocabulary: Vocabulary, place: Place) -> Mark {
  (written, names) = inside.cut('@')
  check_details(written, place)
  word = parse_word(written, vocabulary.forms, place)
  tied_to = if names is some(list) { vocabulary.roster.find_at(list, place) } else { none }

  // A name is always spelled as it is in the animals file.
  is_capital = word is not :name and (begins_note or letters.starts_with_capital(written.trim()))
  Mark { word, tied_to, is_capital }
}

fn starts_with_contraction(text: Str) -> Bool {
  var rest = text
  rest.next_char() is some('\'' | '’') and rest.next_char() is some(c) and unicode.is_letter(c)
}

// A doubled brace stands for itself.
pub fn parse(wording: Str, vocabulary: Vocabulary, place: Place) -> List<Part> {
  var parts = List<Part>(), plain = "", rest = wording
  while rest.next_char() is some(c) {
    if c is not '{' | '}' {
      plain.push_char(c)
    } else if rest.strip_prefix("{c}") is some(after) {
      plain.push_char(c)
      rest = after
    } else if c == '}' {
      fail place.mistake("a } has no \{ before it")
    } else {
      (inside, some(after)) = rest.cut('}') else fail place.mistake("a \{ is never closed")
      if inside.has('{') { fail place.mistake("a \{ is never closed") }

      begins_note = parts.is_empty() and not letters.has_word(plain)
      mark = parse_mark(inside, begins_note, vocabulary, place)
      if mark.word is :pronoun(_) and starts_with_contraction(after) {
        fail place.mistake("a contraction can't be made to agree, so write the verb in full")
      }

      if not plain.is_empty() { parts.push(:plain(replace(edit plain, ""))) }
      parts.push(:mark(mark))
      rest = after
    }
  }

  if not plain.is_empty() { parts.push(:plain(plain)) }

  parts
}
