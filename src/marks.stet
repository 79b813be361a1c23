// A note's wording: plain text, and marks in braces that tie a word to particular animals.
import ./animals { Animal, Roster }
import ./source { Place }

pub type Word = name

// `tied_to` is none for a mark that's about the note's own animals.
pub data Mark { word: Word, tied_to: List<Animal>? }

pub type Part = plain(Text) | mark(Mark)

pub fn Mark.about(self, own: [Animal]) -> List<Animal> { @tied_to else own }

fn parse_word(written: Str, place: Place) -> Word {
  if written.lower_ascii() == "name" { return :name }

  fail place.mistake("\{{written}} isn't a mark")
}

fn parse_mark(inside: Str, roster: Roster, place: Place) -> Mark {
  (written, names) = inside.cut('@')
  tied_to = if names is some(list) { roster.find_at(list, place) } else { none }
  Mark { word: parse_word(written.trim(), place), tied_to }
}

// A doubled brace stands for itself.
pub fn parse(wording: Str, roster: Roster, place: Place) -> List<Part> {
  var parts = List<Part>(), plain = "", rest = wording
  while rest.next_char() is some(c) {
    if c is not '{' | '}' {
      plain.push_char(c)
    } else if rest.strip_prefix("{c}") is some(after) {
      plain.push_char(c)
      rest = after
    } else if c == '}' {
      fail place.mistake("a } has no \{ before it")
    } else {
      (inside, some(after)) = rest.cut('}') else fail place.mistake("a \{ is never closed")
      if inside.has('{') { fail place.mistake("a \{ is never closed") }

      if not plain.is_empty() { parts.push(:plain(replace(edit plain, ""))) }
      parts.push(:mark(parse_mark(inside, roster, place)))
      rest = after
    }
  }

  if not plain.is_empty() { parts.push(:plain(plain)) }

  parts
}
