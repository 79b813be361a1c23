// Finds animals' names in plain text. A volunteer may write "Mia" without a mark, and a "she" that
// follows could still be taken to mean her.
import unicode
import ./animals { Animal }
import ./letters

type Spelling { words: List<Text>, animal: Animal }

pub type NameFinder { by_first_word: Map<Text, List<Spelling>> }

// Soft hyphens, joiners and the like come along with pasted text.
fn is_invisible(c: Char) -> Bool {
  c is '\u{ad}' | '\u{200b}'..='\u{200f}' | '\u{2060}' | '\u{feff}'
}

// Case is ignored. Taking "honey" for Honey only costs a name where a pronoun would have done.
fn words(text: Str) -> List<Text> {
  folded = unicode.name_key(unicode.split_where(text, is_invisible).join(""))
  unicode
    .split_where(folded, c => not letters.is_word_character(c))
    .filter_map(word => if word.is_empty() { none } else { "{word}" })
}

pub fn NameFinder.new(known: [Animal]) -> NameFinder {
  spellings = known.map(animal => Spelling { words: words(animal.name), animal })
  NameFinder { by_first_word: spellings.group_by(spelling => spelling.words[0]) }
}

fn Spelling.begins(self, written: [Text]) -> Bool { written.first_items(@words.size) == @words }

pub fn NameFinder.find(self, text: Str) -> List<Animal> {
  written = words(text)
  var found = List<Animal>()
  for at, word in written {
    for spelling in @by_first_word.get(word) else continue {
      if spelling.begins(written[at..]) { found.push(spelling.animal) }
    }
  }

  found
}

pub type Token = name(List<Animal>) | conjunction | word(Text) | stop

// Returns a token for each name in `text`, taking the longest, and for each other word. There's a
// stop for each offset in `openings` too, unless it's inside a name such as "Sgt. Pepper".
pub fn NameFinder.tokens(self, text: Str, openings: [Size] = []) -> List<Token> {
  var written = List<Text>(), stops = Set<Int>(), start = 0
  for end in openings + [text.size] {
    if start > 0 { stops.add(written.size) }
    written.append(words(text[start..end].replace("&", " and ")))
    start = end
  }

  var found = List<Token>(), at = 0
  loop {
    if stops.has(at) { found.push(:stop) }
    word = written.get(at) else return found
    var token: Token = if word == "and" { :conjunction } else { :word(word) }, size = 1
    if @by_first_word.get(word) is some(spellings) {
      for spelling in spellings {
        if spelling.words.size >= size and spelling.begins(written[at..]) {
          token = :name([spelling.animal])
          size = spelling.words.size
        }
      }
    }

    found.push(token)
    at += size
  }
}
