// The forms of English words: a table of the irregular ones, and rules for the rest.
import unicode
import ./source { Line }

// A word's form for one animal, and for several.
pub data Pair { one: Text, several: Text }

pub fn Pair.choose(self, is_plural: Bool) -> Text {
  if is_plural { @several } else { @one }
}

// The keys come from `key`.
pub type Forms { verbs: Map<Text, Pair> = Map() }

const built_in_rows: [u8] = embed "forms.txt"

// Word processors curl apostrophes.
fn key(word: Str) -> Text { unicode.name_key(word).replace("’", "'") }

fn Forms.add_row(edit self, line: Line) {
  match line.text.words().list() {
    [] => {}
    ["verb", one, several] => @verbs[key(several)] = Pair { one, several }
    else => fail line.place.mistake("expected a row such as \"verb has have\"")
  }
}

// A row replaces any earlier one for the same word.
pub fn Forms.add_rows(edit self, file: Str, contents: Str) {
  for line in source.lines(file, contents) { @add_row(line) }
}

pub fn built_in() -> Forms {
  var forms = Forms {}
  forms.add_rows("forms.txt", built_in_rows.utf8() else panic("forms.txt isn't UTF-8"))
  forms
}

fn is_vowel(byte: u8) -> Bool { byte.lower_ascii() is 'a' | 'e' | 'i' | 'o' | 'u' }

fn ends_in_consonant_and(word: Str, last: Str) -> Bool {
  word.strip_suffix(last)?.bytes.last() is some(before) and not is_vowel(before)
}

// The regular ending, which plural nouns and singular verbs share.
fn with_s(word: Str) -> Text {
  if ends_in_consonant_and(word, "y") { return "{word.trim_suffix("y")}ies" }

  is_hissed = ["s", "x", "z", "ch", "sh"].any(ending => word.ends_with(ending))
  if is_hissed { "{word}es" } else { "{word}s" }
}

// Takes a verb as it follows "they". Returns none for what seems to be some other form, such as
// "loves", rather than make "loveses" of it.
pub fn Forms.verb(self, written: Str) -> Pair? {
  word = key(written)
  if @verbs.get(word) is some(listed) { return listed }

  is_one_word = not word.is_empty() and word.char_list().all(c => unicode.is_letter(c) or c == '-')
  is_singular = word.ends_with("s") and not word.ends_with("ss")
  if not is_one_word or is_singular or word is "be" | "am" { return none }

  is_past = word.ends_with("ed") and not word.ends_with("eed")
  one = if is_past {
    word
  } else if ends_in_consonant_and(word, "o") {
    "{word}es"
  } else {
    with_s(word)
  }

  Pair { one, several: word }
}
