// Finds every place in a wording where a reader may take a sentence to end.
import unicode
import ./letters
import ./marks { Mark, Part }

// `start` is the index of its first part in the whole wording. Plain text that runs over a stop is
// cut there, and shared between two stretches.
pub data Stretch { start: Size, parts: List<Part> = [] }

const titles: List<Text> = ["Dr", "Mr", "Mrs", "Ms"]

// `gap` is all that comes between `word` and the next one.
fn is_stop(word: Str, gap: Str) -> Bool {
  (_, from_stop) = unicode.split_prefix_where(gap, c => c is not '.' | '!' | '?' | '…')
  from_stop.has(' ') and not titles.has(word)
}

// Returns the offsets at which a sentence may begin, where `next` is the part after `text`.
pub fn openings(text: Str, next: Part?) -> List<Size> {
  var found = List<Size>(), rest = text
  while not rest.is_empty() {
    (word, after_word) = unicode.split_prefix_where(rest, letters.is_word_character)
    (gap, after_gap) = unicode.split_prefix_where(after_word, c => not letters.is_word_character(c))
    rest = after_gap
    if is_stop(word, gap) and may_open(rest, next) { found.push(text.size - rest.size) }
  }

  found
}

// No sentence begins in lower case, as what follows "5 a.m." does.
fn may_open(text: Str, next: Part?) -> Bool {
  var rest = text
  if rest.next_char() is some(first) { return not unicode.is_lower(first) }

  next is some(part) and part is not :mark(Mark { word: :pronoun(_), is_capital: false, .. })
}

pub fn split(parts: [Part]) -> List<Stretch> {
  var found = List<Stretch>(), open = Stretch { start: 0 }
  for at, part in parts {
    :plain(text) = part else {
      open.parts.push(part)
      continue
    }

    var done = 0
    for opening in openings(text, parts.get(at + 1)) {
      open.parts.push(:plain(text[done..opening]))
      found.push(replace(edit open, Stretch {
        start: if opening < text.size { at } else { at + 1 },
      }))

      done = opening
    }

    if done < text.size { open.parts.push(:plain(text[done..])) }
  }

  found.push(open)
  found
}

test "a stop needs a space after it, and then a word that isn't in lower case" {
  stretches = split([:plain("At 5 a.m. see Dr. Lee. 2.5 kg! 😻 Élan? 😻")])
  expect stretches.map(stretch => stretch.parts)
    == [[:plain("At 5 a.m. see Dr. Lee. ")], [:plain("2.5 kg! 😻 ")], [:plain("Élan? 😻")]]
}
