// Finds where sentences and clauses end. Punctuation leaves that in doubt, so there are three kinds
// of stop, each for its own job:
//
// - A sure stop ends a sentence for every reader. It divides a note into the sentences that are
//   written one by one.
// - A clause stop may be followed by a new subject. It keeps a singular "they" from being taken for
//   the subject of a later verb.
// - A possible stop is wherever a reader may take a sentence to end. A pronoun has to be clear to
//   that reader too, and a list of names may open a sentence there.
import unicode
import ./letters
import ./marks { Cue, Mark, Part }

// A full stop may only be an abbreviation's, so it takes a capital pronoun after it to be sure.
pub fn is_sure_stop(before: Part, after: Part) -> Bool {
  if after is not :mark(Mark { word: :pronoun(_), is_capital: true, .. }) { return false }

  :plain(text) = before else return false
  var rest = text[..]
  while rest.next_back() is some(c) {
    if c is not ' ' | '"' | '\'' | '“' | '”' | '’' | '(' | ')' { return c is '.' | '!' | '?' }
  }

  false
}

const clause_punctuation = ascii_set(".;:!?")

pub fn has_clause_stop(part: Part) -> Bool {
  part is :plain(text) and text.bytes.find_in(clause_punctuation) is not none
}

const titles: List<Text> = ["Dr", "Mr", "Mrs", "Ms"]

fn is_end_punctuation(c: Char) -> Bool { c is '.' | '!' | '?' | '…' }

fn is_in_gap(c: Char) -> Bool { not letters.is_word_character(c) }

// `gap` is all that comes between `word` and the next one.
fn is_possible_stop(word: Str, gap: Str) -> Bool {
  (_, from_stop) = unicode.split_prefix_where(gap, c => not is_end_punctuation(c))
  from_stop.has(' ') and not titles.has(word)
}

// Returns the offset just after each possible stop, where `next` is the part after `text`.
pub fn openings(text: Str, next: Part?) -> List<Size> {
  var found = List<Size>(), rest = text
  while not rest.is_empty() {
    (word, after_word) = unicode.split_prefix_where(rest, letters.is_word_character)
    (gap, after_gap) = unicode.split_prefix_where(after_word, is_in_gap)
    rest = after_gap
    if is_possible_stop(word, gap) and may_open(rest, next) { found.push(text.size - rest.size) }
  }

  found
}

// No typed sentence begins in lower case, as what follows "5 a.m." does. Any mark may begin one,
// even a silent one, except for a pronoun in lower case.
fn may_open(text: Str, next: Part?) -> Bool {
  var rest = text
  if rest.next_char() is some(first) { return not unicode.is_lower(first) }

  next is some(part) and part is not :mark(Mark { word: :pronoun(_), is_capital: false, .. })
}

// `start` is the index of its first part in the whole wording. Plain text that runs over a stop is
// cut there, and shared between two stretches.
pub data Stretch { start: Size, parts: List<Part> = [] }

pub fn split_at_possible_stops(parts: [Part]) -> List<Stretch> {
  var found = List<Stretch>(), open = Stretch { start: 0 }
  for at, part in parts {
    :plain(text) = part else {
      open.parts.push(part)
      continue
    }

    var done = 0
    for opening in openings(text, parts.get(at + 1)) {
      open.parts.push(:plain(text[done..opening]))
      found.push(replace(edit open, Stretch {
        start: if opening < text.size { at } else { at + 1 },
      }))

      done = opening
    }

    if done < text.size { open.parts.push(:plain(text[done..])) }
  }

  found.push(open)
  found
}

// Returns true if the punctuation at the end of `text` may be a stop, once a space follows it.
fn may_begin_stop(text: Str) -> Bool {
  unicode.split_suffix_where(text, is_in_gap).1.char_list().any(is_end_punctuation)
}

fn ends_in_possible_stop(text: Str) -> Bool {
  (front, gap) = unicode.split_suffix_where(text, is_in_gap)
  is_possible_stop(unicode.split_suffix_where(front, letters.is_word_character).1, gap)
}

fn is_noun(mark: Mark) -> Bool { mark.word is :noun(_) | :a_noun(_) }

// Returns true if a mark's `text` has a possible stop, may begin one, or goes on with one that the
// text `before` it began.
fn prints_part_of_stop(mark: Mark, text: Str, before: Str) -> Bool {
  // "A St. Bernard" is one noun, and not two sentences.
  searched: Text = if is_noun(mark) { text.replace("St. ", "St ") } else { text }
  not openings(searched, none).is_empty()
    or may_begin_stop(text)
    or (may_begin_stop(before) and not letters.has_word(text.cut(' ').0))
}

fn begins_in_lower_case(parts: [Part], printed: [Text?]) -> Bool {
  for at, part in parts {
    text = printed[at] else return not may_open("", part)
    (_, words) = unicode.split_prefix_where(text, is_in_gap)
    if not words.is_empty() { return not may_open(words, none) }
  }

  false
}

fn add_plain(edit parts: List<Part>, text: Str) {
  if text.is_empty() { return }
  if edit parts.last() is some(:plain(last)) { last.add(text) } else { parts.push(:plain(text)) }
}

// Turns each mark that prints part of a possible stop into plain text, so that its sentences count
// as if they were typed. `printed` has each part's text, or none for a name, a pronoun or a verb.
pub fn typed_in(parts: [Part], printed: [Text?]) -> List<Part> {
  require printed.size == parts.size

  var typed = List<Part>()
  for at, part in parts {
    before = if typed.last() is some(:plain(text)) { text[..] } else { "" }
    match (part, printed[at]) {
      (:plain(text), _) => add_plain(edit typed, text)
      (:mark(mark), some(text)) if prints_part_of_stop(mark, text, before) => {
        (gap, words) = unicode.split_prefix_where(text, is_in_gap)
        needed: Cue? = if is_noun(mark) and not words.is_empty() {
          :noun
        } else if ends_in_possible_stop(before)
            and begins_in_lower_case(parts[at..], printed[at..]) {
          :opening
        } else {
          none
        }

        add_plain(edit typed, gap)
        if needed is some(cue) { typed.push(:mark(Mark { ..mark, word: :silent(cue) })) }
        add_plain(edit typed, words)
      }
      else => typed.push(part)
    }
  }

  typed
}

test "a possible stop needs a space after it, and then a word that isn't in lower case" {
  stretches = split_at_possible_stops([:plain("At 5 a.m. see Dr. Lee. 2.5 kg! 😻 Élan? 😻")])
  expect stretches.map(stretch => stretch.parts)
    == [[:plain("At 5 a.m. see Dr. Lee. ")], [:plain("2.5 kg! 😻 ")], [:plain("Élan? 😻")]]
}
