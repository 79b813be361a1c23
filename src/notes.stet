// The notes files. A note says who it's about, and then has a colon and its wording.
import unicode
import ./agreement
import ./animals { Animal, Roster }
import ./conditions { Condition }
import ./letters
import ./marks { Part, Vocabulary }
import ./source { Line, Place }

pub type Who =
  | each      // every animal in the profile, one by one
  | all       // the profile's animals as a whole, however many there are
  | together  // the same, if there are two or more
  | solo      // the same, if there's only one
  | named(List<Animal>)

// `paragraph` is the place of the first note in this one's paragraph.
pub data Note {
  place: Place,
  paragraph: Place,
  who: Who,
  conditions: List<Condition>,
  is_otherwise: Bool,   // in one set with the note just above it
  is_optional: Bool,    // it may be left out to make room
  is_apart: Bool,       // never to be joined with a companion's
  leans: Bool = false,  // it begins a set, maybe of one, that leans on the one above
  parts: List<Part>,
}

fn parse_who(written: Str, roster: Roster, place: Place) -> Who {
  match written.lower_ascii() {
    "each" => :each
    "all" => :all
    "together" => :together
    "solo" => :solo
    else => :named(roster.find_at(written, place))
  }
}

// Returns the items that follow the bracket in "each (if shy, apart)".
fn options(written: Str, place: Place) -> List<Str> {
  inside =
    written.trim().strip_suffix(")") else fail place.mistake("expected a ) just before the colon")
  source.comma_list(inside)
}

fn parse_condition(option: Str, roster: Roster, place: Place) -> Condition {
  written = option.strip_prefix("if ") else fail place.mistake(
    "expected a condition such as \"if shy\", \"otherwise\", \"optional\" or \"apart\", not \"{option}\""
  )
  conditions.parse(written, roster, place)
}

fn says_who(part: Part, who: Who) -> Bool {
  :mark(mark) = part else return false
  is_own = mark.tied_to is none or (mark.tied_to is some(tied) and who == :named(tied))
  is_own and mark.word is :name | :pronoun(:they | :them | :their | :theirs)
}

fn parse_note(line: Line, paragraph: Place, vocabulary: Vocabulary) -> Note {
  place = line.place
  (head, some(wording)) = line.text.cut(':')
    else fail place.mistake("a note begins with who it's about, as in \"Luna:\" or \"each:\"")
  (names, bracketed) = head.cut('(')
  who = parse_who(names.trim(), vocabulary.roster, place)
  chosen = if bracketed is some(written) { options(written, place) } else { [] }
  limits = chosen
    .filter(option => option is not "apart" | "otherwise" | "optional")
    .map(option => parse_condition(option, vocabulary.roster, place))
  parts = marks.parse(wording.trim(), vocabulary, place)
  if parts.is_empty() { fail place.mistake("there's nothing after the colon") }

  agreement.check_verbs_are_marked(parts, place)

  // A bare "Needs insulin." would read as true of everyone in a group's profile.
  if who is :each | :named(_) and not parts.any(part => says_who(part, who)) {
    fail place.mistake(
      "a reader couldn't tell who this is about, so give it a \{name} or a \{they}"
    )
  }

  is_apart = chosen.has("apart")
    or who is :all | :together | :solo
    or agreement.may_have_unmarked_verb(parts)
    or agreement.has_singular_verb_before_subject(parts)
  is_otherwise = chosen.has("otherwise")
  is_optional = chosen.has("optional")
  Note { place, paragraph, who, conditions: limits, is_otherwise, is_optional, is_apart, parts }
}

// A set is a note and the `otherwise` notes under it.
pub spec fn are_in_one_set(notes: [Note], first: Int, last: Int) -> Bool {
  0 <= first <= last < notes.size and every at in first + 1..last + 1 { notes[at].is_otherwise }
}

pub spec fn is_flagged_set(notes: [Note], flags: [Bool], at: Int) -> Bool {
  any other in 0..flags.size {
    flags[other] and (are_in_one_set(notes, other, at) or are_in_one_set(notes, at, other))
  }
}

// Takes a flag for each note, and returns for each whether any note of its set is flagged.
pub fn any_in_set(notes: [Note], flags: [Bool]) -> List<Bool> {
  require flags.size == notes.size
  claim result.size == notes.size
  claim every at in 0..notes.size { result[at] == is_flagged_set(notes, flags, at) }

  var found = List<Bool>()
  for end in 1..notes.size + 1 {
    // Whole sets are done, and the notes after them up to `end` are in one more.
    invariant found.size < end
      and (found.size == 0 or found.size == notes.size or not notes[found.size].is_otherwise)
    invariant every at in found.size + 1..end { at < notes.size and notes[at].is_otherwise }
    invariant every at in 0..found.size { found[at] == is_flagged_set(notes, flags, at) }

    if end < notes.size and notes[end].is_otherwise { continue }

    found.grow_to(end, flags[found.size..end].has(true))
  }

  found
}

// `above` has the notes before this one in its paragraph.
fn check_otherwise(note: Note, above: [Note]) {
  if not note.is_otherwise { return }
  if above.last() is some(last) and last.who == note.who and not last.conditions.is_empty() {
    return
  }

  fail note.place.mistake(
    "\"otherwise\" needs a note just above it with the same heading and a condition"
  )
}

fn begins_like_note(line: Line, roster: Roster) -> Bool {
  (head, some(_)) = line.text.cut(':') else return false
  _ = parse_who(head.cut('(').0.trim(), roster, line.place) catch _ { return false }
  true
}

// Returns true for a comment such as "#1 cat" or "#AdoptMe".
fn could_be_wording(comment: Line) -> Bool {
  comment.text.char_list().get(1) is some(second) and letters.is_word_character(second)
}

// Adds each indented line to the note above it, and leaves out the comments.
fn unfolded(lines: [Line], roster: Roster) -> List<Line> {
  var whole = List<Line>()
  var is_cut_off = false  // the last note has a comment under it that isn't indented
  for line in lines {
    follows_note = whole.last() is some(above) and not above.text.is_empty()
    continues_note = follows_note and line.is_indented and not line.text.is_empty()
    if line.is_comment() {
      if continues_note and could_be_wording(line) {
        fail line.place.mistake(
          "this could be a comment or more of the note, so put a space after the # or join it on"
        )
      }

      if not line.is_indented { is_cut_off = true }
    } else if continues_note {
      // A stray space before "Mia:" would have her note said of the animal above.
      if begins_like_note(line, roster) {
        fail line.place.mistake("this looks like a new note, so it can't be indented")
      }

      // The comment may be the first line of another animal's note.
      if is_cut_off {
        fail line.place.mistake(
          "a note can't continue across a comment that isn't indented, "
            + "so comment out this line too, or indent the comment if this belongs to the note above it"
        )
      }

      whole[whole.size - 1].text.add(" {line.text}")
    } else {
      whole.push(line)
      is_cut_off = false
    }
  }

  whole
}

const leaning_words: List<Text> = [
  "it", "its", "itself", "them", "she", "her", "hers", "herself", "he", "him", "his", "himself",
]

// Returns true for wording like "{They} {verb get} it twice a day", which needs the note above.
pub fn leans_on_note_above(parts: [Part]) -> Bool {
  parts.any(part => {
    :plain(text) = part else return false
    words = unicode.split_where(text, c => not letters.is_word_character(c))
    words.any(word => leaning_words.any(leaning => word.equals_no_case_ascii(leaning)))
  })
}

spec fn set_leans(paragraph: [Note], at: Int) -> Bool {
  any other, note in paragraph {
    leans_on_note_above(note.parts)
      and (are_in_one_set(paragraph, other, at) or are_in_one_set(paragraph, at, other))
  }
}

// Joining either of two such notes could put another sentence before the "it". A set counts as one
// note, with the words of them all.
fn keep_leaning_notes_apart(edit paragraph: [Note]) {
  // Just those sets and the ones above them are newly kept apart, and nothing else changes but
  // `leans`.
  spec written = old paragraph
  claim every at, note in written {
    is_leaned_on = any last in at..written.size - 1 {
      are_in_one_set(written, at, last) and set_leans(written, last + 1)
    }

    paragraph[at] == Note {
      ..note,
      is_apart: note.is_apart or set_leans(written, at) or is_leaned_on,
      leans: note.leans or (set_leans(written, at) and at > 0 and not note.is_otherwise),
    }
  }

  leaning = any_in_set(paragraph, paragraph.map(note => leans_on_note_above(note.parts)))
  leaned_on =
    any_in_set(paragraph, List.filled_by(paragraph.size, at => leaning.get(at + 1) == true))
  for at, edit note in paragraph {
    if leaning[at] or leaned_on[at] { note.is_apart = true }
    if leaning[at] and at > 0 and not note.is_otherwise { note.leans = true }
  }
}

pub fn parse(file: Str, contents: Str, vocabulary: Vocabulary) -> List<Note> {
  var notes = List<Note>()
  whole = unfolded(source.lines_with_comments(file, contents), vocabulary.roster)
  for lines in whole.split_where(line => line.text.is_empty()) {
    start = notes.size
    for line in lines {
      note = parse_note(line, lines[0].place, vocabulary)
      check_otherwise(note, notes[start..])
      notes.push(note)
    }

    keep_leaning_notes_apart(edit notes[start..])
  }

  notes
}
