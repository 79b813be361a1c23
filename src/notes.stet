// The notes files. A note says who it's about, and then has a colon and its wording.
import ./agreement
import ./animals { Animal, Roster }
import ./conditions { Condition, Flag }
import ./leaning
import ./letters
import ./marks { Part, Vocabulary }
import ./source { Line, Place }
import ./sets
import ./unmarked_verbs

pub type Who =
  | each      // every animal in the profile, one by one
  | all       // the profile's animals as a whole, however many there are
  | together  // the same, if there are two or more
  | solo      // the same, if there's only one
  | named(List<Animal>)

// `paragraph` is the place of the first note in this one's paragraph.
pub data Note {
  place: Place,
  paragraph: Place,
  who: Who,
  conditions: List<Condition>,
  is_otherwise: Bool,                // in one set with the note just above it
  is_optional: Bool,                 // it may be left out to make room
  is_apart: Bool,                    // never to be joined with a companion's
  begins_leaning_set: Bool = false,  // its set leans on the one above
  parts: List<Part>,
}

fn parse_who(written: Str, roster: Roster, place: Place) -> Who {
  match written.lower_ascii() {
    "each" => :each
    "all" => :all
    "together" => :together
    "solo" => :solo
    else => :named(roster.find_at(written, place))
  }
}

// Returns the items that follow the bracket in "each (if shy, apart)".
fn options(written: Str, place: Place) -> List<Str> {
  inside =
    written.trim().strip_suffix(")") else fail place.mistake("expected a ) just before the colon")
  source.comma_list(inside)
}

fn parse_condition(option: Str, roster: Roster, place: Place) -> Condition {
  written = option.strip_prefix("if ") else fail place.mistake(
    "expected a condition such as \"if shy\", \"otherwise\", \"optional\" or \"apart\", not \"{option}\""
  )
  conditions.parse(written, roster, place)
}

fn says_who(part: Part, who: Who) -> Bool {
  :mark(mark) = part else return false
  is_own = mark.tied_to is none or (mark.tied_to is some(tied) and who == :named(tied))
  is_own and mark.word is :name | :pronoun(:they | :them | :their | :theirs)
}

fn parse_note(line: Line, paragraph: Place, vocabulary: Vocabulary) -> Note {
  place = line.place
  (head, some(wording)) = line.text.cut(':')
    else fail place.mistake("a note begins with who it's about, as in \"Luna:\" or \"each:\"")
  (names, bracketed) = head.cut('(')
  who = parse_who(names.trim(), vocabulary.roster, place)
  chosen = if bracketed is some(written) { options(written, place) } else { [] }
  flags = chosen.filter_map(option => Flag.from_name(option))
  limits = chosen
    .filter(option => Flag.from_name(option) is none)
    .map(option => parse_condition(option, vocabulary.roster, place))
  parts = marks.parse(wording.trim(), vocabulary, place)
  if parts.is_empty() { fail place.mistake("there's nothing after the colon") }

  unmarked_verbs.check_verbs_are_marked(parts, place)

  // A bare "Needs insulin." would read as true of everyone in a group's profile.
  if who is :each | :named(_) and not parts.any(part => says_who(part, who)) {
    fail place.mistake(
      "a reader couldn't tell who this is about, so give it a \{name} or a \{they}"
    )
  }

  is_apart = flags.has(:apart)
    or who is :all | :together | :solo
    or unmarked_verbs.may_have_unmarked_verb(parts)
    or unmarked_verbs.has_singular_verb_before_subject(parts)
  is_otherwise = flags.has(:otherwise)
  is_optional = flags.has(:optional)
  Note { place, paragraph, who, conditions: limits, is_otherwise, is_optional, is_apart, parts }
}

fn begins_like_note(line: Line, roster: Roster) -> Bool {
  (head, some(_)) = line.text.cut(':') else return false
  _ = parse_who(head.cut('(').0.trim(), roster, line.place) catch _ { return false }
  true
}

// Returns true for a comment such as "#1 cat" or "#AdoptMe".
fn could_be_wording(comment: Line) -> Bool {
  comment.text.char_list().get(1) is some(second) and letters.is_word_character(second)
}

// Adds each indented line to the note above it, and leaves out the comments.
fn unfolded(lines: [Line], roster: Roster) -> List<Line> {
  var whole = List<Line>()
  var is_cut_off = false  // the last note has a comment under it that isn't indented
  for line in lines {
    follows_note = whole.last() is some(above) and not above.text.is_empty()
    continues_note = follows_note and line.is_indented and not line.text.is_empty()
    if line.is_comment() {
      if continues_note and could_be_wording(line) {
        fail line.place.mistake(
          "this could be a comment or more of the note, so put a space after the # or join it on"
        )
      }

      if not line.is_indented { is_cut_off = true }
    } else if continues_note {
      // A stray space before "Mia:" would have her note said of the animal above.
      if begins_like_note(line, roster) {
        fail line.place.mistake("this looks like a new note, so it can't be indented")
      }

      // The comment may be the first line of another animal's note.
      if is_cut_off {
        fail line.place.mistake(
          "a note can't continue across a comment that isn't indented, "
            + "so comment out this line too, or indent the comment if this belongs to the note above it"
        )
      }

      whole[whole.size - 1].text.add(" {line.text}")
    } else {
      whole.push(line)
      is_cut_off = false
    }
  }

  whole
}

pub fn parse(file: Str, contents: Str, vocabulary: Vocabulary) -> List<Note> {
  var notes = List<Note>()
  whole = unfolded(source.lines_with_comments(file, contents), vocabulary.roster)
  for lines in whole.split_where(line => line.text.is_empty()) {
    start = notes.size
    for line in lines {
      note = parse_note(line, lines[0].place, vocabulary)
      sets.check_otherwise(note, notes[start..])
      notes.push(note)
    }

    leaning.mark_paragraph(edit notes[start..])
  }

  notes
}
