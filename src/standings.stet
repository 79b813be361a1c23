// Which of its notes a profile can do without.
import ./leaning
import ./notes { Note }
import ./prose
import ./statements { Statement }

pub type Standing =
  | unprinted  // it doesn't apply, or has no words
  | required
  | leaned_on  // it's optional, but a note that stays would mean something else without it
  | spare

table standing(is_printed: Bool, is_optional: Bool, leaned_on: Bool) -> Standing {
  false | _     | _    => :unprinted
  _     | false | _    => :required
  _     | _     | true => :leaned_on
  _     | _     | _    => :spare
}

spec fn has_words(said: [Statement], at: Int) -> Bool {
  opaque
  any statement in said {
    statement.origin == at and not prose.prints_nothing(statement.parts, statement.animals)
  }
}

fn printed_notes(said: [Statement], note_count: Size) -> List<Bool> {
  claim result.size == note_count
  claim every at in 0..note_count { result[at] == has_words(said, at) }

  var is_printed = List.filled(note_count, false)
  for statement in said {
    if not prose.prints_nothing(statement.parts, statement.animals) {
      is_printed[statement.origin] = true
    }
  }

  is_printed
}

// Returns the standing of each note, in the profile that `said` makes.
pub fn find(all_notes: [Note], said: [Statement]) -> List<Standing> {
  claim result.size == all_notes.size

  // Only an optional note that the profile would have printed is spare.
  claim every at, note in all_notes {
    if result[at] == :spare { note.is_optional and has_words(said, at) }
  }

  // No note that stays loses what it leans on, however long the chain.
  claim every below in 0..all_notes.size {
    every at in 0..below {
      if leaning.depends_on(all_notes, below, at)
          and has_words(said, below)
          and result[below] != :spare {
        result[at] != :spare
      }
    }
  }

  is_printed = printed_notes(said, all_notes.size)

  // An optional note holds nothing by itself, since it goes before those above it do.
  is_required =
    List.filled_by(all_notes.size, at => is_printed[at] and not all_notes[at].is_optional)
  is_leaned_on = leaning.needed_by(all_notes, is_required)
  List.filled_by(all_notes.size, at => {
    standing(is_printed[at], all_notes[at].is_optional, is_leaned_on[at])
  })
}
