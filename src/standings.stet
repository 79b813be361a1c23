// Which of its notes a profile can do without.
import ./notes { Note }
import ./prose
import ./statements { Statement }

pub type Standing =
  | unprinted  // it doesn't apply, or has no words
  | required
  | leaned_on  // it's optional, but a note that stays would mean something else without it
  | spare

table standing(is_printed: Bool, is_optional: Bool, leaned_on: Bool) -> Standing {
  false | _     | _    => :unprinted
  _     | false | _    => :required
  _     | _     | true => :leaned_on
  _     | _     | _    => :spare
}

spec fn has_words(said: [Statement], at: Int) -> Bool {
  opaque
  any statement in said {
    statement.origin == at and not prose.prints_nothing(statement.parts, statement.animals)
  }
}

fn printed_notes(said: [Statement], note_count: Size) -> List<Bool> {
  claim result.size == note_count
  claim every at in 0..note_count { result[at] == has_words(said, at) }

  var is_printed = List.filled(note_count, false)
  for statement in said {
    if not prose.prints_nothing(statement.parts, statement.animals) {
      is_printed[statement.origin] = true
    }
  }

  is_printed
}

// Returns true if the note at `below` has a word such as "it", and every set that begins after `at`
// and by `below` leans on the one above, whether or not it applies.
spec fn reaches(all_notes: [Note], below: Int, at: Int) -> Bool {
  0 <= at < below < all_notes.size
    and notes.leans_on_note_above(all_notes[below].parts)
    and every link in at + 1..below + 1 { all_notes[link].is_otherwise or all_notes[link].leans }
}

spec fn leans_on(all_notes: [Note], below: Int, at: Int) -> Bool {
  reaches(all_notes, below, at) and not notes.are_in_one_set(all_notes, at, below)
}

// Returns the standing of each note, in the profile that `said` makes.
pub fn find(all_notes: [Note], said: [Statement]) -> List<Standing> {
  claim result.size == all_notes.size

  // Only an optional note that the profile would have printed is spare.
  claim every at, note in all_notes {
    if result[at] == :spare { note.is_optional and has_words(said, at) }
  }

  // No note that stays loses what it leans on, however long the chain.
  claim every below in 0..all_notes.size {
    every at in 0..below {
      if leans_on(all_notes, below, at) and has_words(said, below) and result[below] != :spare {
        result[at] != :spare
      }
    }
  }

  is_printed = printed_notes(said, all_notes.size)
  var found = List.filled(all_notes.size, Standing.unprinted)
  var is_leaned_on = false, holds_set_above = false  // both are about the set that's in hand
  for at, note in reverse all_notes {
    invariant every below in at..all_notes.size {
      if is_printed[below] and found[below] != :spare {
        (holds_set_above
            or not (notes.are_in_one_set(all_notes, at - 1, below)
              and notes.leans_on_note_above(all_notes[below].parts)))
          and (is_leaned_on or not leans_on(all_notes, below, at - 1))
          and every done in at..below {
            found[done] != :spare or not leans_on(all_notes, below, done)
          }
      }
    }

    found[at] = standing(is_printed[at], note.is_optional, is_leaned_on)

    // A spare note holds nothing, since it goes before those above it do.
    if found[at] is not :unprinted | :spare and notes.leans_on_note_above(note.parts) {
      holds_set_above = true
    }

    // A set that's leaned on passes that on, even if none of it is printed.
    if not note.is_otherwise {
      is_leaned_on = (holds_set_above or is_leaned_on) and note.leans
      holds_set_above = false
    }
  }

  found
}
