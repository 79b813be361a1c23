// Which of its notes a profile can do without.
import ./notes { Note }
import ./prose
import ./statements { Statement }

pub type Standing =
  | unprinted  // it doesn't apply, or has no words
  | required
  | in_full_set  // it's optional, but its set has to have a note for everyone
  | spare

table standing(is_printed: Bool, is_optional: Bool, is_in_full_set: Bool) -> Standing {
  false | _     | _    => :unprinted
  _     | false | _    => :required
  _     | _     | true => :in_full_set
  _     | _     | _    => :spare
}

// Returns the standing of each note, in the profile that `said` makes.
pub fn find(all_notes: [Note], said: [Statement]) -> List<Standing> {
  var is_printed = List.filled(all_notes.size, false)
  for statement in said {
    if not prose.prints_nothing(statement.parts, statement.animals) {
      is_printed[statement.origin] = true
    }
  }

  is_in_full_set = notes.any_in_set(
    all_notes,
    all_notes.map(note => note.is_otherwise and note.conditions.is_empty()),
  )
  var found = List.filled(all_notes.size, Standing.unprinted)
  for at, note in reverse all_notes {
    found[at] = standing(is_printed[at], note.is_optional, is_in_full_set[at])
  }

  found
}
