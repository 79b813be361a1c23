// Which of its notes a profile can do without.
import ./notes { Note }
import ./prose
import ./statements { Statement }

pub type Standing =
  | unprinted  // it doesn't apply, or has no words
  | required
  | in_full_set  // it's optional, but its set has to have a note for everyone
  | leaned_on    // it's optional, but a note that stays would mean something else without it
  | spare

table standing(
  is_printed: Bool,
  is_optional: Bool,
  in_full_set: Bool,
  leaned_on: Bool,
) -> Standing {
  false | _     | _    | _    => :unprinted
  _     | false | _    | _    => :required
  _     | _     | true | _    => :in_full_set
  _     | _     | _    | true => :leaned_on
  _     | _     | _    | _    => :spare
}

// Returns the standing of each note, in the profile that `said` makes.
pub fn find(all_notes: [Note], said: [Statement]) -> List<Standing> {
  var is_printed = List.filled(all_notes.size, false)
  for statement in said {
    if not prose.prints_nothing(statement.parts, statement.animals) {
      is_printed[statement.origin] = true
    }
  }

  is_in_full_set = notes.any_in_set(
    all_notes,
    all_notes.map(note => note.is_otherwise and note.conditions.is_empty()),
  )
  var found = List.filled(all_notes.size, Standing.unprinted)
  var is_leaned_on = false, holds_set_above = false  // both are about the set that's in hand
  for at, note in reverse all_notes {
    found[at] = standing(is_printed[at], note.is_optional, is_in_full_set[at], is_leaned_on)

    // A spare note holds nothing, since it goes before those above it do.
    if found[at] is not :unprinted | :spare and notes.leans_on_note_above(note.parts) {
      holds_set_above = true
    }

    if not note.is_otherwise {
      is_leaned_on = holds_set_above and note.leans
      holds_set_above = false
    }
  }

  found
}
