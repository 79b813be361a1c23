// A set is a note and the `otherwise` notes under it, so a note that has none is a set of one. An
// animal or a group gets only the first note of a set that fits it.
import ./notes { Note }

pub spec fn are_in_one_set(notes: [Note], first: Int, last: Int) -> Bool {
  0 <= first <= last < notes.size and every at in first + 1..last + 1 { notes[at].is_otherwise }
}

pub spec fn is_flagged_set(notes: [Note], flags: [Bool], at: Int) -> Bool {
  any other in 0..flags.size {
    flags[other] and (are_in_one_set(notes, other, at) or are_in_one_set(notes, at, other))
  }
}

// Takes a flag for each note, and returns for each whether any note of its set is flagged.
pub fn any_in_set(notes: [Note], flags: [Bool]) -> List<Bool> {
  require flags.size == notes.size
  claim result.size == notes.size
  claim every at in 0..notes.size { result[at] == is_flagged_set(notes, flags, at) }

  var found = List<Bool>()
  for end in 1..notes.size + 1 {
    // Whole sets are done, and the notes after them up to `end` are in one more.
    invariant found.size < end
      and (found.size == 0 or found.size == notes.size or not notes[found.size].is_otherwise)
    invariant every at in found.size + 1..end { at < notes.size and notes[at].is_otherwise }
    invariant every at in 0..found.size { found[at] == is_flagged_set(notes, flags, at) }

    if end < notes.size and notes[end].is_otherwise { continue }

    found.grow_to(end, flags[found.size..end].has(true))
  }

  found
}

// `above` has the notes before this one in its paragraph.
pub fn check_otherwise(note: Note, above: [Note]) {
  if not note.is_otherwise { return }
  if above.last() is some(last) and last.who == note.who and not last.conditions.is_empty() {
    return
  }

  fail note.place.mistake(
    "\"otherwise\" needs a note just above it with the same heading and a condition"
  )
}
