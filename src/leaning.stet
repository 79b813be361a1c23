// Notes that only make sense after the one above.
//
// A note leans on the one above it in its paragraph if it has a word such as "it". A set counts as
// one note in this, with the words of them all. Leaning has three effects:
//
// - Both notes are kept apart, since joining either could put another sentence before the "it".
// - An `each` note and the `each` notes that follow it, each leaning on the one before, form a
//   chain, which is said of one animal before the next. A set is in a chain whole or not at all.
// - A note that's printed keeps all that it depends on from being left out to make room.
import unicode
import ./letters
import ./marks { Part }
import ./notes { Note }
import ./sets

const leaning_words: List<Text> = [
  "it", "its", "itself", "them", "she", "her", "hers", "herself", "he", "him", "his", "himself",
]

// Returns true for wording like "{They} {verb get} it twice a day", which needs the note above.
fn has_leaning_word(parts: [Part]) -> Bool {
  parts.any(part => {
    :plain(text) = part else return false
    words = unicode.split_where(text, c => not letters.is_word_character(c))
    words.any(word => leaning_words.any(leaning => word.equals_no_case_ascii(leaning)))
  })
}

spec fn set_has_leaning_word(paragraph: [Note], at: Int) -> Bool {
  any other, note in paragraph {
    has_leaning_word(note.parts)
      and (sets.are_in_one_set(paragraph, other, at) or sets.are_in_one_set(paragraph, at, other))
  }
}

// `has_word` says of each note whether its set has a leaning word.
fn mark_leaning_sets(edit paragraph: [Note], has_word: [Bool]) {
  for at, edit note in paragraph {
    if has_word[at] and at > 0 and not note.is_otherwise { note.begins_leaning_set = true }
  }
}

fn keep_leaning_sets_apart(edit paragraph: [Note], has_word: [Bool]) {
  is_above_word = List.filled_by(paragraph.size, at => has_word.get(at + 1) == true)
  is_leaned_on = sets.any_in_set(paragraph, is_above_word)
  for at, edit note in paragraph {
    if has_word[at] or is_leaned_on[at] { note.is_apart = true }
  }
}

// Records in a paragraph's notes which of them lean, and which are kept apart for that.
pub fn mark_paragraph(edit paragraph: [Note]) {
  // Just the sets with a leaning word and the ones above them are newly kept apart, and nothing
  // else changes but `begins_leaning_set`.
  spec written = old paragraph
  claim every at, note in written {
    leans = set_has_leaning_word(written, at)
    is_leaned_on = any last in at..written.size - 1 {
      sets.are_in_one_set(written, at, last) and set_has_leaning_word(written, last + 1)
    }

    paragraph[at] == Note {
      ..note,
      is_apart: note.is_apart or leans or is_leaned_on,
      begins_leaning_set: note.begins_leaning_set or (leans and at > 0 and not note.is_otherwise),
    }
  }

  has_word = sets.any_in_set(paragraph, paragraph.map(note => has_leaning_word(note.parts)))
  keep_leaning_sets_apart(edit paragraph, has_word)
  mark_leaning_sets(edit paragraph, has_word)
}

fn follows_each(all_notes: [Note], at: Size) -> Bool {
  0 < at < all_notes.size and all_notes[at].who is :each and all_notes[at - 1].who is :each
}

fn continues_chain(all_notes: [Note], at: Size) -> Bool {
  follows_each(all_notes, at) and all_notes[at].begins_leaning_set
}

spec fn is_link(all_notes: [Note], at: Int) -> Bool {
  0 < at < all_notes.size
    and all_notes[at].begins_leaning_set
    and all_notes[at].who == :each
    and all_notes[at - 1].who == :each
}

spec fn is_in_linked_set(all_notes: [Note], at: Int) -> Bool {
  opaque
  any other in 0..all_notes.size {
    (is_link(all_notes, other) or is_link(all_notes, other + 1))
      and (sets.are_in_one_set(all_notes, other, at) or sets.are_in_one_set(all_notes, at, other))
  }
}

pub spec fn are_chained(all_notes: [Note], first: Int, last: Int) -> Bool {
  0 <= first <= last < all_notes.size and every at in first + 1..last + 1 {
    (all_notes[at].begins_leaning_set
        or (all_notes[at].is_otherwise and is_in_linked_set(all_notes, at)))
      and all_notes[at].who == :each
      and all_notes[at - 1].who == :each
  }
}

// Returns true if the starts never go down, and two notes share one just if they're in one chain.
spec fn are_chain_starts(starts: [Size], all_notes: [Note]) -> Bool {
  every last in 0..starts.size {
    every first in 0..last {
      starts[first] <= starts[last]
        and (starts[first] == starts[last]) == are_chained(all_notes, first, last)
    }
  }
}

// Returns, for each note, the index of the one that begins its chain, or else its own.
pub fn chain_starts(all_notes: [Note]) -> List<Size> {
  claim result.size == all_notes.size
  claim are_chain_starts(result, all_notes)

  is_linked = sets.any_in_set(
    all_notes,
    List.filled_by(
      all_notes.size,
      at => continues_chain(all_notes, at) or continues_chain(all_notes, at + 1),
    ),
  )
  var starts = List<Size>()
  for at, note in all_notes {
    invariant every start in starts { start < at }

    goes_on = follows_each(all_notes, at)
      and (note.begins_leaning_set or (note.is_otherwise and is_linked[at]))
    starts.push(if goes_on { starts[at - 1] } else { at })
  }

  starts
}

// Returns true if the note at `below` has a word such as "it", and every set that begins after `at`
// and by `below` leans on the one above, whether or not it applies.
spec fn reaches(all_notes: [Note], below: Int, at: Int) -> Bool {
  0 <= at < below < all_notes.size
    and has_leaning_word(all_notes[below].parts)
    and every link in at + 1..below + 1 {
      all_notes[link].is_otherwise or all_notes[link].begins_leaning_set
    }
}

// Returns true if the note at `below` leans on the one at `at`, directly or through others.
pub spec fn depends_on(all_notes: [Note], below: Int, at: Int) -> Bool {
  reaches(all_notes, below, at) and not sets.are_in_one_set(all_notes, at, below)
}

// Returns, for each note, whether one that's required depends on it.
pub fn needed_by(all_notes: [Note], is_required: [Bool]) -> List<Bool> {
  require is_required.size == all_notes.size
  claim result.size == all_notes.size
  claim every below in 0..all_notes.size {
    every at in 0..below {
      if depends_on(all_notes, below, at) and (is_required[below] or result[below]) { result[at] }
    }
  }

  var is_needed = List.filled(all_notes.size, false)
  var is_leaned_on = false, holds_set_above = false  // both are about the set that's in hand
  for at, note in reverse all_notes {
    invariant every below in at..all_notes.size {
      if is_required[below] or is_needed[below] {
        (holds_set_above
            or is_leaned_on
            or not (sets.are_in_one_set(all_notes, at - 1, below)
              and has_leaning_word(all_notes[below].parts)))
          and (is_leaned_on or not depends_on(all_notes, below, at - 1))
          and every done in at..below { is_needed[done] or not depends_on(all_notes, below, done) }
      }
    }

    is_needed[at] = is_leaned_on
    if is_required[at] and has_leaning_word(note.parts) { holds_set_above = true }

    // A set that's leaned on passes that on, even if none of it is printed.
    if not note.is_otherwise {
      is_leaned_on = (holds_set_above or is_leaned_on) and note.begins_leaning_set
      holds_set_above = false
    }
  }

  is_needed
}
