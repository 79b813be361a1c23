// Fits a profile into a length limit, by leaving out optional notes.
import ./animals { Animal }
import ./joining
import ./marks { Vocabulary }
import ./prose
import ./standings { Standing }
import ./statements { Statement }

// `left_out` has the indexes of the notes that made room, in the order that they went.
pub data Fitted { profile: Text, left_out: List<Size> }

pub fn length(profile: Str) -> Int { profile.trim_suffix("\n").char_count() }

// Returns the indexes of the notes that may be left out, in the order that they go.
fn spare_notes(by_note: [Standing]) -> List<Size> {
  claim every at in result { by_note.get(at) == :spare }
  claim every at, standing in by_note {
    if standing == :spare { result.has(at) }
  }

  claim every turn, at in result {
    every before in result[..turn] { before > at }
  }

  var spare = List<Size>()
  for at, standing in reverse by_note {
    if standing == :spare { spare.push(at) }
  }

  spare
}

// The notes aren't chosen again, or an `otherwise` would be said of animals that it isn't true of.
pub fn joined_without(said: [Statement], left_out: [Size]) -> List<Statement> {
  // All that the other notes say of each animal is still said, and nothing else is.
  claim every statement in said {
    left_out.has(statement.origin)
      or every animal in statement.animals { joining.says_of(result, statement.parts, animal) }
  }

  claim every statement in result {
    every animal in statement.animals {
      any kept in said {
        kept.parts == statement.parts and kept.animals.has(animal) and not left_out.has(kept.origin)
      }
    }
  }

  gone = Set.of(left_out)
  joining.join(said.filter(statement => not gone.has(statement.origin)))
}

// Counts what's printed however the marks are worded: the plain text, a space between statements,
// and the name of each animal that a pronoun could refer back to. Unlike the real length, this
// never grows when a note is left out.
fn least_length(joined: [Statement]) -> Int {
  var named = Set<Animal>(), count = -1
  for statement in joined {
    if prose.prints_nothing(statement.parts, statement.animals) { continue }

    count += 1
    for part in statement.parts {
      if part is :plain(text) { count += text.char_count() }
      if part is :mark(mark) and mark.word is :name | :pronoun(:they | :them | :their | :theirs) {
        named.extend(mark.about(statement.animals))
      }
    }
  }

  count + named.keys().sum(animal => animal.name.char_count())
}

// Returns how many of the spare notes are sure to go, so that a long file needn't be written out
// once for each of them.
fn sure_to_go(said: [Statement], spare: [Size], limit: Int) -> Size {
  List
    .filled_by(spare.size, count => count)
    .partition_point(count => least_length(joined_without(said, spare[..count])) > limit)
}

// Returns none if the profile can't be made to fit, or nothing would be left.
pub fn fit(said: [Statement], by_note: [Standing], limit: Int, vocabulary: Vocabulary) -> Fitted? {
  // The profile fits, and all that it lacks is spare notes.
  claim if result is some(fitted) {
    not fitted.profile.is_empty()
      and fitted.profile.trim_suffix("\n").char_count() <= limit
      and fitted.profile == prose.write(joined_without(said, fitted.left_out), vocabulary)
      and every at in fitted.left_out { by_note.get(at) == :spare }
  }

  // Notes go in their turn, and no draft that's tried is passed over if it fits.
  spec turns = spare_notes(by_note)
  spec first_tried = sure_to_go(said, turns, limit)
  claim if result is some(fitted) {
    turns.first_items(fitted.left_out.size) == fitted.left_out
      and every count in first_tried..fitted.left_out.size {
        length(prose.write(joined_without(said, turns[..count]), vocabulary)) > limit
      }
  }

  // It gives up only if no draft that's tried fits, before there's nothing left.
  claim if result is none {
    every count in first_tried..turns.size + 1 {
      length(prose.write(joined_without(said, turns[..count]), vocabulary)) > limit
        or any fewer in 0..count + 1 {
          prose.write(joined_without(said, turns[..fewer]), vocabulary).is_empty()
        }
    }
  }

  spare = spare_notes(by_note)

  // Leaving out a note can make a profile longer, by turning a pronoun into names. So the drafts
  // have to be tried in turn.
  for count in sure_to_go(said, spare, limit)..spare.size + 1 {
    profile = prose.write(joined_without(said, spare[..count]), vocabulary)
    if length(profile) <= limit {
      return if profile.is_empty() { none } else { Fitted { profile, left_out: spare[..count] } }
    }
  }

  none
}
