// Fits a profile into a length limit, by leaving out optional notes.
import ./joining
import ./marks { Vocabulary }
import ./prose
import ./standings { Standing }
import ./statements { Statement }

// `left_out` has the indexes of the notes that made room, in the order that they went.
pub data Fitted { profile: Text, left_out: List<Size> }

pub fn length(profile: Str) -> Int { profile.trim_suffix("\n").char_count() }

// Returns the indexes of the notes that may be left out, in the order that they go.
fn spare_notes(by_note: [Standing]) -> List<Size> {
  var spare = List<Size>()
  for at, standing in reverse by_note {
    if standing == :spare { spare.push(at) }
  }

  spare
}

// The notes aren't chosen again, or an `otherwise` would be said of animals that it isn't true of.
fn joined_without(said: [Statement], left_out: [Size]) -> List<Statement> {
  gone = Set.of(left_out)
  joining.join(said.filter(statement => not gone.has(statement.origin)))
}

// Returns none if the profile can't be made to fit, or nothing would be left.
pub fn fit(said: [Statement], by_note: [Standing], limit: Int, vocabulary: Vocabulary) -> Fitted? {
  spare = spare_notes(by_note)

  // Leaving out a note can make a profile longer, by turning a pronoun into names. So the drafts
  // have to be tried in turn.
  for count in 0..spare.size + 1 {
    profile = prose.write(joined_without(said, spare[..count]), vocabulary)
    if length(profile) <= limit {
      return if profile.is_empty() { none } else { Fitted { profile, left_out: spare[..count] } }
    }
  }

  none
}
