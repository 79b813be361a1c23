// Fits a profile into a length limit, by leaving out optional notes.
import ./animals { Animal }
import ./joining
import ./marks { Vocabulary }
import ./prose
import ./standings { Standing }
import ./statements { Statement }

// `left_out` has the indexes of the notes that made room, in the order that they went.
pub data Fitted { profile: Text, left_out: List<Size> }

pub fn length(profile: Str) -> Int { profile.trim_suffix("\n").char_count() }

// Returns the indexes of the notes that may be left out, in the order that they go.
fn spare_notes(by_note: [Standing]) -> List<Size> {
  var spare = List<Size>()
  for at, standing in reverse by_note {
    if standing == :spare { spare.push(at) }
  }

  spare
}

// The notes aren't chosen again, or an `otherwise` would be said of animals that it isn't true of.
fn joined_without(said: [Statement], left_out: [Size]) -> List<Statement> {
  gone = Set.of(left_out)
  joining.join(said.filter(statement => not gone.has(statement.origin)))
}

// Counts what's printed however the marks are worded: the plain text, a space between statements,
// and the name of each animal that a pronoun could refer back to. Unlike the real length, this
// never grows when a note is left out.
fn least_length(joined: [Statement]) -> Int {
  var named = Set<Animal>(), count = -1
  for statement in joined {
    if prose.prints_nothing(statement.parts, statement.animals) { continue }

    count += 1
    for part in statement.parts {
      if part is :plain(text) { count += text.char_count() }
      if part is :mark(mark) and mark.word is :name | :pronoun(:they | :them | :their | :theirs) {
        named.extend(mark.about(statement.animals))
      }
    }
  }

  count + named.keys().sum(animal => animal.name.char_count())
}

// Returns how many of the spare notes are sure to go, so that a long file needn't be written out
// once for each of them.
fn sure_to_go(said: [Statement], spare: [Size], limit: Int) -> Size {
  List
    .filled_by(spare.size, count => count)
    .partition_point(count => least_length(joined_without(said, spare[..count])) > limit)
}

// Returns none if the profile can't be made to fit, or nothing would be left.
pub fn fit(said: [Statement], by_note: [Standing], limit: Int, vocabulary: Vocabulary) -> Fitted? {
  spare = spare_notes(by_note)

  // Leaving out a note can make a profile longer, by turning a pronoun into names. So the drafts
  // have to be tried in turn.
  for count in sure_to_go(said, spare, limit)..spare.size + 1 {
    profile = prose.write(joined_without(said, spare[..count]), vocabulary)
    if length(profile) <= limit {
      return if profile.is_empty() { none } else { Fitted { profile, left_out: spare[..count] } }
    }
  }

  none
}
