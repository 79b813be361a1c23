// Joins matching statements about companions.
import ./animals { Animal, Roster }
import ./details
import ./marks { Part }
import ./notes { Note }
import ./statements { Statement }

// What's said of a group may only be true of that very group, as "share a bed" is.
fn can_join(statement: Statement) -> Bool { statement.animals.size == 1 and not statement.is_apart }

pub spec fn says_of(said: [Statement], parts: [Part], animal: Animal) -> Bool {
  any statement in said { statement.parts == parts and statement.animals.has(animal) }
}

// Returns true if it's said of this animal on its own, in a way that may be joined.
spec fn says_of_one(said: [Statement], parts: [Part], animal: Animal) -> Bool {
  any statement in said {
    statement.parts == parts and statement.animals == [animal] and not statement.is_apart
  }
}

// Counts the statements before `at`, taking those that are joined as one.
spec fn sentences_before(said: [Statement], at: Int) -> Int {
  if not (0 < at <= said.size) { return 0 }

  last = said[at - 1]
  is_repeat = last.animals.size == 1 and not last.is_apart and any earlier in said[..at - 1] {
    earlier.parts == last.parts and earlier.animals.size == 1 and not earlier.is_apart
  }

  sentences_before(said, at - 1) + if is_repeat { 0 } else { 1 }
}

// Statements match if their parts are equal, with the details filled in. The joined statement takes
// the place of the first, and lists its animals as they came, even if one comes twice.
pub fn join(said: [Statement]) -> List<Statement> {
  // Nothing is made up, and nothing is lost.
  claim every statement in result {
    every animal in statement.animals { says_of(said, statement.parts, animal) }
  }

  claim every statement in said {
    every animal in statement.animals { says_of(result, statement.parts, animal) }
  }

  // A statement is either left as it was, or was said of each of its animals separately.
  claim every statement in result {
    said.has(statement)
      or every animal in statement.animals { says_of_one(said, statement.parts, animal) }
  }

  // A statement that's kept apart is left as it was, straight after the sentences that came before.
  claim every at in 0..said.size {
    if said[at].is_apart { result.get(sentences_before(said, at)) == said[at] }
  }

  // Whatever can be joined is.
  claim every first in said {
    every second in said {
      if first.animals is [a]
          and second.animals is [b]
          and first.parts == second.parts
          and not first.is_apart
          and not second.is_apart {
        any both in result {
          both.parts == first.parts and both.animals.has(a) and both.animals.has(b)
        }
      }
    }
  }

  var joined = List<Statement>(), positions = Map<List<Part>, Size>()
  for at, statement in said {
    invariant every parts, position in positions {
      position < joined.size
        and joined[position].parts == parts
        and every animal in joined[position].animals { says_of_one(said, parts, animal) }
    }

    invariant every done in said[..at] {
      if can_join(done) {
        positions.get(done.parts) is some(position)
          and joined[position].animals.has(done.animals[0])
      } else {
        any i in 0..joined.size { joined[i] == done and positions.get(done.parts) != i }
      }
    }

    invariant joined.size == sentences_before(said, at)
    invariant every parts, _ in positions {
      any done in said[..at] { done.parts == parts and can_join(done) }
    }

    invariant every done in 0..at {
      place = sentences_before(said, done)
      if said[done].is_apart {
        joined.get(place) == said[done] and positions.get(said[done].parts) != place
      }
    }

    if not can_join(statement) {
      joined.push(statement)
    } else if positions.get(statement.parts) is some(position) {
      joined[position].animals.extend(statement.animals)
    } else {
      positions[statement.parts] = joined.size
      joined.push(statement)
    }
  }

  joined
}

// Returns true if a note that applies says `parts` of this animal, or of a group that it's in.
spec fn notes_say_of(
  all_notes: [Note],
  featured: [Animal],
  roster: Roster,
  parts: [Part],
  animal: Animal,
) -> Bool {
  any at, note in all_notes {
    any subject: List<Animal> {
      subject.has(animal)
        and statements.applies(all_notes, at, subject, featured, roster)
        and details.is_filled(parts, note.parts, subject, roster)
    }
  }
}

// Choosing the notes and then joining them makes nothing up.
pub proof fn makes_nothing_up(all_notes: [Note], featured: [Animal], roster: Roster) {
  claim if statements.select(all_notes, featured, roster) returns said {
    every statement in join(said) {
      every animal in statement.animals {
        notes_say_of(all_notes, featured, roster, statement.parts, animal)
      }
    }
  }
}

// Nor does it lose anything: a note that applies to `subject` is said of each of its animals.
pub proof fn loses_nothing(
  all_notes: [Note],
  featured: [Animal],
  roster: Roster,
  at: Size,
  subject: List<Animal>,
  animal: Animal,
) {
  require statements.applies(all_notes, at, subject, featured, roster)
  require subject.has(animal)

  claim if statements.select(all_notes, featured, roster) returns said {
    any statement in join(said) {
      statement.animals.has(animal)
        and details.is_filled(statement.parts, all_notes[at].parts, subject, roster)
    }
  }
}
