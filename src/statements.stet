// What a profile has to say, and of whom, before any words are chosen.
import ./animals { Animal, Roster }
import ./details
import ./marks { Part }
import ./notes { Note, Who }
import ./source { Place }

pub data Statement { animals: List<Animal>, parts: List<Part>, paragraph: Place, is_apart: Bool }

// Returns the animals, or groups of them, that a note speaks of in a profile of `featured`. A note
// about several is kept whole even if only some are featured, since it may only be true of them
// all.
fn subjects(who: Who, featured: [Animal]) -> List<List<Animal>> {
  match who {
    :each => featured.map(animal => [animal])
    :all => [featured]
    :together => if featured.size > 1 { [featured] } else { [] }
    :solo => if featured.size == 1 { [featured] } else { [] }
    :named(named) => if named.any(animal => featured.has(animal)) { [named] } else { [] }
  }
}

fn is_true_of(note: Note, subject: [Animal], roster: Roster) -> Bool {
  note.conditions.all(
    condition => subject.all(animal => condition.holds(animal, roster, note.place))
  )
}

pub fn select(all_notes: [Note], featured: [Animal], roster: Roster) -> List<Statement> {
  var selected = List<Statement>()
  for note in all_notes {
    for subject in subjects(note.who, featured) {
      if not is_true_of(note, subject, roster) { continue }

      parts = details.fill(note.parts, subject, roster, note.place)
      selected.push(Statement {
        animals: subject,
        parts,
        paragraph: note.paragraph,
        is_apart: note.is_apart,
      })
    }
  }

  selected
}
