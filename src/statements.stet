// What a profile has to say, and of whom, before any words are chosen.
import ./animals { Animal, Roster }
import ./details
import ./marks { Part }
import ./notes { Note, Who }
import ./source { Mistake, Place }

pub data Statement { animals: List<Animal>, parts: List<Part>, paragraph: Place, is_apart: Bool }

// Returns true if a note that's headed by `who` is said of `subject` in a profile of `featured`.
spec fn speaks_of(who: Who, featured: [Animal], subject: [Animal]) -> Bool {
  match who {
    :each => subject is [one] and featured.has(one)
    :all => subject == featured
    :together => subject == featured and featured.size >= 2
    :solo => subject == featured and featured.size == 1
    :named(named) => subject == named and any animal in featured { named.has(animal) }
  }
}

spec fn meets_conditions(note: Note, subject: [Animal], roster: Roster) -> Bool {
  every condition in note.conditions {
    every animal in subject { condition.is_met_by(animal, roster) }
  }
}

spec fn has_unanswered_condition(note: Note, subject: [Animal], roster: Roster) -> Bool {
  any condition in note.conditions {
    any animal in subject { condition.is_unanswered_by(animal, roster) }
  }
}

pub spec fn applies(note: Note, subject: [Animal], featured: [Animal], roster: Roster) -> Bool {
  speaks_of(note.who, featured, subject) and meets_conditions(note, subject, roster)
}

// Returns true if this is `note`, with the details of the statement's own animals filled in.
pub spec fn Statement.comes_from(self, note: Note, roster: Roster) -> Bool {
  opaque
  @paragraph == note.paragraph
    and @is_apart == note.is_apart
    and details.is_filled(@parts, note.parts, @animals, roster)
}

// Returns the animals, or groups of them, that a note speaks of in a profile of `featured`. A note
// about several is kept whole even if only some are featured, since it may only be true of them
// all.
fn subjects(who: Who, featured: [Animal]) -> List<List<Animal>> {
  claim every subject in result { speaks_of(who, featured, subject) }
  claim every subject: List<Animal> {
    if speaks_of(who, featured, subject) { result.has(subject) }
  }

  match who {
    :each => featured.map(animal => [animal])
    :all => [featured]
    :together => if featured.size > 1 { [featured] } else { [] }
    :solo => if featured.size == 1 { [featured] } else { [] }
    :named(named) => if named.any(animal => featured.has(animal)) { [named] } else { [] }
  }
}

fn is_true_of(note: Note, subject: [Animal], roster: Roster) -> Bool {
  claim if succeeds { result == meets_conditions(note, subject, roster) }
  claim if fails Mistake(mistake) {
    mistake.place == note.place and has_unanswered_condition(note, subject, roster)
  }

  note.conditions.all(
    condition => subject.all(animal => condition.holds(animal, roster, note.place))
  )
}

spec fn is_said(note: Note, subject: [Animal], said: [Statement], roster: Roster) -> Bool {
  any statement in said {
    statement.animals == subject and statement.comes_from(note, roster)
  }
}

// Returns true if the note speaks of some of this profile's animals, and can't be said of them.
spec fn is_at_fault(note: Note, featured: [Animal], roster: Roster) -> Bool {
  any subject: List<Animal> {
    lacks_detail =
      meets_conditions(note, subject, roster) and not details.can_fill(note.parts, subject, roster)
    speaks_of(note.who, featured, subject)
      and (lacks_detail or has_unanswered_condition(note, subject, roster))
  }
}

spec fn times_said(note: Note, featured: [Animal], roster: Roster) -> Int {
  claim result >= 0

  match note.who {
    :each => featured.count(animal => meets_conditions(note, [animal], roster))
    :named(named) => if applies(note, named, featured, roster) { 1 } else { 0 }
    :all | :together | :solo => if applies(note, featured, featured, roster) { 1 } else { 0 }
  }
}

fn statements_of(note: Note, featured: [Animal], roster: Roster) -> List<Statement> {
  claim if succeeds {
    every statement in result {
      applies(note, statement.animals, featured, roster) and statement.comes_from(note, roster)
    }
  }

  claim if succeeds {
    every subject: List<Animal> {
      if applies(note, subject, featured, roster) { is_said(note, subject, result, roster) }
    }
  }

  claim if succeeds { result.size == times_said(note, featured, roster) }
  claim if fails Mistake(mistake) {
    mistake.place == note.place and is_at_fault(note, featured, roster)
  }

  var said = List<Statement>()
  candidates = subjects(note.who, featured)
  for at, subject in candidates {
    invariant said.size == candidates[..at].count(done => meets_conditions(note, done, roster))
    invariant every statement in said {
      applies(note, statement.animals, featured, roster) and statement.comes_from(note, roster)
    }

    invariant every done in candidates[..at] {
      if meets_conditions(note, done, roster) { is_said(note, done, said, roster) }
    }

    if not is_true_of(note, subject, roster) { continue }

    parts = details.fill(note.parts, subject, roster, note.place)
    said.push(Statement {
      animals: subject,
      parts,
      paragraph: note.paragraph,
      is_apart: note.is_apart,
    })
  }

  said
}

pub fn select(all_notes: [Note], featured: [Animal], roster: Roster) -> List<Statement> {
  // Every statement comes from a note that applies to its animals.
  claim if succeeds {
    every statement in result {
      any note in all_notes {
        applies(note, statement.animals, featured, roster) and statement.comes_from(note, roster)
      }
    }
  }

  // Every note is said of everyone it applies to.
  claim if succeeds {
    every note in all_notes {
      every subject: List<Animal> {
        if applies(note, subject, featured, roster) { is_said(note, subject, result, roster) }
      }
    }
  }

  // Nothing is said that's only about animals outside the profile.
  claim if succeeds and featured.size > 0 {
    every statement in result {
      any animal in statement.animals { featured.has(animal) }
    }
  }

  // The notes are said in the order that they were written, and no more often than they apply.
  spec counts = all_notes.map(note => times_said(note, featured, roster))
  claim if succeeds { result.size == counts.sum() }
  claim if succeeds {
    every at, note in all_notes {
      every place in counts[..at].sum()..counts[..at + 1].sum() {
        0 <= place < result.size and result[place].comes_from(note, roster)
      }
    }
  }

  // A refusal gives the line of a note that's at fault.
  claim if fails Mistake(mistake) {
    any note in all_notes {
      mistake.place == note.place and is_at_fault(note, featured, roster)
    }
  }

  var selected = List<Statement>()
  for at, note in all_notes {
    invariant selected.size == counts[..at].sum()
    invariant every done in 0..at {
      every place in counts[..done].sum()..counts[..done + 1].sum() {
        0 <= place < selected.size and selected[place].comes_from(all_notes[done], roster)
      }
    }

    invariant every done in all_notes[..at] {
      every subject: List<Animal> {
        if applies(done, subject, featured, roster) { is_said(done, subject, selected, roster) }
      }
    }

    selected.append(statements_of(note, featured, roster))
  }

  selected
}
