// What a profile has to say, and of whom, before any words are chosen.
import ./animals { Animal, Roster }
import ./details
import ./leaning
import ./marks { Part }
import ./name_finder { NameFinder }
import ./name_lists
import ./notes { Note, Who }
import ./source { Mistake, Place }
import ./sets

pub data Statement {
  animals: List<Animal>,
  parts: List<Part>,
  origin: Size,  // its note's index, among the notes of all the files
  paragraph: Place,
  is_apart: Bool,
}

// Returns true if a note that's headed by `who` is said of `subject` in a profile of `featured`.
spec fn speaks_of(who: Who, featured: [Animal], subject: [Animal]) -> Bool {
  match who {
    :each => subject is [one] and featured.has(one)
    :all => subject == featured
    :together => subject == featured and featured.size >= 2
    :solo => subject == featured and featured.size == 1
    :named(named) => subject == named and any animal in featured { named.has(animal) }
  }
}

spec fn meets_conditions(note: Note, subject: [Animal], roster: Roster) -> Bool {
  every condition in note.conditions {
    every animal in subject { condition.is_met_by(animal, roster) }
  }
}

// Conditions are tried from the left, up to the first that fails.
spec fn has_unanswered_condition(note: Note, subject: [Animal], roster: Roster) -> Bool {
  any at, condition in note.conditions {
    is_tried = every earlier in note.conditions[..at] {
      every animal in subject { earlier.is_met_by(animal, roster) }
    }

    is_tried and any animal in subject { condition.is_unanswered_by(animal, roster) }
  }
}

spec fn fits(note: Note, subject: [Animal], featured: [Animal], roster: Roster) -> Bool {
  opaque
  speaks_of(note.who, featured, subject) and meets_conditions(note, subject, roster)
}

// Returns true if the note at `at` comes after one in its set that fits `subject`.
spec fn is_served(
  all_notes: [Note],
  at: Int,
  subject: [Animal],
  featured: [Animal],
  roster: Roster,
) -> Bool {
  opaque
  any earlier in 0..at {
    sets.are_in_one_set(all_notes, earlier, at)
      and fits(all_notes[earlier], subject, featured, roster)
  }
}

pub spec fn applies(
  all_notes: [Note],
  at: Int,
  subject: [Animal],
  featured: [Animal],
  roster: Roster,
) -> Bool {
  all_notes.get(at) is some(note)
    and fits(note, subject, featured, roster)
    and not is_served(all_notes, at, subject, featured, roster)
}

// Returns true if this is `note`, with the details of the statement's own animals filled in.
pub spec fn Statement.comes_from(self, note: Note, roster: Roster) -> Bool {
  opaque
  @paragraph == note.paragraph
    and @is_apart == note.is_apart
    and details.is_filled(@parts, note.parts, @animals, roster)
}

// Returns the animals, or groups of them, that a note speaks of in a profile of `featured`. A note
// about several is kept whole even if only some are featured, since it may only be true of them
// all.
fn subjects(who: Who, featured: [Animal]) -> List<List<Animal>> {
  claim every subject in result { speaks_of(who, featured, subject) }
  claim every subject: List<Animal> {
    if speaks_of(who, featured, subject) { result.has(subject) }
  }

  match who {
    :each => featured.map(animal => [animal])
    :all => [featured]
    :together => if featured.size > 1 { [featured] } else { [] }
    :solo => if featured.size == 1 { [featured] } else { [] }
    :named(named) => if named.any(animal => featured.has(animal)) { [named] } else { [] }
  }
}

fn is_true_of(note: Note, subject: [Animal], roster: Roster) -> Bool {
  claim if succeeds { result == meets_conditions(note, subject, roster) }
  claim if fails Mistake(mistake) {
    mistake.place == note.place and has_unanswered_condition(note, subject, roster)
  }

  note.conditions.all(
    condition => subject.all(animal => condition.holds(animal, roster, note.place))
  )
}

spec fn is_said(note: Note, subject: [Animal], said: [Statement], roster: Roster) -> Bool {
  any statement in said {
    statement.animals == subject and statement.comes_from(note, roster)
  }
}

// Returns true if the note is tried on some of this profile's animals, and can't be said of them.
spec fn is_at_fault(all_notes: [Note], at: Int, featured: [Animal], roster: Roster) -> Bool {
  note = all_notes.get(at) else return false
  any subject: List<Animal> {
    lacks_detail =
      meets_conditions(note, subject, roster) and not details.can_fill(note.parts, subject, roster)
    speaks_of(note.who, featured, subject)
      and not is_served(all_notes, at, subject, featured, roster)
      and (lacks_detail or has_unanswered_condition(note, subject, roster))
  }
}

spec fn times_said(all_notes: [Note], at: Int, featured: [Animal], roster: Roster) -> Int {
  opaque

  claim result >= 0

  note = all_notes.get(at) else return 0
  match note.who {
    :each => featured.count(animal => applies(all_notes, at, [animal], featured, roster))
    :named(named) => if applies(all_notes, at, named, featured, roster) { 1 } else { 0 }
    :all | :together | :solo => if applies(all_notes, at, featured, featured, roster) {
      1
    } else {
      0
    }
  }
}

fn statements_of(
  all_notes: [Note],
  origin: Size,
  served: Set<List<Animal>>,
  featured: [Animal],
  roster: Roster,
) -> List<Statement> {
  require origin < all_notes.size
  proved require every subject: List<Animal> {
    served.has(subject) == is_served(all_notes, origin, subject, featured, roster)
  }

  claim if succeeds {
    every statement in result {
      applies(all_notes, origin, statement.animals, featured, roster)
        and statement.comes_from(all_notes[origin], roster)
    }
  }

  claim if succeeds {
    every subject: List<Animal> {
      if applies(all_notes, origin, subject, featured, roster) {
        is_said(all_notes[origin], subject, result, roster)
      }
    }
  }

  claim if succeeds {
    every statement in result { statement.origin == origin }
  }

  claim if succeeds {
    result.size == times_said(all_notes, origin, featured, roster)
  }

  claim if fails Mistake(mistake) {
    mistake.place == all_notes[origin].place and is_at_fault(all_notes, origin, featured, roster)
  }

  note = all_notes[origin]
  var said = List<Statement>()
  candidates = subjects(note.who, featured)
  for at, subject in candidates {
    invariant said.size
      == candidates[..at].count(done => applies(all_notes, origin, done, featured, roster))
    invariant every statement in said {
      applies(all_notes, origin, statement.animals, featured, roster)
        and statement.comes_from(note, roster)
    }

    invariant every done in candidates[..at] {
      if applies(all_notes, origin, done, featured, roster) { is_said(note, done, said, roster) }
    }

    if note.is_otherwise and served.has(subject) { continue }
    if not is_true_of(note, subject, roster) { continue }

    parts = details.fill(note.parts, subject, roster, note.place)
    said.push(Statement {
      animals: subject,
      parts,
      origin,
      paragraph: note.paragraph,
      is_apart: note.is_apart,
    })
  }

  said
}

// Returns true if `said` is what the first `count` notes have to say.
spec fn says_what_applies(
  said: [Statement],
  all_notes: [Note],
  count: Int,
  featured: [Animal],
  roster: Roster,
) -> Bool {
  // Every statement comes from a note that applies to its animals.
  is_true = every statement in said {
    statement.origin < count
      and applies(all_notes, statement.origin, statement.animals, featured, roster)
      and statement.comes_from(all_notes[statement.origin], roster)
  }

  // Every note is said of everyone it applies to, and no more often than that.
  is_complete = every at in 0..count {
    every subject: List<Animal> {
      if applies(all_notes, at, subject, featured, roster) {
        any statement in said { statement.origin == at and statement.animals == subject }
      }
    }
  }

  has_no_extras = every at in 0..count {
    said.count(statement => statement.origin == at) == times_said(all_notes, at, featured, roster)
  }

  is_true and is_complete and has_no_extras
}

fn note_by_note(all_notes: [Note], featured: [Animal], roster: Roster) -> List<Statement> {
  claim if succeeds {
    says_what_applies(result, all_notes, all_notes.size, featured, roster)
  }

  claim if fails Mistake(mistake) {
    any at, note in all_notes {
      mistake.place == note.place and is_at_fault(all_notes, at, featured, roster)
    }
  }

  var said = List<Statement>()
  var served = Set<List<Animal>>()  // those who have had a note of this set
  for at in 0..all_notes.size {
    invariant says_what_applies(said, all_notes, at, featured, roster)
    invariant every subject: List<Animal> {
      served.has(subject) == is_served(all_notes, at, subject, featured, roster)
    }

    added = statements_of(all_notes, at, served, featured, roster)
    if all_notes.get(at + 1) is some(next) and next.is_otherwise {
      served.extend(added.map(statement => statement.animals))
    } else {
      served = Set()
    }

    prove said.count(statement => statement.origin == at) == 0

    said.append(added)
  }

  said
}

fn Statement.has_wrong_verb(self, finder: NameFinder) -> Bool {
  name_lists.has_singular_verb_after_list(@parts, @animals, finder)
}

pub fn select(all_notes: [Note], featured: [Animal], roster: Roster) -> List<Statement> {
  claim if succeeds {
    says_what_applies(result, all_notes, all_notes.size, featured, roster)
  }

  // Nothing is said that's only about animals outside the profile.
  claim if succeeds and featured.size > 0 {
    every statement in result {
      any animal in statement.animals { featured.has(animal) }
    }
  }

  // The notes are said in the order that they were written, except that a chain is finished for one
  // animal before it's begun for the next. So each animal's own notes keep their order.
  claim if succeeds {
    every at, later in result {
      every earlier in result[..at] {
        if earlier.origin > later.origin {
          leaning.are_chained(all_notes, later.origin, earlier.origin)
            and earlier.animals is [a]
            and later.animals is [b]
            and a.position < b.position
        }
      }
    }
  }

  // Nothing about another animal comes between an animal's `each` note and one that leans on it.
  claim if succeeds {
    every from, first in result {
      every to, last in result {
        if from < to
            and first.animals == last.animals
            and first.origin < last.origin
            and leaning.are_chained(all_notes, first.origin, last.origin) {
          every at in from..to {
            result[at].animals is [one] and first.animals is [own] and one.position == own.position
          }
        }
      }
    }
  }

  // No sentence that's found to open with a list of names goes on with one animal's verb.
  claim if succeeds {
    every statement in result { not statement.has_wrong_verb(NameFinder.new(roster.animals)) }
  }

  // A refusal gives the line of a note that's at fault.
  claim if fails Mistake(mistake) {
    any at, note in all_notes {
      mistake.place == note.place
        and (is_at_fault(all_notes, at, featured, roster) or any statement: Statement {
          applies(all_notes, at, statement.animals, featured, roster)
            and statement.comes_from(note, roster)
            and statement.has_wrong_verb(NameFinder.new(roster.animals))
        })
    }
  }

  var said = note_by_note(all_notes, featured, roster)
  finder = NameFinder.new(roster.animals)
  if said.first_where(statement => statement.has_wrong_verb(finder)) is some(faulty) {
    fail all_notes[faulty.origin].place.mistake(
      "this verb follows a list of names, so tie it to them all with an @, or leave it unmarked"
    )
  }

  // A chain's statements are each about one animal, so the first animal is all there is to sort by.
  prove every statement in said {
    if all_notes[statement.origin].who == :each { statement.animals.size == 1 }
  }

  starts = leaning.chain_starts(all_notes)
  said.sort_by(
    statement => (starts[statement.origin], statement.animals[0].position, statement.origin)
  )
  said
}

// Nobody gets two notes of one set, alone or in a group.
pub proof fn nobody_gets_two(
  all_notes: [Note],
  featured: [Animal],
  roster: Roster,
  first: Statement,
  second: Statement,
) {
  require first.origin < second.origin
    and sets.are_in_one_set(all_notes, first.origin, second.origin)
  require all_notes[first.origin].who == all_notes[second.origin].who  // Any other set is refused.

  claim if select(all_notes, featured, roster) returns said {
    if said.has(first) and said.has(second) {
      every animal in first.animals { not second.animals.has(animal) }
    }
  }
}

// Everyone under a set's heading gets one of its notes, if the last has no condition.
pub proof fn everyone_gets_one(
  all_notes: [Note],
  featured: [Animal],
  roster: Roster,
  last: Size,
  subject: List<Animal>,
) {
  require last < all_notes.size and all_notes[last].conditions.is_empty()
  require speaks_of(all_notes[last].who, featured, subject)

  claim if select(all_notes, featured, roster) returns said {
    any statement in said {
      statement.animals == subject and sets.are_in_one_set(all_notes, statement.origin, last)
    }
  }

  one_applies(all_notes, last, subject, featured, roster)
}

proof fn one_applies(
  all_notes: [Note],
  last: Size,
  subject: [Animal],
  featured: [Animal],
  roster: Roster,
) {
  require last < all_notes.size
  require fits(all_notes[last], subject, featured, roster)
    or is_served(all_notes, last, subject, featured, roster)

  claim any at in 0..last + 1 {
    sets.are_in_one_set(all_notes, at, last) and applies(all_notes, at, subject, featured, roster)
  }

  if is_served(all_notes, last, subject, featured, roster) {
    one_applies(all_notes, last - 1, subject, featured, roster)
  }
}
