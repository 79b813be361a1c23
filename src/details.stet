// Fills the animals' details into a note's marks, wherever they have a `$key`.
import ./animals { Animal, Roster }
import ./marks { Mark, Part, Word }
import ./source { Place }

// Returns a detail that's the same for every animal in `group`, as it must be to be said of them.
fn shared_value(key: Str, group: [Animal], roster: Roster, place: Place) -> Text {
  claim if succeeds {
    every animal in group { roster.detail(animal, key) == result }
  }

  values = group.map(animal => {
    roster.detail(animal, key) else fail place.mistake("{animal.name} has no \"{key}\"")
  })

  if values.find_where(value => value != values[0]) is some(other) {
    fail place.mistake(
      "{group[0].name} and {group[other].name} differ in \"{key}\", so this can't be said of both"
    )
  }

  values[0]
}

fn fill_text(text: Str, group: [Animal], roster: Roster, place: Place) -> Text {
  pieces = text.split('$').list()
  var filled = "{pieces[0]}"
  for piece in pieces[1..] {
    if animals.split_detail_key(piece) is some((key, rest)) {
      filled.add("{shared_value(key, group, roster, place)}{rest}")
    } else {
      filled.add("${piece}")  // It's a price, such as $50.
    }
  }

  filled
}

pub fn fill(parts: [Part], own: [Animal], roster: Roster, place: Place) -> List<Part> {
  parts.map(part => {
    :mark(mark) = part else return part
    group = mark.about(own)
    word: Word = match mark.word {
      :detail(text) => :detail(fill_text(text, group, roster, place))
      :noun(text) => :noun(fill_text(text, group, roster, place))
      :a_noun(text) => :a_noun(fill_text(text, group, roster, place))
      :name | :pronoun(_) | :verb(_) | :choice(_) => mark.word
    }

    :mark(Mark { ..mark, word })
  })
}
