// Fills the animals' details into a note's marks, wherever they have a `$key`.
import ./ages
import ./animals { Animal, Roster }
import ./marks { Mark, Part, Word }
import ./source { Mistake, Place }

// Returns what `$key` prints for `animal`, if it can be printed.
fn printed(key: Str, is_in_noun: Bool, animal: Animal, roster: Roster) -> Text? {
  spec is_no_years =
    key == "age" and roster.detail(animal, "born") is not none and roster.detail(animal, key) == "0"
  claim if key == "aged" {
    result == roster.age(animal)?.phrase(is_in_noun)
  } else if is_no_years {
    result is none
  } else {
    result == roster.detail(animal, key)
  }

  if key == "aged" { return roster.age(animal)?.phrase(is_in_noun) }

  value = try roster.detail(animal, key)
  if key == "age" and value == "0" and roster.detail(animal, "born") is not none {
    none
  } else {
    value
  }
}

fn why_not_printed(key: Str, animal: Animal, roster: Roster) -> Text {
  match (key, roster.detail(animal, "age")) {
    ("age", some(_)) => "{animal.name} is under a year old, so write $aged in place of $age"
    ("aged", some(typed)) => ages.misfit(animal.name, typed)
    ("aged", none) => "{animal.name} has no \"age\" or \"born\", which $aged needs"
    else => "{animal.name} has no \"{key}\""
  }
}

spec fn is_shared(key: Str, is_in_noun: Bool, group: [Animal], roster: Roster) -> Bool {
  every animal in group {
    printed(key, is_in_noun, animal, roster) is some(value)
      and printed(key, is_in_noun, group[0], roster) == value
  }
}

// Returns a detail that's the same for every animal in `group`, as it must be to be said of them.
fn shared_value(key: Str, is_in_noun: Bool, group: [Animal], roster: Roster, place: Place) -> Text {
  claim if succeeds {
    every animal in group { printed(key, is_in_noun, animal, roster) == result }
  }

  claim succeeds == is_shared(key, is_in_noun, group, roster)
  claim if fails Mistake(mistake) { mistake.place == place }

  values = group.map(animal => {
    printed(key, is_in_noun, animal, roster)
      else fail place.mistake(why_not_printed(key, animal, roster))
  })

  if values.find_where(value => value != values[0]) is some(other) {
    fail place.mistake(
      "{group[0].name} and {group[other].name} differ in \"{key}\", so this can't be said of both"
    )
  }

  values[0]
}

// Returns how the text after one `$` reads for `animal`.
spec fn piece_for(piece: Str, is_in_noun: Bool, animal: Animal, roster: Roster) -> [u8] {
  if piece.size > Size.max_items() { return [] }  // Only a proof's text can be that long.

  (key, rest) = animals.split_detail_key(piece) else return "$".bytes + piece.bytes
  (printed(key, is_in_noun, animal, roster) else "").bytes + rest.bytes
}

// Returns true if `filled` is `text` with each animal's own details in it.
spec fn is_text_for(
  filled: Str,
  text: Str,
  is_in_noun: Bool,
  group: [Animal],
  roster: Roster,
) -> Bool {
  pieces = text.split('$').list()
  pieces.size > 0 and every animal in group {
    filled.bytes
      == pieces[0].bytes
        + pieces[1..].flat_map(piece => piece_for(piece, is_in_noun, animal, roster))
  }
}

// Returns true if every detail that `text` asks for is known, and the same for all of `group`.
spec fn can_fill_text(text: Str, is_in_noun: Bool, group: [Animal], roster: Roster) -> Bool {
  every piece in text.split('$').list()[1..] {
    if animals.split_detail_key(piece) is some((key, _)) {
      is_shared(key, is_in_noun, group, roster)
    }
  }
}

fn fill_text(text: Str, is_in_noun: Bool, group: [Animal], roster: Roster, place: Place) -> Text {
  claim if succeeds { is_text_for(result, text, is_in_noun, group, roster) }
  claim succeeds == can_fill_text(text, is_in_noun, group, roster)
  claim if fails Mistake(mistake) { mistake.place == place }

  pieces = text.split('$').list()
  var filled = "{pieces[0]}"
  for piece in pieces[1..] {
    if animals.split_detail_key(piece) is some((key, rest)) {
      filled.add("{shared_value(key, is_in_noun, group, roster, place)}{rest}")
    } else {
      filled.add("${piece}")  // It's a price, such as $50.
    }
  }

  filled
}

// Returns true if `filled` is `part`, changed in nothing but the details of the animals it's about.
spec fn is_part_for(filled: Part, part: Part, own: [Animal], roster: Roster) -> Bool {
  (:mark(now), :mark(was)) = (filled, part) else return filled == part
  now.tied_to == was.tied_to and now.is_capital == was.is_capital and match (now.word, was.word) {
    (:detail(after), :detail(text))
      | (:noun(after), :noun(text))
      | (:a_noun(after), :a_noun(text)) =>
        is_text_for(after, text, was.word is not :detail(_), was.about(own), roster)
    else => now.word == was.word
  }
}

pub spec fn is_filled(filled: [Part], parts: [Part], own: [Animal], roster: Roster) -> Bool {
  opaque
  filled.size == parts.size
    and every at, part in parts { is_part_for(filled[at], part, own, roster) }
}

pub spec fn can_fill(parts: [Part], own: [Animal], roster: Roster) -> Bool {
  every part in parts {
    if part is :mark(mark) and mark.word is :detail(text) | :noun(text) | :a_noun(text) {
      can_fill_text(text, mark.word is not :detail(_), mark.about(own), roster)
    }
  }
}

pub fn fill(parts: [Part], own: [Animal], roster: Roster, place: Place) -> List<Part> {
  claim if succeeds { is_filled(result, parts, own, roster) }
  claim succeeds == can_fill(parts, own, roster)
  claim if fails Mistake(mistake) { mistake.place == place }

  parts.map(part => {
    :mark(mark) = part else return part
    group = mark.about(own)
    word: Word = match mark.word {
      :detail(text) => :detail(fill_text(text, false, group, roster, place))
      :noun(text) => :noun(fill_text(text, true, group, roster, place))
      :a_noun(text) => :a_noun(fill_text(text, true, group, roster, place))
      :name | :pronoun(_) | :verb(_) | :choice(_) | :silent(_) => mark.word
    }

    :mark(Mark { ..mark, word })
  })
}
