// The animals that the tests share, and a way to write their profiles without files.
import time { Date }
import ./animals { Pronoun }
import ./forms
import ./joining
import ./marks { Vocabulary }
import ./notes { Note }
import ./prose
import ./source { Mistake }
import ./statements { Statement }

pub const test_day = Date { year: 2027, month: 1, day: 7 }

pub const shelter = """
  [Luna]
  pronoun: she
  species: cat
  age: 3
  friend: Mia
  vaccinated: yes
  groups: sisters, litter

  [Mia]
  pronoun: she
  species: cat
  age: 3
  friend: None
  vaccinated: No
  groups: sisters, litter

  [Gus]
  pronoun: he
  species: puppy
  age: 8
  vaccinated: yes
  groups: litter

  [Pip]
  pronoun: they
  vaccinated: unknown
  shy:
  """

// Returns one animal's lines for an animals file.
pub fn listing(name: Str, pronoun: Pronoun, details: [Str] = []) -> Text {
  "[{name}]\npronoun: {pronoun}\n" + details.map(detail => "{detail}\n").join("")
}

pub fn vocabulary_of(animals_file: Str = shelter, rows: Str = "") -> Vocabulary {
  roster = animals.parse("animals", animals_file, test_day)
  var vocabulary = Vocabulary { roster, forms: forms.built_in() }
  vocabulary.forms.add_rows("forms", rows)
  vocabulary
}

// Returns the notes in `lines`, and what they say in a profile of `featured`.
pub fn selected(
  featured: Str,
  lines: [Str],
  vocabulary: Vocabulary,
) -> (List<Note>, List<Statement>) {
  all_notes = notes.parse("notes", lines.join("\n"), vocabulary)
  said = statements.select(all_notes, vocabulary.roster.find(featured), vocabulary.roster)
  (all_notes, said)
}

// Returns the profile without its last newline, or else the mistake in `lines`.
pub fn profile(featured: Str, lines: [Str], animals_file: Str = shelter, rows: Str = "") -> Text {
  vocabulary = vocabulary_of(animals_file, rows)
  (_, said) = selected(featured, lines, vocabulary) catch Mistake(mistake) { return "{mistake}" }
  prose.write(joining.join(said), vocabulary).trim_suffix("\n")
}
