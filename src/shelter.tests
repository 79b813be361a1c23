// The animals that the tests share, and a way to write their profiles without files.
import time { Date }
import ./animals
import ./forms
import ./joining
import ./marks { Vocabulary }
import ./notes
import ./prose
import ./source { Mistake }
import ./statements

pub const test_day = Date { year: 2027, month: 1, day: 7 }

pub const shelter = """
  [Luna]
  pronoun: she
  species: cat
  age: 3
  friend: Mia
  vaccinated: yes
  groups: sisters, litter

  [Mia]
  pronoun: she
  species: cat
  age: 3
  friend: None
  vaccinated: No
  groups: sisters, litter

  [Gus]
  pronoun: he
  species: puppy
  age: 8
  vaccinated: yes
  groups: litter

  [Pip]
  pronoun: they
  vaccinated: unknown
  shy:
  """

// Returns the profile without its last newline, or else the mistake in `lines`.
pub fn profile(featured: Str, lines: [Str], animals_file: Str = shelter, rows: Str = "") -> Text {
  roster = animals.parse("animals", animals_file, test_day)
  var vocabulary = Vocabulary { roster, forms: forms.built_in() }
  vocabulary.forms.add_rows("forms", rows)
  text = {
    all_notes = notes.parse("notes", lines.join("\n"), vocabulary)
    said = statements.select(all_notes, roster.find(featured), roster)
    prose.write(joining.join(said), vocabulary)
  } catch Mistake(mistake) {
    return "{mistake}"
  }

  text.trim_suffix("\n")
}
