// Finds lists of names. To a reader "Gus and Otis" is a group, however its names were marked.
import ./animals { Animal }
import ./marks { Part }
import ./name_finder { NameFinder, Token }

fn tokens(part: Part, own: [Animal], finder: NameFinder) -> List<Token> {
  match part {
    :plain(text) => finder.tokens(text)
    :mark(mark) => match mark.word {
      :name | :pronoun(_) => [:name(mark.about(own))]
      :noun(text) | :a_noun(text) | :detail(text) => finder.tokens(text)
      :choice(pair) => finder.tokens(pair.choose(mark.about(own).size > 1))
      :verb(_) => [:other]
    }
  }
}

// Returns, for each part, the animals of each list that ends there. A list is names with only
// punctuation between them, and then "and" and one more.
pub fn find(parts: [Part], own: [Animal], finder: NameFinder) -> List<List<List<Animal>>> {
  claim result.size == parts.size

  var found = List.filled(parts.size, List<List<Animal>>())
  var listed = List<Animal>(), is_after_and = false
  for at, part in parts {
    for token in tokens(part, own, finder) {
      match token {
        :name(named) => {
          listed.extend(named)
          if is_after_and { found[at].push(animals.in_order(replace(edit listed, []))) }
        }
        :conjunction => {}
        :other => listed.clear()
      }

      is_after_and = token is :conjunction and not listed.is_empty()
    }
  }

  found
}
