// Finds lists of names. To a reader "Gus and Otis" is a group, however its names were marked.
import ./agreement
import ./animals { Animal }
import ./marks { Mark, Part }
import ./name_finder { NameFinder, Token }
import ./stops

// `openings` gives the offsets in a text at which a sentence may begin.
fn tokens(
  part: Part,
  own: [Animal],
  finder: NameFinder,
  openings: fn(Str) -> List<Size>,
) -> List<Token> {
  text: Text = match part {
    :plain(plain) => plain
    :mark(mark) => match mark.word {
      :name | :pronoun(_) => return [:name(mark.about(own))]
      :verb(verb) => return [:word(verb.several)]
      :noun(phrase) | :a_noun(phrase) | :detail(phrase) => phrase
      :choice(pair) => pair.choose(mark.about(own).size > 1)
      :silent(_) => return []
    }
  }

  finder.tokens(text, openings(text))
}

// Returns, for each part, the animals of each list that ends there. A list is names with only
// punctuation between them, and then "and" and one more.
pub fn find(parts: [Part], own: [Animal], finder: NameFinder) -> List<List<List<Animal>>> {
  claim result.size == parts.size

  var found = List.filled(parts.size, List<List<Animal>>())
  var listed = List<Animal>(), is_after_and = false
  for at, part in parts {
    for token in tokens(part, own, finder, _ => []) {
      match token {
        :name(named) => {
          listed.extend(named)
          if is_after_and { found[at].push(animals.in_order(replace(edit listed, []))) }
        }
        :conjunction => {}
        :word(_) | :stop => listed.clear()
      }

      is_after_and = token is :conjunction and not listed.is_empty()
    }
  }

  found
}

fn is_passed_over(token: Token) -> Bool {
  token is :word(word) and (word is "both" | "all" or agreement.is_adverb(word))
}

fn has_only_names(words: [Token]) -> Bool {
  words.first() is some(:name(_)) and words.all(token => token is :name(_) | :conjunction)
}

// Returns true for a list of names with nothing before it, and only words like "both" after it. One
// mark can be a whole list.
fn is_just_a_list(words: [Token]) -> Bool {
  end = words.find_last_where(token => not is_passed_over(token)) else return false
  words[end] is :name(last)
    and (last.size > 1 or words[..end].last() == :conjunction)
    and has_only_names(words[..=end])
}

// Returns true if a stop after `words` is only a name's, as in "Luna, P.J. & Mia".
fn runs_past_stop(words: [Token]) -> Bool {
  has_only_names(words)
    and words.last_where(token => token != :conjunction) is some(:name([last]))
    and last.name.ends_with(".")
}

// A detail or a choice may end in a stop whose space is in the `next` part.
fn openings_before(next: Part?, text: Str) -> List<Size> {
  space = if next is some(:plain(after)) and after.starts_with(" ") { " " } else { "" }
  stops.openings(text + space, next).map(offset => min(offset, text.size))
}

// Returns true if a sentence opens like "{They} and Mia {verb play}", with a verb of one animal's.
pub fn has_singular_verb_after_list(parts: [Part], own: [Animal], finder: NameFinder) -> Bool {
  last_verb =
    parts.find_last_where(part => part is :mark(Mark { word: :verb(_), .. })) else return false
  var sentence = List<Token>()
  for at, part in parts[..=last_verb] {
    is_singular_verb = part is :mark(mark) and mark.word is :verb(_) and mark.about(own).size == 1
    if is_singular_verb and is_just_a_list(sentence) { return true }

    // "Luna and Mia's" isn't a list that can be a subject.
    if part is :mark(Mark { word: :pronoun(:their | :theirs), .. }) {
      sentence.push(:word("their"))
      continue
    }

    for token in tokens(part, own, finder, text => openings_before(parts.get(at + 1), text)) {
      // "Both Luna and Mia" opens with a list too.
      if sentence.is_empty() and is_passed_over(token) { continue }

      if token != :stop {
        sentence.push(token)
      } else if not runs_past_stop(sentence) {
        sentence.clear()
      }
    }
  }

  false
}
